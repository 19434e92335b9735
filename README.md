# wastebasket

One trash folder that cleanup scripts, patrons and a purger can use at the same time, on Linux. It
rebuilds a folder whose contents were thrown away at different times. There's no daemon: each
command is a run of its own, and claims an item by renaming it.

Build it with `stet build -o wastebasket`, and put that on your PATH. The basket has to be on the
same file system as the files that go into it.

    export WASTEBASKET="$PWD/basket"
    wastebasket init
    mkdir hw && echo draft > hw/essay && echo sums > hw/maths
    sleep 1 && earlier=$(date '+%F %T')

    wastebasket put hw/essay --session pc3-0109             # a patron's slip
    wastebasket put hw --session pc3-0109 --grace 30d       # the cleanup script
    wastebasket end-session pc3-0109

    wastebasket list
    wastebasket purge --all                                 # frees nothing: both are in their grace
    wastebasket restore hw --at "$earlier"                  # hw is back, with both files

| Command | What it does |
|-|-|
| `init` | Makes the basket. Every account that may enter its folder can use it |
| `put PATH… [--session NAME] [--grace 7d]` | Throws things away, and prints each one's id and how long it's safe |
| `list [PATH] [--history]` | Prints id, status, time, size, session and origin, with tabs between them. `--history` adds what was restored or purged |
| `restore PATH [--at TIME] [--to PATH]` | Brings back what was at PATH at that time. With no time, it undoes the last `put` there |
| `restore-item ID [--to PATH]` | Brings back one item |
| `end-session NAME` | Says that a session is over |
| `purge --free SIZE`, `--until-available SIZE` or `--all` | Deletes items whose grace is over: ended sessions first, and then by size times age. It prints each loss, and each folder that's now incomplete. It also takes `--dry-run` and `--forget-after 90d` |

The exit code is 0 if all was done, 1 if anything was refused, lost or failed, and 2 for a wrong
command line. A rebuild or a purge that was cut off is finished by running it again. NOTES.md has the
finer rules.

## What's proved
- The purger claims an item only once the clock has reached the time in that item's record, and the
  time that `put` works out is at least the whole grace period away. That the record then has that
  time in it is only tested.
- The purger deletes an item only under the name that it claims items by, and only after a sync.
- A record is saved durably before its item is moved in.
- The step that moves an item out uses a rename that can't replace anything. That missing folders are
  made again without replacing anything is only tested.
- The purger's queue has every item whose grace is over, and no other, with ended sessions first.
  The order by size and age is only tested.
- A piece isn't judged to belong at a time after it was thrown away, or before it was made, if the
  disk gave a believable time for that.
- The check on staff restoring a patron's item passes only that patron's folders. Applying it to each
  folder on the way is only tested.
- A dry run purges no item.

## What's only tested
- That an item comes back whole or is purged, and that identical names keep their origins. These rest
  on the kernel's rename. Pairs of commands are run with one paused at each of its file operations,
  and `put`, `restore` and `purge` are run under simulated kills, power failures and disk errors.
  test/crowd.py races real processes on a real disk, and kills some.
- That a rebuild picks exactly the right pieces, against a model that remembers what was where.
- What the purger reports.
- Several Unix accounts, and only on a simulated disk.

With 20,000 pieces on ext4, `list` took 0.3 s, a rebuild 3 s, a purge 5 s, and putting them all 9 s.
