# wastebasket

One trash folder that cleanup scripts, patrons and a purger can use at the same time, on Linux. It
rebuilds a folder whose contents were thrown away at different times. There's no daemon: each
command is a run of its own, and claims an item by renaming it.

Build it with `stet build -o wastebasket`, and put that on your PATH. The basket has to be on the
same file system as the files that go into it.

The guarantees need a local disk with a journal. On NFS, or without one, a restore that's cut off can
leave a file both in its place and in the basket, and a purge then calls it purged.

A folder is known by its inode and creation time. If the disk keeps no creation times, or a record has
none, nothing is guessed about renames: a rebuild doesn't name the pieces that went before one, and a
purge doesn't call the folder incomplete.

Without `--to`, a rebuild only adds a piece to a folder that it was once thrown out of, or that a
restore made in that one's place. Otherwise it's "left with its folder". That rule has limits:
- A folder that was emptied for the next patron, and not replaced, is still the same folder.
- If a piece was restored into somebody's new folder and thrown away again, that folder counts too.
- Without creation times, a new folder can pass for one that was removed, if it gets that one's inode.
- A folder that you made again by hand, or got from `copy` or a backup, counts as somebody's new one.
  So does one that a restore made in place of a folder that was itself made again. Use `--to`.
- A patron doesn't see other accounts' items, so their rebuild doesn't know a folder that was made
  again for one of those. Staff's rebuild does.
- Once a purge has forgotten an earlier put of a piece, the folders of that time no longer count.
- Earlier versions only noted the folders that they made in place of purged ones.

    export WASTEBASKET="$PWD/basket"
    wastebasket init
    mkdir hw && echo draft > hw/essay && echo sums > hw/maths
    sleep 1 && earlier=$(date '+%F %T')

    wastebasket put hw/essay --session pc3-0109             # a patron's slip
    wastebasket put hw --session pc3-0109 --grace 30d       # the cleanup script
    wastebasket end-session pc3-0109

    wastebasket keep --session pc3-0109 --grace 14d         # the essay too can wait two weeks
    wastebasket list
    wastebasket find MATHS                                  # it's inside hw
    wastebasket copy hw/maths --to maths                    # hw stays in the basket, whole
    wastebasket purge --all                                 # frees nothing: both are in their grace
    wastebasket restore hw --at "$earlier"                  # hw is back, with both files

| Command | What it does |
|-|-|
| `init` | Makes the basket. Every account that may enter its folder can use it |
| `put PATH… [--session NAME] [--grace 7d]` | Throws things away, and prints each one's id and how long it's safe |
| `keep [ID…] [--session NAME] [--grace 7d]` | Starts the grace period of those items, or of all that session's, again from now, and prints what `put` does. If an item already has a later time, that stands |
| `list [PATH] [--history]` | Prints id, status, time, size, session and origin, with tabs between them. `--history` adds what was restored or purged |
| `find [TEXT] [--under PATH] [--session NAME] [--history]` | Prints a row for each item, and each thing inside one, whose own name contains TEXT in any case. It has `list`'s columns, and then when it was modified. `--history` adds restored and purged items, by their own names |
| `copy PATH [--from ID] [--session NAME] [--to PATH]` | Copies the file, link or folder that was at PATH out of an item, which stays. If several items have it, it prints them and copies nothing. It names the pieces of a folder that were thrown away separately |
| `restore PATH [--at TIME] [--to PATH]` | Brings back what was at PATH at that time. With no time, it undoes the last `put` there. It names the pieces that are lost, too new, left with their folder, or from before their folder was renamed |
| `restore-item ID [--to PATH]` | Brings back one item |
| `end-session NAME` | Says that a session is over |
| `purge --free SIZE`, `--until-available SIZE` or `--all` | Deletes items whose grace is over: ended sessions first, and then by size times age. It prints each loss, and each folder that's now incomplete, and frees what killed copies left. It also takes `--dry-run` and `--forget-after 90d` |

Without `--at` or `--from`, `restore` and `copy` also name a purged folder that may have had a newer
file than the one that they give. A `--to` that ends in a slash is only for a folder.

A missing folder is made again with no more rights than it gave when any of the returning pieces was
thrown away. If it had an access list, or its rights aren't known or can't be given, only its owner
gets any. That goes for each folder in an earlier version's records, which don't mention lists. Those
versions can't read today's records, so update every copy of the program together.

The exit code is 0 if all was done, 1 if anything was refused, lost or failed, nothing was found or a
newer file may have been purged, and 2 for a wrong command line. It's 101 if the output can't be
written, as to a log on a full disk, and the work may have been done even so. A rebuild or a purge
that was cut off is finished by running it again. NOTES.md has the finer rules.

## What's proved
The proofs are about the calls that one run makes. They take the kernel's rename, sync and locks on
trust, and say nothing about two runs at once. Most say what a command never does, and not that it
gets its job done. All of them rest on some steps that are only tested: reading the command line and
its paths, gathering and sorting the records, opening a folder without following a link, and wording
what's printed.

**Whole or purged, and nothing overwritten**
- The purger claims an item by one rename, and only deletes it once that rename has been synced.
- An item's entry, which is its own folder in the basket, is only forgotten once it has been seen to
  have no item.
- A purge also deletes what killed copies left, without naming it. Telling those leftovers, an old
  entry or the basket itself from somebody else's files is only tested.
- A restore moves an item out, or makes a missing folder, by a rename that can't replace anything.
  It only removes the basket's name for an item if the destination is that very file.
- A dry run neither purges nor forgets anything.

**Origins**
- An item only enters the basket once its own record has been saved durably, and that record names
  the place that it's taken from. Nothing in a record changes as it's saved.
- A restore sends an item to the origin in its record, or to the same place under `--to`.

**Grace**
- The time that `put` or `keep` prints is the one that it has just saved for that item, and is at least
  the grace period away.
- `keep` adds less than a second to that, unless the item already had a later time. Which items it
  picks is only tested.
- `keep` moves and deletes nothing. It changes only the time in a held item's record, and never to an
  earlier one.
- The purger only claims an item once the clock has reached the time in its record. It and `keep` both
  lock the entry before they read that time. That they hold the lock for long enough is only tested.
- The purger's queue has every item whose grace is over, once, and no other. Ended sessions come
  first, and then the greatest size times age. Measuring sizes, finding which sessions have ended,
  and following the queue until the goal is met are only tested.

**Rebuilding**
- A rebuild restores only the pieces at or below its path that belong at the time you asked for. Its
  plan has all of those, from the top down. Choosing a time when none is given, and that each piece of
  the plan does come back, are only tested.
- A piece doesn't belong if it had been thrown away by then, or hadn't been made yet, where the disk
  gave a believable time for that. Nor does it if an earlier record from its path shows that it was in
  the basket then. No path gets two different files, going by inode and creation time.
- Any other piece belongs, with two exceptions. One is that another piece belongs at its path or above
  it, and isn't known to be the same file or its folder. The other is that it or its folder was only
  restored later. That a folder above it always rules it out in those cases is only tested.
- Each held piece at or below the path is in the plan, is listed as not there yet, or had been thrown
  away by then. Printing that list is only tested.
- An item from outside the path counts as left behind by a rename exactly if it was thrown out of one
  of the rebuild's folders, fits the chosen time and hasn't been restored. Finding those folders, and
  that the rebuild then names the item, are only tested.
- Without `--to`, a piece is only moved, and a folder is only made for it, once the open folder that's
  added to has passed the check for the piece's own folders. The root, and the piece whose own path was
  asked for, are let off. Two folders are taken for surely the same just if their inodes and creation
  times match. The rest of that check, and finding the piece's folders and their stand-ins, are only
  tested.

**Folders that are made again**
- Before one is put in place, it's given a mode that's worked out from the piece's record and from the
  owner, group and lists that it was seen to have, also under `--to`. If root threw the piece away, the
  recorded owner is chosen.
- That mode gives nobody but the owner more than the recorded one did, whatever groups they're in, and
  gives them nothing if there may be a list or the owner differs. If the owner and group are as
  recorded and there's no list, it's the recorded mode, with all rights for the owner.
- When a later piece changes such a folder, it only changes the mode, and turns on no permission bit.
- That it's closed far enough for every later piece is only tested. So are recording a folder's rights,
  setting its owner, and removing the lists that it inherits from the basket.

**Losses**
- The purger deletes no item until it has printed that item as purged, and tried to flush its output.
  So if the output can't be written, as on a full disk, the item can go unnamed.

**Other people's folders**

These go by the account that owns the folder that an item goes straight into. They don't keep apart
patrons who share an account.
- When staff restore a patron's item, it only goes into that patron's folders, or into a folder of
  the staff's own that's just above `--to`. The patron is chosen as the owner of any folder that's made.
- Your own item, or root's, goes only into a folder of whoever threw it away, of root or of the owner
  in its record, or else where `--to` says.
- A copy follows the same two rules. `restore-item --to` is let off both, and so is `copy` with both
  `--from` and `--to`.
- An item is only taken to be an account's if that account owns its entry, and nobody else can write
  there. That a restore or a copy then goes by that account is only tested.

**Finding and copying**
- `find` only opens and reads. `copy` only changes files by the steps that build a copy in a private
  folder, move it into place and tidy up. That those write nowhere else is only tested.
- A copy is moved into place by a durable rename that can't replace anything, and only counts as made
  after that. Working out its destination, and printing its row, are only tested.
- That rename only comes once the item has been read with no problem reported, the item has then been
  seen to be still in the basket, and the copy has been synced. That the copy has every file, with the
  same bytes, is only tested.
- Root only copies a file from another account's item if that account owns that very file, or if its
  mode lets both its group and others read it and it has no access list. Reading those rights from the
  disk, and the same check of the folders above it, are only tested.
- The mode that's chosen for a copy is the original's without set-user-ID and set-group-ID. The owner
  that root chooses is the patron if it's a patron's item, and otherwise the original's. Setting them
  is only tested.

## What's only tested
- That an item comes back whole or is purged, and that identical names keep their origins, when
  commands overlap or are cut off. Pairs of commands are run with one paused at each of its file
  operations, and `put`, `restore` and `purge` are run under simulated kills, power failures and disk
  errors. test/crowd.py races real processes on a real disk, and test/large.sh kills a real purger.
- That a rebuild picks exactly the right pieces, and that the purger names exactly the right folders
  as incomplete. Both are compared with a model (src/history.tests) that makes, deletes, throws away,
  keeps, restores and purges things, and uses inodes again. It has four paths, and never moves a file.
  With no creation times, it only checks that no piece or folder is missed, that no path gets two
  files, and that nothing belongs while it was in the basket.
- What a rebuild leaves on the disk and reports as lost, and its exit code. The model's histories are
  played through the real commands, on a simulated disk that doesn't use inodes again. test/run.sh
  has a few real cases.
- That a piece stays out of somebody's new folder, however its own went, also if that's made during the
  rebuild, and that a rebuild knows a folder that an earlier one made (src/newcomers.tests,
  src/remaking.tests).
- Who can get into a folder that's made again, also when restores overlap or are cut off
  (src/private.tests). test/rights.py has real access lists.
- Which purged folder is named as perhaps having had a newer file (src/newer.tests), that only a folder
  goes to a path with a final slash (src/slash.tests), and that a purge leaves other people's files
  alone (src/strays.tests).
- What a rebuild and a purge say about a folder that was renamed (src/left_out.tests).
- What `find` matches and prints, which item `copy` chooses, and that neither follows a link or sees
  another patron's items (src/find.tests, src/copy.tests, src/owners.tests).
- That a copy is whole or absent beside a purge, a restore or another copy, and under simulated kills,
  power failures and disk errors, and that the next purge frees what's left (src/copy_races.tests).
  test/crowd.py races and kills real copies, and test/copies.sh has access lists and deep trees.
- That what `keep` printed stays true beside a purge, a put, a restore or another keep, and under
  simulated kills, power failures and disk errors, and that it never changes when an item counts as
  restored (src/keep_races.tests, test/crowd.py). That a patron's record stays theirs when root keeps
  it (src/keep.tests).
- That `purge --until-available` only succeeds if the disk has the room, and takes no item once it
  has, also beside other purges (src/space.tests).
- Several Unix accounts and forged records (src/forgery.tests), and only on a simulated disk. No
  test runs the real program as a patron.

A saved record's shape and the depth of its path are checked each time it's read.

With 20,000 pieces on ext4, `list` took 0.3 s, a rebuild 3 s, a purge 5 s, and putting them all 9 s.
Keeping them all took 11 s, on a day when putting them took 15 s or more.
In a folder of 100,000 files, `find` took 0.2 s, and copying them all 5 s.
