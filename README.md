# wastebasket

This is one trash folder for a library's computer room, on Linux. Cleanup scripts throw patrons'
files into it, staff bring back lost homework, and a purger frees space, all at the same time. If a
folder was thrown away in pieces, it works out which of them were there at the time you choose, and
rebuilds it. There's no daemon to keep running.

## Try it
Run this from the top of the project. It builds the program, and makes a basket in a new folder.

    stet build -o wastebasket
    export PATH="$PWD:$PATH"
    cd "$(mktemp -d)"
    export WASTEBASKET="$PWD/basket"
    wastebasket init

A patron does some homework and throws the essay away by mistake. Then the cleanup script takes the
rest.

    mkdir hw && echo draft > hw/essay && echo sums > hw/maths
    sleep 1 && earlier=$(date '+%F %T')
    wastebasket put hw/essay --session pc3
    wastebasket put hw --session pc3
    wastebasket end-session pc3

The basket now has two items, and each is safe for a week, which is its grace period. So the purger
frees nothing, and staff can bring the folder back as it was earlier.

    wastebasket list
    wastebasket purge --all
    wastebasket restore hw --at "$earlier"
    ls hw

The last line shows both `essay` and `maths`.

## The commands
Name the basket with `WASTEBASKET`, or with `--basket DIR` before the command.

| Command | What it does |
|-|-|
| `init` | It makes the basket. Every account that may enter its folder can use it. |
| `put PATH… [--session NAME] [--grace 7d]` | It throws things away, and prints each one's id and how long it's safe. |
| `keep [ID…] [--session NAME] [--grace 7d]` | It starts the grace period of those items, or of all that session's, again from now, and prints what `put` does. If an item already has a later time, that stands. |
| `list [PATH] [--history]` | It prints each item's id, status, time, size, session and origin, with tabs between them. `--history` adds what was restored or purged. |
| `find [TEXT] [--under PATH] [--session NAME] [--history]` | It prints a row for each item, and each thing inside one, whose own name contains TEXT in any case. A row has `list`'s columns, and then when the thing was modified. `--history` adds restored and purged items, by their own names. |
| `copy PATH [--from ID] [--session NAME] [--to PATH]` | It copies the file, link or folder that was at PATH out of an item, which stays. If several items have it, it prints them and copies nothing. It names a folder's pieces that are in the basket separately. |
| `restore PATH [--at TIME] [--to PATH]` | It brings back what was at PATH at that time, or with no time, undoes the last `put` there. It names the pieces that are lost, too new, left with their folder, or from before their folder was renamed. |
| `restore-item ID [--to PATH]` | It brings back one item. |
| `end-session NAME` | It says that a session is over. |
| `purge --free SIZE`, `--until-available SIZE` or `--all` | It deletes items whose grace is over, those of ended sessions first, and then by size times age. It prints each loss and each folder that's now incomplete, and frees what killed copies left. `--dry-run` only says what would go. It also forgets the records of items that left over 90 days ago, or as `--forget-after` says. |

A restore makes any missing folders again. Without `--to`, a rebuild keeps its pieces out of
anybody's new folder of the same name, and says that they're "left with their folder".

The exit code is 0 if all was done, and 2 for a wrong command line. It's 1 if anything was refused,
lost or failed, if nothing was found, or if a newer file may have been purged. It's 101 if the
output can't be written, as to a log on a full disk, and the work may have been done even so. If a
rebuild or a purge is cut off, run it again to finish it. NOTES.md has the finer rules.

## Limits
**The disk and the basket**
- The basket has to be on the same file system as the files that go into it, and that has to be a
  local disk with a journal. On NFS, or without one, a restore that's cut off can leave a file both
  in its place and in the basket, and a purge then calls it purged.
- Files and folders are known by their inodes and creation times. Where there's no time, as for a
  pipe, something that you can't read, or on some file systems, a new one that got an old one's
  inode can pass for it. A piece then counts as always having been made, and neither a rebuild nor a
  purge says that a renamed folder lacks a piece.
- `init` opens a folder named items or ended to everyone, even if it was there already and private.
- A basket that's inside a discarded folder is purged with it, whatever its own items were promised.
- An item whose record is damaged can't be restored, and is never purged. Commands name it and exit
  with 1 until its folder is removed from the basket's items/. **That folder holds the only copy of
  the file,** under the name `item`, so move that out first.
- A path through a link is looked up as the link is now. If the link's folder has gone, nothing is
  found, and if it leads somewhere new, you get what came from there. Use the path that `list`
  shows.
- If you throw away the folder that you're in, relative paths then lead into the basket, and are
  refused or find nothing. Leave that folder first.
- Earlier versions can't read today's records, so update every copy of the program together.

**Restoring**
- The basket only sees a file when it's thrown away, so a piece has its last contents. One that an
  editor replaced after the chosen time is left out as "not there yet", with exit code 0. One that
  was moved in later, even by `--to`, counts from when it was made.
- Restoring a piece before its folder makes a new folder of that name, which blocks the old one.
  Restore that with `--to`, and join the two by hand.
- If a path was once restored, and its folder was thrown away later, `restore --at` for an earlier
  time may only say that it "was restored before". It doesn't name the folder that holds it, or that
  folder's purge, and may make a new folder for other pieces, which blocks the old one. Try `find`.
- If cleanup throws a folder away during its rebuild, the remaining pieces go into a second folder
  of that name, and the exit code is 0.
- Two rebuilds of one folder at once, to different places, can split it between them. The one with
  `--to` still exits with 0, since a piece that's back at its origin counts as done.
- If a subfolder was renamed inside the rebuilt folder, its pieces come back in a second one with
  the old name, and there's no warning.
- A folder that was emptied for the next patron, and not replaced, is still the same folder. A new
  one also counts as a piece's own once the piece has been restored into it and thrown away again.
- A folder that you made again by hand, or got from `copy` or a backup, counts as somebody's new
  one. So does one that a restore made in place of a folder that was itself made again, or that an
  earlier version made in place of one that hadn't been purged. Use `--to`.
- A patron's rebuild doesn't know a folder that was made again for another account's item. Staff's
  does.
- A folder that's made again doesn't get its access lists back. If it had any, it's closed to all
  but its owner, who has to share it again.

**Copying**
- `copy` doesn't warn of a newer file that was purged as an item of its own. `restore` names that
  loss.
- Nor does it mention a folder's purged pieces, so the copy of an incomplete folder looks whole.
- A copied folder loses its default access list, which is the one that new files inherit.
- A copy can take far more room than its row says. Hard links become separate files, and a sparse
  file with scattered contents grows.
- Copying a sparse file takes about a second for each GiB of its full length, however little it
  holds. A folder that's thousands deep is slow to copy too.

**Purging and keeping**
- Keeping a folder doesn't keep the pieces that were thrown away separately, and `keep` doesn't
  mention them. Keep the whole session.
- A grace period can't be shortened, even if it was mistyped.
- A purge deletes items before it forgets old records, so it may delete some, or say that it's
  short, when forgetting would have made the room.
- Once a purge has forgotten a record, a rebuild no longer reports that piece as lost, or knows that
  it was in the basket, or which folders it was in then.

## What's proved
The compiler proves the statements below for every input. Each is about one run of the program, and
takes the kernel's renames, syncs and locks on trust. Most say what a command never does, and not
that it gets its job done. They all rest on steps that are only tested: reading the command line and
its paths, gathering the records, opening a folder without following a link, and wording what's
printed.

**A restore overwrites nothing.** A restored item, a copy, or a folder that's made again is put in
place by a rename that can't replace anything.

**A purge takes an item whole.** It does so by one rename, and only starts to delete it once that
rename is safely on the disk. By then it has printed the loss and tried to send that line out,
though on a full disk the line can be lost. An item's record is only forgotten once the item has
been seen to have gone, and a dry run neither purges nor forgets anything.

**Each item has its own record of where it came from.** An item only enters the basket once its own
record is safely saved, and that record names the place that it's taken from. Nothing in a record
changes as it's saved. A restore sends an item to the origin in its record, or to the same place
under `--to`.

**The grace period is honored.** The time that `put` or `keep` prints is the one that it has just
saved, and is at least the grace period away. The purger only takes an item once the clock has
reached the time in its record. `keep` changes nothing in a record but that time, never makes it
earlier, and adds less than a second to what you asked for, unless the item already had a later
time. It and the purger both lock the item before they read its time, but that they hold the lock
for long enough is only tested.

**The purger's queue is in the right order.** It has each item whose grace is over, and no other.
Ended sessions come first, and then the greatest size times age. Measuring sizes, finding the ended
sessions and following the queue as far as the goal are only tested.

**A rebuild only brings back pieces that fit the time you chose.** It restores none that had been
thrown away by then, or that the disk believably says was made later, or whose earlier record from
that path shows that it was in the basket. It never picks two files for one path that it can tell
apart. It only rules out any other piece because of an earlier one from the same path or above. Each
piece in the basket from that path is planned to come back, is on the list of those not there yet,
or had already gone. That the planned ones do come back, that the list is printed, and which time is
chosen if you give none, are only tested.

**A restore checks whose folder it adds to.** When staff restore a patron's item, it only goes into
a folder that the patron owns, or into the staff's own folder just above `--to`. Your own item, or
root's, only goes into a folder of whoever threw it away, of root or of the owner in its record, or
else where `--to` says. A copy follows the same rules. They don't apply if you name both the item's
id and its new place, and they don't keep apart patrons who share an account. An item only counts as
an account's if nobody else can write in its place in the basket. That this is the account that's
used is only tested.

**A folder that's made again is given a mode that's no more open than the piece's record says.**
Nobody but its owner gains a right by that mode, whatever groups they're in, and they get none if
there may have been an access list. When a later piece changes the mode, it turns on no permission.
That it's closed far enough for each later piece is only tested, and so are recording a folder's
rights, setting its owner, and removing the lists that it inherits.

**Finding only reads, and a copy only appears once it's finished.** By then the item has been read
with no problem reported and seen to be still in the basket, and the copy has been synced. Root only
copies a file from a patron's item if the patron owns it, or if it's open to everyone and has no
access list. Reading those rights from the disk, and the same check of the folders above the file,
are only tested.

## What's only tested
The tests in src/scenes/ run the real commands on a simulated machine, and each file is named for
what it covers. The scripts in test/ run the built program on a real disk.

- An item comes back whole or is purged, identical names keep their origins, a copy is whole or
  absent, and what `keep` printed stays true, even when commands overlap or are cut off. The tests
  pause one command at each of its file operations to run another, and simulate kills, power
  failures and disk errors. The scripts race and kill real processes.
- A rebuild picks exactly the right pieces and reports the right losses, and a purge names exactly
  the folders that are incomplete. These are compared with a model that has four paths and never
  moves a file. Renamed folders have tests of their own. Without creation times, the model only
  checks that nothing is missed, that no path gets two files, and that nothing is picked for a time
  when it was in the basket.
- A piece stays out of somebody's new folder. It's proved that a rebuild without `--to` makes this
  check on the folder that it adds to, unless that's the root or you asked for the piece's own path.
  It isn't proved that the check gives the right answer.
- A purge leaves other people's files alone, and `--until-available` stops once the disk has the
  room.
- A copy has every file with the same bytes, and the right owner and mode. Making it changes no
  item.
- `find` matches the right names, `copy` and `keep` choose the right items, and none of them sees
  another patron's. The warning about a newer file and the rules for a final slash are only tested
  too.

Several accounts, full disks and power failures are only simulated. No test runs the real program as
a patron. To check everything, run `stet prove --thorough` and then `stet test --thorough
--scripts`.

## How fast it is
These times are from ext4 on a machine with four cores, and those that write vary a lot with the
disk. With 20,000 pieces, putting them all took 7 to 14 s, listing them 0.2 s, keeping them 6 s, a
rebuild 4 to 11 s and a purge 3 s. In a folder of 100,000 files, finding them all took 0.2 s, and
copying them 2 s.
