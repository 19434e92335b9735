# Notes
There are no open questions. README.md has the commands and the limits.

## Rules that must always hold
The first four hold even if commands run at the same moment, are cut off or lose power. README.md's
limits give the known exceptions.
1. What I threw away comes back whole or is purged. It's never both, and never a part of it. A copy
   appears whole or not at all.
2. Restoring and copying never overwrite anything.
3. My essay.txt never gets the origin of somebody else's essay.txt, and nothing is in the basket
   without a record of where it came from.
4. Nothing is purged before a time that `put` or `keep` has printed for it.
5. A rebuilt folder gets the pieces that were in it at the time I chose, and no others.
6. I'm told about everything that can no longer be recovered, and about each piece that a rebuild
   leaves out as too new or renamed.
7. Another patron can't use the basket to put files in my folders.
8. A rebuild never puts my pieces in somebody's new folder, unless `--to` says so.
9. A folder that's made again lets in nobody whom it kept out.
10. Finding and copying never change an item, and keeping changes only its grace period.
11. Unless I'm root, I can only see, restore, copy, keep or purge the items that I threw away, and
    `find` and `copy` give me nothing from outside them. A patron never gains a file that they
    couldn't read.
12. A purge deletes only what the basket put there.

## Accounts
- An item whose entry others can write in is no account's, so it only comes back with `--to`.
- There's no defence against a hostile patron beyond rules 7 and 11. They can choose any grace
  period, end anyone's session, forge a size that makes `purge --free` stop early, or hold up root's
  commands for 45 s with a file lease. By locking their own item's files, they can stop its purge,
  and hold up its `keep` or restore for as long as they like. A forged record can make a rebuild
  leave out other pieces, which `restore-item` still gets.

## Paths, times and records
- A link is thrown away as a link, and a restore follows none on the way to an origin. For `list`,
  `restore`, `find` and `copy`, with their options, a link to a folder means the folder if it's
  typed with a final slash.
- If `--to` ends in a slash and the thing isn't a folder, `restore`, `restore-item` and `copy`
  refuse. A link to a folder isn't one.
- A path with control characters or bytes that aren't UTF-8 is printed with U+FFFD in their place.
- `--at` is in local time unless it has an offset. A time that the clocks skip or repeat needs one.
- A grace period goes by the machine's clock, and is rounded up to a whole second. The times when a
  piece was made and restored are the disk's, which can be a few milliseconds early. A link counts
  as made when it was last modified.
- An item's size is the disk space that it took when it was thrown away, without what couldn't be
  read. A file with several hard links counts for its share.
- A record is damaged if it can't be read, has the wrong shape or is deeper than any real path.
  `list`, `find`, `copy`, `restore` and `purge` name it. So does `keep`, with its id or with any
  `--session`.
- A folder is a basket if it has ended/ and items/, and items/ is sticky or has an item's record.

## Which pieces a rebuild brings back
- A piece belongs at a time if it had been made by then, wasn't in the basket then, alone or inside
  its folder, and no other piece was thrown away from its place, or with the folder above it,
  between then and its own put. One that was restored and thrown away again belongs whenever it did
  before, even if it went into a new folder.
- Each piece in the basket that wasn't there yet gets a "not there yet" row, oldest first, just
  before the count. That doesn't change the exit code, and `restore-item` still brings it back.
- Pieces don't follow a folder that's renamed or moved. A rebuild names each item from outside its
  path that was thrown out of one of its folders, at any depth, if it had been made by the chosen
  time and hadn't been thrown away yet. One that's held stays, as "left out: its folder was
  renamed", and one that's purged is named as lost. Either makes the exit code 1. Its folders are
  its pieces, those inside the pieces that have come back, and those at or below its path that a
  piece was thrown out of.
- A discarded folder comes back whole, and is never merged into a new one of its name. If it has a
  newer file under a piece's name, the piece stays in the basket.
- Asking `restore` for a file inside a discarded folder names the folder and suggests `copy`, unless
  that path was restored before. A piece that was restored before, and is now neither at its origin
  nor under `--to`, is named with exit code 1, even if an editor has only replaced it. If it went
  into a new folder that was then thrown away whole, a rebuild of the old folder doesn't say where
  it went, and a purge of the new one doesn't name the old.
- Without `--at` or `--from`, `restore` and `copy` name the last purged folder from above the path,
  if it was thrown away after what they chose, and exit with 1. They still give what they chose.
  With `--session`, only that session's folders count, and none does once a purge has forgotten it.

## Which folders a piece goes into
- A restore that's refused leaves the item in the basket, and a refused folder keeps its pieces
  there too. An empty folder or a broken link counts as a name that's taken.
- Without `--to`, a rebuild puts a piece, or makes a folder for it, only in a folder that it was
  once thrown out of, at any depth, or in one that a restore made in that one's place. If anything
  else is there, `--to` is suggested and the exit code is 1. `restore-item` and a `restore` of the
  piece's own path use whatever folder is there.
- Only the folder that's added to counts. So if hw has been replaced, `restore hw/art` goes into the
  new hw if art is in the basket as an item of its own, and art's pieces follow it.
- A folder that's made again stands in for just one: the one that its first piece was in at the
  chosen time. A piece from another folder of that name stays in the basket, even in the same
  rebuild.
- Such a folder is always open to its owner. Root gives it its old owner, or gives it to the patron
  if the piece is a patron's. A patron's own restore keeps each group that they're in. Folders above
  a `--to` path are never made.
- It gives nobody more than it did when any of the pieces that come back was thrown away, at any put
  since the chosen time. So a later restore can close it further, also one of a forged record. One
  that asks for nothing stricter than the folder was made with leaves it alone.
- Only its owner gets any rights if it had an access list, even a default one, or has another owner
  now, or has another group and the old group's rights weren't everyone's. The same goes if the put
  couldn't read the folder, or was by a version that didn't look for lists.
- Neither such a folder nor a copy inherits the basket's access lists.

## Purging
- Items from a session that's still going are purged too, but last, and so are those with no
  session. A session's name counts as ended until a purge forgets that, once it has no items and
  ended longer ago than `--forget-after`.
- A purge calls a folder in the basket incomplete if a purged item was ever thrown out of that very
  folder, under any name, at any depth. It doesn't for a folder that was moved into it afterward,
  but a rebuild names that loss.
- A purge that's killed has named every item that it deleted, and the next one may name the last of
  them again. The folders that it left incomplete may go unnamed, but a rebuild names their losses.
- `purge` exits with 1 if it can't free as much as was asked. `--until-available` looks at the disk
  before each item, and takes no more once that shows the room, so runs that overlap may each take
  one too many. `--free`, a dry run and the total that's printed go by the sizes in the records.
- The record of a restored or purged item takes about 8 KiB until it's forgotten. A purged folder
  isn't forgotten while a piece of it is in the basket, and nor is the item that a folder was made
  again for. A patron's purge only knows of that patron's pieces.
- What a killed copy left is freed first by the next purge of that account's or root's, unless
  that's a dry run. It isn't named, and doesn't count toward `--free` or the total.
- A purge passes in silence over anything else that's put in items/ or ended/, and doesn't forget an
  entry that has such a thing in it. It goes by names, kinds and sizes, so it does take an empty
  file in ended/, or an exact imitation of an entry or an unfinished copy.

## Finding and copying
- `find` ignores case by Unicode's full folding, so `strasse` finds `Straße`. Accents count, and so
  does how they're encoded. A folder's final slash is no part of its path when rows are sorted.
- An item's own row has the size in its record. A thing inside it is measured in the same way when
  it's found, so a folder's size includes all that's below it.
- `find` only names what it can't read if that's at, below or on the way to `--under`. An item that
  leaves the basket while it's searched has no rows, apart from its own under `--history`.
- Neither command follows a link inside an item, or enters a disk that's mounted there. Such a disk
  is named as unreadable. Reading an item can update its access times.
- `copy` never guesses. If an item may have the path but can't be looked into, it's named, and
  nothing is copied until `--from` or `--session` rules it out. One whose record is damaged is only
  named. If no item has the path, it names each purged one that came from there, or is a folder from
  above it.
- A copy has the original's contents, modification times, modes and own access lists, but no default
  list, no set-user-ID or set-group-ID bit and no other attributes.
- Root's copy of a patron's item is that patron's, and what they already owned keeps its group.
  Anything else in it, and each folder on the way, has to be open to everyone, since the basket
  doesn't know a patron's groups. The patron can still copy it themselves, and their own copy keeps
  each group that they're in. An item that's no account's keeps its owners, and all of it has to be
  open.
- For whose folders a copy may go into, the folder that held the thing inside its item counts as the
  one that it came from. `copy` makes no missing folder.
- Every pipe, socket, device and unreadable part is named, and any of them refuses the whole copy.
- "Thrown away separately" goes by the same rule as a purge's "incomplete", whatever `--from` and
  `--session` say.
- A copy holds up no purge or restore. It's refused if its item leaves the basket before it's made.
- The destination is checked again once the copy is ready. If its folder is thrown away in the
  instant after that, the copy counts as having come first, and goes with it.
- Only root can move a read-only folder. So a patron's copy of one can be written by its owner until
  just after it appears, and stays so if it's cut off then.

## Keeping
- An item that already has a later time counts as kept, so the exit code is 0. An id that's given
  twice gets two lines.
- Another patron's id is unknown, and so is one that a purge has forgotten. For `keep` and
  `restore-item`, a word that can't be an id is a wrong command line.
- A `keep` and a restore of one item take turns. `keep` also waits for a purger that's deciding
  whether to take the item, but not while it's deleted. A purge passes over an item that's being
  kept.
- `keep` saves the item's record again, so on a full disk it's refused and the old time stands. One
  that's cut off may have kept items that it didn't print, and running it again is safe.
