# Notes

## Open questions
- **Should a discarded folder be merged into a new folder of the same name?** It isn't. A merge
  can't be one rename, so it could leave an item half restored. The item stays in the basket, and
  `--to` rebuilds it under another name.
- **Should one file be taken out of a discarded folder?** It isn't, since items are restored whole.
  Asking for it names the folder to restore. So if a piece was restored into a new folder, and that
  was then thrown away whole, a rebuild of the old folder says that the piece is missing, but not
  where it went. A purge of the new folder doesn't call the old one incomplete.
- **May a patron restore what root threw away for them?** No. An item belongs to the account that
  threw it away, and only that account and root can see, restore or purge it.
- **Should items from a session that's still going be purged at all?** The spec says that the purger
  "favors" ended sessions, so they are, but last, and only after their grace period.
- **Should a file that an editor saved after the chosen time come back?** Many editors save by
  making a new file, so it's left out as "not there yet", counted but not named, and the rebuild
  exits with 0. The alternative is to bring back every later file, at the cost of rule 5.
- **Should a folder's pieces follow it when it's renamed?** They don't. After `put hw/essay`,
  `mv hw hw2` and `put hw2`, a rebuild of hw2 lacks the essay without a word, and a purge of the essay
  doesn't call hw2 incomplete. The records have enough to match them by inode instead of by path.
- **If a folder has been purged, should its pieces go into a new folder of that name?** They do,
  even if it's the next patron's on a shared account. They could stay in the basket until `--to`.
- **Does the basket have to work on NFS, or on a disk with no journal?** There a restore that's cut
  off can leave a file both back in its place and in the basket. Running it again mends that, but a
  purge that comes first calls the file purged, against rule 1. The restored file is unharmed.
- **How far should the basket defend itself against a hostile patron?** Only as far as rule 7. They
  can choose any grace period, end anyone's session, forge a size that makes `purge --free` stop
  early, forge a record that hides a piece from a rebuild, or hold up root's commands for 45 s with a
  file lease. Stopping that takes limits, or a privileged helper.
- **Must a purge that's killed still get its incomplete folders named?** They're named at the end of
  a run, so the next one misses them. It could name each before deleting, among the purged rows.
- **Should `list docs/` and `restore docs/` follow docs if it's a link to a folder?** They mean the
  link itself, as `put` does, and so find nothing that was thrown out of it. `docs/.` does.

## Rules that must always hold
1. What I threw away comes back whole or is purged. It's never both, and never a part of it, even if
   the purger runs at the same moment or the power fails.
2. Restoring never overwrites anything of mine.
3. My essay.txt never gets the origin of somebody else's essay.txt, and nothing is in the basket
   without a record of where it came from.
4. Nothing is purged before the time that I was promised.
5. A rebuilt folder gets the pieces that were in it at the time I chose, and no others.
6. I'm told about everything that can no longer be recovered.
7. Another patron can't use the basket to put files in my folders.

## Other rules
- A piece belongs at a time if it had been made by then, hadn't been thrown away before then, and no
  other piece was thrown away from its place, or with the folder above it, in between.
- A piece doesn't belong at a time when it was in the basket, alone or inside its folder. One that
  was restored and thrown away again belongs whenever it did before, even if it went into a new
  folder.
- Files and folders are told apart by inode and creation time. A link's modification time stands in
  for that. Where there's none, as for a pipe, a file that you can't read or some file systems, a
  piece counts as always having been made, and a new one that got an old one's inode is taken for it.
- The basket only sees a file when it's thrown away. So a piece has its last contents, one that was
  moved in from elsewhere, even by `--to`, counts from when it was made, and one that an editor
  replaced after the chosen time is left out as "not there yet". `restore-item` still brings it back.
- The times when a piece was made and restored are the disk's, which can be a few milliseconds early.
- A patron's forged record can make a rebuild leave out other pieces. `restore-item` still gets them.
- A folder comes back with all that it held when it was thrown away. If that has a newer file under a
  piece's name, the piece stays in the basket.
- A rebuild names each piece that was restored before and is now neither at its origin nor under
  `--to`, and exits with 1. That includes one that an editor has replaced since.
- A restore that's refused leaves the item in the basket, and a refused folder keeps its pieces there
  too. An empty folder or a broken link counts as a name that's taken.
- Missing folders above a piece are made again with their old modes, but always open to their owner.
  Root also gives them their old owners. Folders above a `--to` path have to exist.
- A link is thrown away as a link, and a restore follows none on the way to an origin.
- When root restores a patron's item, it only goes into a folder that the patron owns, or into the
  folder above `--to` if that's root's. Nothing goes back into a folder that a third account has
  taken over. `restore-item --to` overrides both.
- An item whose entry others can write in is no account's, so it only comes back with `--to`.
- `--at` is in local time unless it has an offset. A time that the clocks skip or repeat needs one.
- A grace period goes by the machine's clock, and is rounded up to a whole second.
- A session's name is for one session only: once it has ended, it stays ended. An item with no
  session is purged as late as one from a session that's still going.
- An item's size is the disk space that it took when it was thrown away, without what couldn't be
  read. A file with several hard links counts for its share.
- A purge calls a folder in the basket incomplete if a purged item was ever thrown out of that very
  folder, under the same path, at any depth.
- A purge that's killed has named every item that it deleted, and the next one may name the last of
  them again. The folders that it left incomplete may go unnamed, but a rebuild names their losses.
- `purge` exits with 1 if it can't free as much as was asked. `--until-available` checks the disk
  before it stops. `--free`, a dry run and the total that's printed go by the sizes in the records.
- The record of a restored or purged item takes about 8 KiB until a purge forgets it, 90 days later.
  After that, a rebuild no longer reports that piece as lost, or knows that it was in the basket.
- An item whose record is damaged is never purged. `list`, `restore` and `purge` name it and exit
  with 1 until someone removes its folder from the basket's items/.
- A path with control characters or bytes that aren't UTF-8 is printed with U+FFFD in their place.
