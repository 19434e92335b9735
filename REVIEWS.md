# Reviews

## 2027-01-09, at b21ee3c
I ran the built program as root, on ext4 and tmpfs. I couldn't run as a patron, mount a disk, fill one
or cut the power. A patron's item was made by handing its entry to that account with `chown`.

These came out right: odd names (not UTF-8, line breaks, 255 bytes), spellings of paths, sizes, grace
periods and times, time zones, extreme modification times, links into the basket, a record that's cut
short, and root's `keep` of a patron's item. So did a minute of eight callers that put, kept, copied,
restored and purged 1,519 folders at once, with a tenth of the runs killed. No item was purged early
or unnamed, none was both restored and purged, and nothing panicked.

### Bugs, worst first
T is a time after the files were made, and before the other steps.

**1. A private folder that's made again is open to more people.** NOTES.md's rule 10 says that it's
still private. In each case it should give nobody more than it did, or the restore should refuse. Each
exits with 0 and no warning, unless it names a purged folder.
- *It had an access list.* `hw` belongs to 1001:100 and is shared with one teacher:
  `u::rwx,u:1002:rwx,g::---,m::rwx,o::---`. Put `hw/essay`, and then `hw --grace 0s`. Wait two seconds,
  `purge --all`, and `restore hw --at T`. `hw` comes back as a plain 0770 with no list. All of group 100,
  which had no rights, can now read and delete the essay, and the teacher's own grant has gone.
- *It had another group.* Patron 1001:100 owns `home` and `home/club`, which is 0770 with group 2000.
  The patron puts `home/club/essay`, and `club` is removed. Root runs `restore home/club/essay`. `club`
  comes back as 0770 with group 100, and not 2000. NOTES.md also says that root gives such folders
  their old owners.
- *The basket inherited a default access list.* Run `init` in a folder whose default list has
  `g:100:rwx`. Elsewhere, `hw` is 0750, belongs to 1001:1001 and has no list. Put `hw/essay`, remove `hw`,
  and `restore hw/essay`. `hw` now has the basket's lists, so group 100 can read it, and can write to
  each file that's made there later.

**2. A purged folder's piece lands in the next patron's folder, if its folder was ever restored.**

    mkdir -p hw/art; echo alice > hw/art/cat                       # then note T
    wastebasket put hw/art; wastebasket restore hw/art             # a slip, undone
    wastebasket put hw/art/cat; wastebasket put hw --grace 0s
    sleep 2; wastebasket purge --all
    mkdir -p hw/art; echo bob > hw/art/dog                         # the next patron
    wastebasket restore hw/art --at "$T"

`cat` should stay in the basket as "left with its folder", by rule 8 and by "If art was purged too,
alone or inside hw, its pieces stay in the basket". It does if the second line is left out. But here
it's moved in beside `dog`. The exit code is 1 because `art` "was restored before, and isn't at" its
place, and the purge of `hw` isn't mentioned.

The same happens with a rename: put and restore `hw`, put `hw/essay`, rename `hw` to `hw2`, put and
purge `hw2`, make a new `hw`, and `restore hw --at T`. The essay goes into the new `hw`.

**3. So does the piece of a folder that was restored under another name.** Put `hw/essay`, and then
`hw`. The next patron makes a new `hw`. `restore hw --at T` rightly refuses, leaves the essay with its
folder, and suggests `--to`. Run `restore hw --to alice`, which comes without the essay, and then
`restore hw --at T` again. The essay should still stay in the basket: NOTES.md says that a discarded
folder is never merged into a new one of its name, and only lets off one that was removed without the
basket. It's moved into the next patron's `hw`. Only then does the run say that the old `hw` isn't
there, and exit with 1.

**4. `purge` silently deletes any folder in items/ whose name starts with `copy-`, even outside a
basket.** Make `shop/items/copy-of-essay/e`, run no `init`, and run `--basket shop purge --all`. It
should say that `shop` isn't a wastebasket, and change nothing. It deletes `copy-of-essay` and its
file, and then only says `"shop/ended": no such file or folder`. In a real basket, a `copy-of-hw` that
someone has moved into items/ is deleted at once, with "freed 0 B" and exit code 0, against rule 6.

**5. A copy of a folder loses its default access list.** NOTES.md says that a copy has the original's
access lists. Give `hw` the default list `u::rwx,g::---,o::---`, so that new files in it are 0600.
Run `put hw` and `copy hw`. The copy has no default list, and a new file in it is 0644. If the basket
has a default list, as in bug 1, a copied folder gets that one.

**6. Copying a sparse file takes minutes.** Run `truncate -s 300G vm.img; echo hi >> vm.img`, then
`put vm.img` and `copy vm.img`. The file takes 4 KiB, and the copy should be done within a second. It
took 3 min 15 s. At 100 GiB it took 64 s, where `cp` took 1 ms.

### For the owner to decide
I saw each of these. Most are in NOTES.md, or may be deliberate.
- **Another patron's older file is handed out without a warning.** Put Alice's `hw/essay`. Bob makes
  his own, and `hw` is put and purged. `restore hw/essay` and `copy hw/essay --to e` both give Alice's
  essay and exit with 0, without naming the purged `hw`. Before the purge, both refused.
- **A piece also goes into the next patron's folder,** with exit code 0, if the old folder was removed
  without the basket, or was renamed and is still in the basket.
- **Restoring a piece first blocks its folder.** Put `hw/essay` and `hw`, and `restore hw/essay`. That
  makes a new `hw`, so `restore hw --at T` is refused, and the two have to be joined by hand.
- **Keeping a folder doesn't keep its pieces,** and `keep` doesn't mention them. If a piece is purged
  and then forgotten while the folder is kept, the rebuild comes back short with exit code 0.
- **A hold can't be shortened,** so a mistyped `keep --grace 2900000d` lasts until the year 9966.
- **An essay that an editor saved after T is left out** of the rebuild. It's named, but the exit code
  is 0. A file that was moved in after T is brought back.
- **An item whose record is cut short can't be restored,** even by `restore-item --to`. NOTES.md says to
  remove its folder from items/, but not that the only copy of the file is in there.
- **A basket inside a discarded folder is purged with it,** whatever its own items were promised.
- **A path through a link finds nothing once the link's folder has gone.** With `docs` a link to `hw`,
  put `docs/essay` and `hw`. `restore docs/essay` says that nothing from there is in the basket.
- **A hostile patron can stop the purger from freeing space.** With one forged size, `purge --free 4M`
  freed 4 KiB, reported 93.1 GiB and exited with 0. A lock on an entry stops its purge, with no message,
  and holds up `keep`.
- **A copy can be far larger than its row says,** or slow. A 10 MiB folder of 31 hard links became 311
  MiB. A folder that's 6,000 deep took 86 s to copy, and under a second to put, search or purge.
- `init` makes a folder named items that's already there open to everyone, even if it was 0700.
- A purge forgets that a session has ended once it has no items and `--forget-after` has passed, though
  NOTES.md says that it stays ended.
- `put` and `purge` do their work and exit with 101 if their output can't be written, as to a log on a
  full disk. README.md only gives 0, 1 and 2.

## 2027-01-09, a second review, at a074985
The code is as it was for the review above, so its findings stand, and these are numbered on from
them. I looked at what changes between two puts or during a long command, and at how much a purge
takes. I ran the built program as root, on ext4 and tmpfs, and not as a patron, across a mount, on a
full disk or through a power cut.

These came out right: folders and a basket whose names aren't UTF-8, a pipe in place of a record,
forged times, a file that can't be deleted, a tree 1,500 deep with a limit of 256 open files, and four
purgers that forget at once. With 10,000 generations of one folder, no command took 2 s. I also played
600 random histories on ext4, in 47,526 runs, with moves, links, hard links and `--to`. Nothing
panicked, was overwritten or was lost unnamed, and `find` and `copy` agreed with a walk of the items.
Those histories didn't check which pieces a rebuild picks.

### Bugs, worst first
T is a time after the files were made, and before the other steps.

**7. A rebuild goes on into the next patron's folder, if cleanup takes its own meanwhile.** `hw` has
`notes` and 2,000 other files. Put those 2,000, and then `hw`. Run `restore hw --at T`, and `put hw` as
soon as `hw` is back. The remaining pieces should stay in the basket, with exit code 1. A discarded
folder is never to be merged into a new one of its name, and rule 8 says so of a purged one.
- With no other step, the rebuild makes a second `hw` for the rest. It reports no problem and exits
  with 0, but `hw` lacks `notes` and the first few pieces. That happened in four tries of four. Running
  it again doesn't mend it, as the name is taken.
- If the next patron makes `hw` first, the rest go in beside their files, also with exit code 0. I
  paused the rebuild by a signal for that.
- A slow reader of its output, such as a pager, pauses it too. With `| (sleep 8; cat)`, I put `hw` with
  `--grace 0s`, purged it, and made a new `hw`. 1,407 pieces went into that. The exit code was 1, for
  one piece's "no such file or folder", and the purge wasn't mentioned.

**8. A purged folder's piece lands in the next patron's folder, if its folder was moved first.**

    mkdir hw old; echo alice > hw/essay                            # then note T
    wastebasket put hw/essay
    mv hw old/; wastebasket put old --grace 0s
    sleep 2; wastebasket purge --all
    mkdir hw; echo bob > hw/dog                                    # the next patron
    wastebasket restore hw --at "$T"

`essay` should be "left with its folder", with exit code 1, by rule 8 and by "If a folder has been
purged, under any name". It is, if `old/hw` is put in place of `old`. But here it's moved in beside
`dog`, with no warning and exit code 0. Unlike bug 2, this needs no earlier restore.

**9. A private folder is made again as a public one, if its mode ever changed.**

    mkdir -m 700 hw; mkdir hw/art; echo s > hw/art/diary; echo r > hw/readme    # then note T
    wastebasket put hw/art/diary; rmdir hw/art
    chmod 755 hw                                                   # nothing private is left
    wastebasket put hw/readme; rmdir hw
    wastebasket restore hw --at "$T"

`hw` should be 0700, by rule 10. It was so at T, and for as long as the diary was in it. It comes back
as 0755, with exit code 0, and everyone can read the diary, which they never could before.

It also happens the other way round. Put `hw/readme` while `hw` is 0755, `chmod 700 hw`, put
`hw/diary`, and put and purge `hw`. The rebuild makes a 0755 `hw`, with the diary in it. That was its
mode at T, so this case is less clear.

**10. `purge --until-available` goes on deleting once the disk has the room, and can then say that it
hasn't.** It should stop at the goal and exit with 0. README.md says that it frees enough for that much
room, and NOTES.md that it "checks the disk before it stops", and names only `--free`, dry runs and the
total as going by the records' sizes. I used tmpfs, and items whose grace was over.
- *An item frees more than its record says.* Put a small log that's still open, in a session that then
  ends, and write 100 MiB more to it. Put 200 files of 100 KiB in a session that's still going. Ask for
  50 MiB more than is free. The log goes first, and is enough. But all 200 files are deleted too, and
  the run says "30.5 MiB short" and exits with 1, with 69 MiB more room than was asked for. The same
  happens to a 100 MiB folder whose nine `cp -al` copies were removed after it was put.
- *Purgers overlap.* Put 400 files of 256 KiB, and ask for 25 MiB more than is free, which takes 100 of
  them. Two such runs at once deleted 200, and three deleted 300.

**11. `restore` doesn't name the discarded folder that has a path, if that path was ever restored.**
Put and restore `home/essay`, and then put `home`. `restore home/essay --at T` should name `home` and
suggest `copy`, as NOTES.md says. It only says that the essay "was restored before, and isn't at" its
place, with exit code 1, so staff may give up on a file that's still held. It says the same once `home`
is purged, and doesn't name the loss.

For a folder, it moves things too. Put and restore `home/hw`, and put `home/hw/essay` and `home`.
`restore home/hw --at T` should be refused, and is without the first two steps. But it makes a new
`home/hw` with just the essay, and then `restore home --at T` is refused, as the name is taken.

### For the owner to decide
I saw each of these.
- **Two rebuilds of one folder split it, and one exits with 0.** With 500 pieces, `restore hw --at T`
  beside the same with `--to b` left about half in each. The run with `--to` exited with 0 each time,
  since a piece counts if it's at its origin. So does `restore hw --to b` after `restore hw`, with no `b`.
- **A subfolder that was renamed inside the rebuilt folder gets no warning.** Put `hw/art/cat`, rename
  `art` to `pics`, and put `hw`. The rebuild has `pics` without `cat`, and a new `art` with only `cat`,
  and exits with 0. If another subfolder has taken the old name, the piece goes into that.
- **`copy` of a folder doesn't mention its purged pieces.** It names the held ones, as its ticket asked.
  So a folder that a purge has just called incomplete is copied with no warning, and looks whole.
- **A purge deletes items before it forgets old records.** With 2,000 records due to be forgotten, and
  4 MiB to find, it purged an essay, said "3.0 MiB short" and exited with 1. Forgetting them, in the
  same run, freed enough by itself.
- **A later link redirects an old path.** Put `other/e` and `hw`, which has its own `e`, and make `hw` a
  link to `other`. `copy hw/e --to e` gives the other file, with exit code 0, though its row says so.
- After `cd hw`, `put ../hw ../hw2` refuses `hw2` as "part of the basket", and `restore ../hw` finds
  nothing. The current folder has gone into the basket, and no message says so.
- A sparse file with scattered contents grows when it's copied. One that took 4 MiB took 62 MiB.

## Since those reviews
The ticket "Keep patrons' things apart, and purge no more than is needed" mended bugs 1 to 4 and 8 to
10. Of bug 5, a copy no longer gets the basket's default list, but still loses its own. Of bug 7, the
pieces now stay out of the next patron's folder, but a rebuild still makes a second one if the name is
free. Bugs 6 and 11 are open.
