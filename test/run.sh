#!/bin/sh
# Tries the built program, $PROGRAM, on a real disk. It runs in an empty folder.
set -eu
export WASTEBASKET="$PWD/basket"

fail() { echo "failed: $*"; exit 1; }
now() { date +%Y-%m-%dT%H:%M:%S.%3N%:z; }

"$PROGRAM" init
[ "$(stat -c %a basket/items)" = 1777 ] || fail "the basket isn't shared"

# Every kind of file, under awkward names, comes back as the same inode with the same metadata.
mkdir odd
echo text > "odd/$(printf 'bad \377 byte')"
echo text > "odd/$(printf 'two\nlines')"
echo text > "odd/$(printf 'x%.0s' $(seq 255))"
mkfifo odd/pipe
python3 -c 'import socket; socket.socket(socket.AF_UNIX).bind("odd/socket")'
ln -s /nowhere odd/broken
ln -s .. odd/up
mkdir odd/empty
before=$(ls -lAi --full-time odd)
"$PROGRAM" put odd/* > out
[ "$(wc -l < out)" = 8 ] && [ -z "$(ls -A odd)" ] || fail "something wasn't thrown away"
"$PROGRAM" restore odd > out
[ "$(ls -lAi --full-time odd)" = "$before" ] || fail "something came back changed"

# Only a real disk knows when a file was made.
mkdir hw
echo first > hw/essay
sleep 0.1
chosen=$(now)
sleep 0.1
echo later > hw/later
"$PROGRAM" put hw/essay > out
"$PROGRAM" put hw/later > out
"$PROGRAM" put hw > out
"$PROGRAM" restore hw --at "$chosen" > out
[ "$(cat hw/essay)" = first ] || fail "the essay wasn't restored"
if [ "$(stat -c %W hw)" != 0 ]; then
  [ ! -e hw/later ] || fail "a file was restored to a time before it was made"
fi

# The disk says when a piece was restored, and so when it wasn't in its folder.
mkdir k
echo text > k/a
"$PROGRAM" put k/a > out
sleep 0.1
away=$(now)
sleep 0.1
"$PROGRAM" restore k/a > out
sleep 0.1
back=$(now)
"$PROGRAM" put k/a > out
! "$PROGRAM" restore k --at "$away" > out 2>&1 && [ ! -e k/a ] || fail "a piece came back too early"
"$PROGRAM" restore k --at "$back" > out
[ -e k/a ] || fail "a piece that had been restored by then didn't come back"

# ext4 gives a new folder the inode of one that has just gone. Only the real one loses a piece.
mkdir seat desk
echo old | tee seat/old > desk/old
sleep 0.1
"$PROGRAM" put seat/old desk/old --grace 0s > out
rmdir seat
mkdir seat
born=$(stat -c %W seat)
"$PROGRAM" put seat desk > out
sleep 1.1
"$PROGRAM" purge --all > out
grep -q "incomplete.*/desk/$" out || fail "a folder that lost a piece wasn't reported"
if [ "$born" != 0 ]; then
  ! grep -q "incomplete.*/seat/$" out || fail "a new folder was taken for an old one"
fi

# Only a real disk gives the next folder the inode of a purged one, or of the one made in its place.
mkdir class
echo text | tee class/essay > class/maths
sleep 0.1
chosen=$(now)
"$PROGRAM" put class/essay class/maths > out
"$PROGRAM" put class --grace 0s > out
sleep 1.1
"$PROGRAM" purge --all > out
"$PROGRAM" restore class/maths --at "$chosen" > out
rm -r class
sleep 0.1
mkdir class
if [ "$born" != 0 ]; then
  ! "$PROGRAM" restore class --at "$chosen" > out 2>&1 || fail "a purged folder wasn't reported"
  [ -z "$(ls class)" ] || fail "a purged folder's piece went into the next one"
fi
rmdir class
"$PROGRAM" restore class --at "$chosen" > out 2>&1 || true
[ -e class/essay ] || fail "a purged folder wasn't made again"

# That goes for one that was removed without the basket too.
mkdir desk2
echo text > desk2/essay
sleep 0.1
"$PROGRAM" put desk2/essay > out
rmdir desk2
mkdir desk2
if [ "$born" != 0 ]; then
  ! "$PROGRAM" restore desk2 > out 2>&1 || fail "a new folder was taken for a removed one"
  [ -z "$(ls desk2)" ] || fail "a removed folder's piece went into the next one"
fi

# A folder that was moved lacks its piece. A new one that only got an old one's inode doesn't.
mkdir moved gone shelf
echo text | tee moved/poem > gone/story
sleep 0.1
chosen=$(now)
"$PROGRAM" put moved/poem > out
mv moved shelf/renamed
"$PROGRAM" put shelf > out
if [ "$born" != 0 ]; then
  ! "$PROGRAM" restore shelf --at "$chosen" > out 2>&1 || fail "a short folder was a success"
  grep -q "its folder was renamed.*/moved/poem$" out || fail "a piece that's missing wasn't named"
fi
"$PROGRAM" put gone/story --grace 0s > out
rmdir gone
mkdir fresh
"$PROGRAM" put fresh > out
sleep 1.1
"$PROGRAM" purge --all > out
! grep -q "incomplete.*/fresh/$" out || fail "a new folder was taken for a renamed one"
"$PROGRAM" restore fresh --at "$chosen" > out 2>&1 || true
! grep -q story out || fail "a new folder was said to lack an old one's piece"

# A shell adds a slash to a link to a folder.
mkdir real
echo text > real/a
ln -s real docs
ln -s loop loop
"$PROGRAM" put docs/a > out
[ "$("$PROGRAM" list docs/ | wc -l)" = 1 ] || fail "a link with a slash wasn't followed"
"$PROGRAM" list loop/ > out
"$PROGRAM" restore docs/ > out
[ -e real/a ] || fail "a file wasn't restored through a link with a slash"

# A tree that's deeper than any path can be is measured and purged.
python3 -c '
import os
for _ in range(3000):
    os.mkdir("deep")
    os.chdir("deep")
'
"$PROGRAM" put deep --grace 0s > out
sleep 1.1
"$PROGRAM" purge --all > out
grep -q "purged.*/deep/$" out || fail "the deep tree wasn't reported"
[ -z "$(ls -d basket/items/*/doomed 2> /dev/null)" ] || fail "the deep tree wasn't deleted"
