#!/bin/sh
# Tries find and copy with the built program, $PROGRAM, on a real disk. It runs in an empty folder.
set -eu
export WASTEBASKET="$PWD/basket"

fail() { echo "failed: $*"; exit 1; }
describe() { (cd "$1" && find . -printf '%p %y %m %T@ %l\n' | LC_ALL=C sort); }

"$PROGRAM" init

# Awkward names, odd links and modes are copied as they are, and a sparse file stays sparse.
mkdir -p odd/closed
echo text > "odd/$(printf 'bad \377 byte')"
echo text > "odd/$(printf 'x%.0s' $(seq 255))"
echo text > odd/closed/Été
ln -s "$(printf 'a/./b//\377/')" odd/broken
ln -s .. odd/up
truncate -s 200M odd/sparse
chmod 550 odd/closed
before=$(describe odd)
id=$("$PROGRAM" put odd | cut -f 1)
[ "$("$PROGRAM" find | wc -l)" = 8 ] || fail "something wasn't found"
"$PROGRAM" find "$(printf '\377')" > out
"$PROGRAM" find été > out
"$PROGRAM" copy odd > out
[ "$(describe odd)" = "$before" ] || fail "the copy differs"
[ "$(describe "basket/items/$id/item")" = "$before" ] || fail "the item has changed"
diff -r --no-dereference odd "basket/items/$id/item"
[ "$(stat -c %b odd/sparse)" -lt 2048 ] || fail "a sparse file was filled in"
"$PROGRAM" copy odd/closed --to closed > out
[ "$(stat -c %a closed)" = 550 ] || fail "a read-only folder didn't stay so"
chmod -R u+w .

mkdir special
mkfifo special/pipe
python3 -c 'import socket; socket.socket(socket.AF_UNIX).bind("special/socket")'
"$PROGRAM" put special > out
! "$PROGRAM" copy special 2> out && [ ! -e special ] || fail "a pipe was copied"
grep -q /special/pipe out && grep -q /special/socket out || fail "a pipe or a socket wasn't named"

# A tree that's deeper than any path can be is searched and copied.
python3 -c '
import os
for _ in range(1000):
    os.mkdir("deeper")
    os.chdir("deeper")
open("bottom", "w").write("text")
os.symlink("bottom", "link")
'
"$PROGRAM" put deeper > out
"$PROGRAM" find bottom > out
"$PROGRAM" copy deeper > out
[ "$(find deeper -name link -execdir cat {} ';')" = text ] || fail "the deep tree wasn't copied"

# Only a real disk has access lists. This one lets everyone read, apart from user 1002.
shut_out() {
  python3 -c '
import os, struct, sys
rights = [(1, 6, -1), (2, 0, 1002), (4, 4, -1), (16, 4, -1), (32, 4, -1)]
value = struct.pack("<I", 2) + b"".join(struct.pack("<HHi", *right) for right in rights)
os.setxattr(sys.argv[1], "system.posix_acl_access", value)
' "$1" 2> /dev/null
}

mkdir listed
echo text > listed/book
if shut_out listed/book; then
  id=$("$PROGRAM" put listed | cut -f 1)
  "$PROGRAM" copy listed/book --to book > out
  ls -l book | grep -q '^-rw-r--r--+' || fail "a copy lost its access list"
  if [ "$(id -u)" = 0 ]; then
    chown 1002:1002 "basket/items/$id"
    ! "$PROGRAM" copy listed/book --to gained 2> out || fail "a patron gained a file"
    grep -q "the patron" out || fail "a file that the patron can't read wasn't named"
  fi
fi
