#!/bin/sh
# Takes a folder of a thousand pieces through every command of the built program, $PROGRAM.
set -eu
export WASTEBASKET="$PWD/basket"

fail() { echo "failed: $*"; exit 1; }

for folder in $(seq 20); do
  mkdir -p "home/$folder"
  for file in $(seq 50); do echo "$folder $file" > "home/$folder/$file"; done
done
cp -R home expected

"$PROGRAM" init
"$PROGRAM" put home/*/* home/* home --session pc3 --grace 0s > put
"$PROGRAM" keep --session pc3 --grace 1h > by_session
"$PROGRAM" keep $(cut -f 1 put) > by_id
[ "$(cut -f 1 by_session)" = "$("$PROGRAM" list | cut -f 1)" ] || fail "a session isn't kept in order"
[ "$(cut -f 1,3 by_id)" = "$(cut -f 1,3 put)" ] || fail "the ids aren't kept in order"
[ "$("$PROGRAM" purge --all)" = "freed 0 B" ] || fail "a kept piece was purged"
[ "$("$PROGRAM" list | wc -l)" = 1021 ] || fail "some pieces aren't listed"
"$PROGRAM" restore home > out
diff -r expected home

"$PROGRAM" put home > out
[ "$("$PROGRAM" find | wc -l)" = 1021 ] || fail "some files aren't found"
"$PROGRAM" copy home --to copied > out
diff -r expected copied
"$PROGRAM" restore home > out

"$PROGRAM" put home/*/* --grace 0s > out
sleep 1.1

# Output to a file is buffered. A purger that's killed must have named all that it has deleted.
"$PROGRAM" purge --all > losses &
purger=$!
until ls basket/items/*/purged.json 2> /dev/null | sed -n 3p | grep -q . || ! kill -0 $purger; do :; done
kill -KILL $purger 2> /dev/null || true
wait $purger || true
"$PROGRAM" purge --all >> losses
[ "$(cut -f 1,2 losses | sort -u | grep -c 'purged$')" = 1000 ] || fail "some losses aren't reported"
"$PROGRAM" purge --all --forget-after 0s > out
[ -z "$(ls basket/items)" ] || fail "some history wasn't forgotten"
