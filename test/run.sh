#!/bin/sh
# Tries the built program, $PROGRAM, on a real disk. It runs in an empty folder.
set -eu
export WASTEBASKET="$PWD/basket"

"$PROGRAM" init
[ "$(stat -c %a basket/items)" = 1777 ]
