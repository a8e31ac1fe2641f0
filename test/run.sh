#!/bin/sh
# Runs the built program, $PROGRAM, in an empty folder.
set -e

printf 'top: in r1\nbz r1, top\nhalt\n' > spin.s
"$PROGRAM" asm spin.s -o spin.img
"$PROGRAM" list spin.img > listed.s
"$PROGRAM" asm listed.s -o listed.img
cmp spin.img listed.img
