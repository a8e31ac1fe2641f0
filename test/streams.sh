#!/bin/sh
# Tries the built program, $PROGRAM, with the kinds of standard output that a fake can't give it.
set -e
examples=$(dirname "$0")/../examples
cp "$examples/costs.txt" costs
"$PROGRAM" asm "$examples/watch.s" -o watch.img

# Each command that prints exits with 3 if that's lost.
for command in 'list' 'list --distances' 'check -c costs' 'gate -c costs -o new.img' 'run -c costs'
do
  code=0
  "$PROGRAM" $command watch.img > /dev/full 2> complaint || code=$?
  echo "$command: exit code $code"
  test $code = 3
  grep -F 'doze: the output is incomplete' complaint
done
