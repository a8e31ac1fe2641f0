#!/bin/sh
# Tries the built program, $PROGRAM, with the kinds of standard output that a fake can't give it.
set -e
examples=$(dirname "$0")/../examples
cp "$examples/costs.txt" costs
"$PROGRAM" asm "$examples/watch.s" -o watch.img

reports_lost_output() {
  code=0
  "$PROGRAM" "$@" > /dev/full 2> complaint || code=$?
  echo "$*: exit code $code"
  test $code = 3
  grep -F 'doze: the output is incomplete' complaint
}

# Each command that prints exits with 3 if that's lost, and so does each way to ask for help.
for command in 'list' 'list --distances' 'check -c costs' 'gate -c costs -o new.img' 'run -c costs'
do
  reports_lost_output $command watch.img
done
for request in --help -h help 'help gate' 'run --help'; do
  reports_lost_output $request
done

# An image that's sent to standard output arrives with nothing else, whatever name that goes by.
cp "$examples/watch.s" .
for command in 'asm watch.s' 'strip watch.img' 'gate watch.img -c costs --steps 1000'; do
  "$PROGRAM" $command -o saved.img > report
  for name in /dev/stdout /dev/fd/1; do
    echo "$command -o $name"
    "$PROGRAM" $command -o $name 2> diverted | cat > piped.img
    cmp saved.img piped.img
    cmp report diverted

    "$PROGRAM" $command -o $name 2> diverted > redirected.img
    cmp saved.img redirected.img
    cmp report diverted
  done
done

# A report that goes to standard error can be lost there too.
for command in 'run -c costs' 'gate -c costs -o /dev/stdout'; do
  code=0
  "$PROGRAM" $command watch.img --steps 3000 > output 2> /dev/full || code=$?
  echo "$command 2> /dev/full: exit code $code"
  test $code = 3
  test -s output
done

# Saving the image replaces the file that standard output goes to, so the report can't go there.
"$PROGRAM" gate watch.img -c costs --steps 1000 -o both.img > both.img 2> diverted
cmp saved.img both.img
cmp report diverted
