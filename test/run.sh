#!/bin/sh
# Runs the built program, $PROGRAM, on real files and pipes. It starts in an empty folder.
set -eu

printf 'x.o.x\r\n.xox.\r\n\r\nx DMC 321\r\n' > chart.txt
"$PROGRAM" pack chart.txt chart.stc
"$PROGRAM" unpack chart.stc restored.txt
cmp chart.txt restored.txt

"$PROGRAM" pack - - < chart.txt | "$PROGRAM" unpack - - | cmp - chart.txt

code=0
head -c 12 chart.stc | "$PROGRAM" unpack - cut.txt 2> error || code=$?
test "$code" = 1
grep -q 'damaged or incomplete' error
test ! -e cut.txt

# However the input and the output are named, a run is refused if they're one file.
expect_refused() {
  original=$1
  shift
  role=input
  if [ "$2" = --base ]; then role=base; fi
  cp "$original" same
  code=0
  "$PROGRAM" "$@" < same >> same 2> error || code=$?
  if [ "$code" != 2 ] || ! grep -q "would overwrite the $role" error || ! cmp same "$original"; then
    echo "$* wasn't refused" >&2
    exit 1
  fi
}

touch same
ln same hard
ln -s same soft
for input in same ./same hard soft /dev/stdin -; do
  for output in same ./same hard soft /dev/stdout -; do
    expect_refused chart.txt pack "$input" "$output"
    expect_refused chart.stc unpack "$input" "$output"
  done
  expect_refused chart.stc explain "$input"
done

# So it is if the output is the base.
for base in same ./same hard soft /dev/stdin -; do
  for output in same ./same hard soft /dev/stdout -; do
    expect_refused chart.txt pack --base "$base" chart.txt "$output"
    expect_refused chart.txt unpack --base "$base" chart.stc "$output"
  done
  expect_refused chart.txt explain --base "$base" chart.stc
done

# A device may be both, as a terminal is. This one is refused only for being empty.
"$PROGRAM" pack - - < /dev/null > /dev/null 2> error || true
grep -q 'no stitches' error
