#!/bin/sh
# Runs the built program, $PROGRAM, on real files and pipes. It starts in an empty folder.
set -eu

printf 'x.o.x\r\n.xox.\r\n\r\nx DMC 321\r\n' > chart.txt
"$PROGRAM" pack chart.txt chart.stc
"$PROGRAM" unpack chart.stc restored.txt
cmp chart.txt restored.txt

"$PROGRAM" pack - - < chart.txt | "$PROGRAM" unpack - - | cmp - chart.txt

code=0
head -c 12 chart.stc | "$PROGRAM" unpack - cut.txt 2> error || code=$?
test "$code" = 1
grep -q 'damaged or incomplete' error
test ! -e cut.txt

code=0
"$PROGRAM" pack - chart.txt < chart.txt 2> error || code=$?
test "$code" = 2
cmp chart.txt restored.txt
