#!/bin/sh
# Runs the largest canvas, the farthest coordinates and a large contest through the built program.
set -eu

expect_line() {
  grep -qxF -- "$1" report || { echo "expected '$1', but got: $(head -60 report)"; exit 1; }
}

cat > largest <<END
scene 4096 4096
triangle -1000000 -1000000 1000000 1000000 1000000 -1000000
line -1000000 1000000 1000000 -995903.5
line 0.5 4095.5 4094.5 2048.5
END
"$PROGRAM" draw largest > right
"$PROGRAM" judge largest right > report
expect_line 'right: PASS'

# The last pixel is on the triangle's left edge. This dump leaves it out.
{ head -c -2 right; echo 0; } > wrong
code=0
"$PROGRAM" judge largest wrong > report || code=$?
[ "$code" = 1 ]
expect_line '    (4095, 4095): expected 1, submitted 0'
expect_line '    Only columns 4080 to 4095 and rows 4080 to 4095 are shown.'

"$PROGRAM" scenes --count 1000 > scenes
"$PROGRAM" draw scenes > good
"$PROGRAM" draw scenes --as 'ends=neither' > bad
code=0
"$PROGRAM" judge scenes $(for _ in $(seq 250); do echo good bad; done) > report || code=$?
[ "$code" = 1 ]
[ "$(grep -c '^good: PASS$' report)" = 250 ]
[ "$(grep -c '^bad: FAIL$' report)" = 250 ]
