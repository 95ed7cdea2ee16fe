#!/bin/sh
# Runs the largest canvas, the farthest coordinates and a large contest through the built program.
set -eu

expect_line() {
  grep -qxF -- "$1" report || { echo "expected '$1', but got: $(head -60 report)"; exit 1; }
}

cat > largest <<END
scene 4096 4096
triangle -1000000 -1000000 1000000 1000000 1000000 -1000000
line -1000000 1000000 1000000 -995903.5
line 0.5 4095.5 4094.5 2048.5
END
"$PROGRAM" draw largest > right
"$PROGRAM" judge largest right > report
expect_line 'right: PASS'

# The last pixel is on the triangle's left edge. This dump leaves it out.
{ head -c -2 right; echo 0; } > wrong
code=0
"$PROGRAM" judge largest wrong > report || code=$?
[ "$code" = 1 ]
expect_line '    (4095, 4095): expected 1, submitted 0'
expect_line '    Only columns 4080 to 4095 and rows 4080 to 4095 are shown.'

"$PROGRAM" draw largest --as slip=flipped > flipped
code=0
"$PROGRAM" judge largest flipped > report || code=$?
[ "$code" = 1 ]
expect_line '  Every pixel of 1 scene is explained by:'
expect_line '      slip=flipped: the rows are in reverse order'

# The largest picture is still judged when the next one is cut off.
cat largest largest > twice
{ cat wrong; head -c 16384 right; } > crashed
code=0
"$PROGRAM" judge twice crashed > report || code=$?
[ "$code" = 1 ]
expect_line "  Judged on 1 of 2 scenes: picture 2 has too few pixels (at byte $(wc -c < crashed))."
expect_line '    (4095, 4095): expected 1, submitted 0'

# It's also judged when stray bytes follow the next one, which then doesn't count.
{ cat right wrong; echo '12 ms'; } > stray_bytes
code=0
"$PROGRAM" judge twice stray_bytes > report || code=$?
[ "$code" = 1 ]
expect_line "  Judged on 1 of 2 scenes: there's more after picture 2, which should be the last (at byte $(cat right wrong | wc -c))."
expect_line '  Every pixel of 1 scene is explained by:'

"$PROGRAM" scenes --count 1000 > scenes
"$PROGRAM" draw scenes > good
"$PROGRAM" draw scenes --as 'ends=neither' > bad
code=0
"$PROGRAM" judge scenes $(for _ in $(seq 250); do echo good bad; done) > report || code=$?
[ "$code" = 1 ]
[ "$(grep -c '^good: PASS$' report)" = 250 ]
[ "$(grep -c '^bad: FAIL$' report)" = 250 ]

# These stop at different places, and over 64 need their slips scored. Each gets the report that it
# would alone, and so do the undamaged ones among them.
"$PROGRAM" draw scenes --as 'slip=flipped' > slipped
for size in 100 16384 50000; do head -c $size slipped > slipped$size; done
head -c 30000 bad > bad30000
{ cat good; echo 'done in 3 ms'; } > timed
names='slipped100 good slipped16384 bad30000 timed slipped slipped50000 bad'
for name in $names; do "$PROGRAM" judge scenes $name || [ $? = 1 ]; done > alone
code=0
"$PROGRAM" judge scenes $(for _ in $(seq 20); do echo $names; done) > report || code=$?
[ "$code" = 1 ]
for _ in $(seq 20); do cat alone; done | cmp - report
[ "$(grep -c '^  Judged on ' report)" = 100 ]
expect_line 'timed: FAIL'

# These are too many to hold at once. Each still gets the report that it would alone, in its turn,
# and the first one's failure still decides the exit code.
echo 'scene 4096 4096' > wide
python3 -c '
start = b"P4 4096 4096\n" + bytes(2**21 - 1)
for name, end in [("clean", b"\0"), ("stray", b"\1"), ("cut", b"")]: open(name, "wb").write(start + end)'
for name in clean stray cut; do "$PROGRAM" judge wide $name > $name.report || [ $? = 1 ]; done
names="stray cut $(yes clean | head -130)"
code=0
"$PROGRAM" judge wide $names > report || code=$?
[ "$code" = 1 ]
for name in $names; do cat $name.report; done | cmp - report
expect_line 'clean: PASS'
expect_line 'stray: FAIL'

# A dump may have 256 MiB, and 16 bytes for each pixel. One byte more fails, and the other entrants
# are still judged. These end in a comment of zeros, which takes no room on the disk.
printf 'scene 2 3\nscene 1 1\n' > blank
for name in fits runaway; do printf 'P1 2 3 000000 P1 1 1 0 #' > $name; done
python3 -c 'import os; limit = 2**28 + 16 * 7; os.truncate("fits", limit); os.truncate("runaway", limit + 1)'
code=0
"$PROGRAM" judge blank runaway fits > report || code=$?
[ "$code" = 1 ]
expect_line 'runaway: FAIL'
expect_line "  The dump can't be judged: it has more than 268,435,568 bytes."
expect_line 'fits: PASS'

# Whole pictures don't help a damaged dump that's over the limit, but they do at the limit.
for name in damaged_fits damaged_runaway; do printf 'P1 2 3 000000 P1 1 1 0 oops' > $name; done
python3 -c 'import os; limit = 2**28 + 16 * 7; os.truncate("damaged_fits", limit); os.truncate("damaged_runaway", limit + 1)'
code=0
"$PROGRAM" judge blank damaged_runaway damaged_fits > report || code=$?
[ "$code" = 1 ]
[ "$(sed -n 2p report)" = "  The dump can't be judged: it has more than 268,435,568 bytes." ]
expect_line "  Judged on 1 of 2 scenes: there's more after picture 2, which should be the last (at byte 23)."

# The limit also stops a dump that has no end, and is damaged from its first byte.
code=0
"$PROGRAM" judge blank /dev/zero fits > report || code=$?
[ "$code" = 1 ]
expect_line "  The dump can't be judged: it has more than 268,435,568 bytes."
expect_line 'fits: PASS'
