#!/bin/sh
# Runs the largest canvas, the farthest coordinates, large contests and the largest dumps through
# the built program. Each check is a function, and they're run from the list at the end.
set -eu

fail() {
  echo "$check: $1. The report begins:"
  head -60 report
  exit 1
}

# judge CODE ARGUMENT... writes the file `report`, and expects that exit code.
judge() {
  wanted=$1 code=0
  shift
  "$PROGRAM" judge "$@" > report || code=$?
  [ "$code" = "$wanted" ] || fail "expected the exit code $wanted, but got $code"
}

expect_line() {
  grep -qxF -- "$1" report || fail "expected '$1'"
}

# expect_count COUNT PATTERN
expect_count() {
  [ "$(grep -c -- "$2" report)" = "$1" ] || fail "expected $1 lines that match '$2'"
}

# expect_reports_as_alone SCENES DUMP... expects `report` to have what each dump gets by itself.
expect_reports_as_alone() {
  scenes=$1
  shift
  for name in $(printf '%s\n' "$@" | sort -u); do
    "$PROGRAM" judge "$scenes" "$name" > "$name.alone" || [ $? = 1 ] || fail "$name has no report"
  done
  for name; do cat "$name.alone"; done | cmp - report || fail 'a report differs when it is alone'
}

# repeat COUNT WORD...
repeat() {
  count=$1
  shift
  for _ in $(seq "$count"); do echo "$@"; done
}

# pad FILE SIZE adds zeros, which take no room on the disk.
pad() {
  python3 -c 'import os, sys; os.truncate(sys.argv[1], int(sys.argv[2]))' "$1" "$2"
}

# The largest canvas. Its last pixel is on the triangle's left edge, and `wrong` leaves that out.
cat > largest <<END
scene 4096 4096
triangle -1000000 -1000000 1000000 1000000 1000000 -1000000
line -1000000 1000000 1000000 -995903.5
line 0.5 4095.5 4094.5 2048.5
END
cat largest largest > twice
"$PROGRAM" draw largest > right
{ head -c -2 right; echo 0; } > wrong

the_largest_picture_passes() {
  judge 0 largest right
  expect_line 'right: PASS'
}

its_last_pixel_counts() {
  judge 1 largest wrong
  expect_line '    (4095, 4095): expected 1, submitted 0'
  expect_line '    Only columns 4080 to 4095 and rows 4080 to 4095 are shown.'
}

its_slip_is_found() {
  "$PROGRAM" draw largest --as slip=flipped > flipped
  judge 1 largest flipped
  expect_line '  Every pixel of 1 scene is explained by:'
  expect_line '      slip=flipped: the rows are in reverse order'
}

it_is_judged_when_the_next_is_cut_off() {
  { cat wrong; head -c 16384 right; } > crashed
  judge 1 twice crashed
  expect_line "  Judged on 1 of 2 scenes: picture 2 has too few pixels (at byte $(wc -c < crashed))."
  expect_line '    (4095, 4095): expected 1, submitted 0'
}

it_is_judged_alone_when_stray_bytes_follow_the_next() {
  { cat right wrong; echo '12 ms'; } > stray_bytes
  judge 1 twice stray_bytes
  expect_line "  Judged on 1 of 2 scenes: there's more after picture 2, which should be the last (at byte $(cat right wrong | wc -c))."
  expect_line '  Every pixel of 1 scene is explained by:'
}

# Large contests.
"$PROGRAM" scenes --count 1000 > many
"$PROGRAM" draw many > good
"$PROGRAM" draw many --as 'ends=neither' > bad

each_of_500_entrants_gets_a_verdict() {
  judge 1 many $(repeat 250 good bad)
  expect_count 250 '^good: PASS$'
  expect_count 250 '^bad: FAIL$'
}

# These stop at different places, and over 64 need their slips scored.
damaged_dumps_in_a_crowd_get_their_own_reports() {
  "$PROGRAM" draw many --as 'slip=flipped' > slipped
  for size in 100 16384 50000; do head -c $size slipped > slipped$size; done
  head -c 30000 bad > bad30000
  { cat good; echo 'done in 3 ms'; } > timed
  names=$(repeat 20 slipped100 good slipped16384 bad30000 timed slipped slipped50000 bad)
  judge 1 many $names
  expect_reports_as_alone many $names
  expect_count 100 '^  Judged on '
  expect_line 'timed: FAIL'
}

# The failures are all in the first batch, and still decide the exit code.
dumps_too_many_to_hold_at_once_get_their_own_reports() {
  echo 'scene 4096 4096' > wide
  python3 -c '
start = b"P4 4096 4096\n" + bytes(2**21 - 1)
for name, end in [("clean", b"\0"), ("stray", b"\1"), ("cut", b"")]: open(name, "wb").write(start + end)'
  names="stray cut $(repeat 130 clean)"
  judge 1 wide $names
  expect_reports_as_alone wide $names
  expect_line 'clean: PASS'
  expect_line 'stray: FAIL'
}

# The largest dumps. One may have 256 MiB, and 16 bytes for each pixel. `fits` ends in a comment.
printf 'scene 2 3\nscene 1 1\n' > blank
limit=$(((1 << 28) + 16 * 7))
too_large="  The dump can't be judged: it has more than 268,435,568 bytes."
printf 'P1 2 3 000000 P1 1 1 0 #' > fits
pad fits $limit

one_byte_over_the_limit_fails_only_that_dump() {
  printf 'P1 2 3 000000 P1 1 1 0 #' > runaway
  pad runaway $((limit + 1))
  judge 1 blank runaway fits
  expect_line 'runaway: FAIL'
  expect_line "$too_large"
  expect_line 'fits: PASS'
}

whole_pictures_count_at_the_limit_but_not_over_it() {
  for name in damaged_fits damaged_runaway; do printf 'P1 2 3 000000 P1 1 1 0 oops' > $name; done
  pad damaged_fits $limit
  pad damaged_runaway $((limit + 1))
  judge 1 blank damaged_runaway damaged_fits
  [ "$(sed -n 2p report)" = "$too_large" ] || fail 'expected the first dump to be too large'
  expect_line "  Judged on 1 of 2 scenes: there's more after picture 2, which should be the last (at byte 23)."
}

# This one is damaged from its first byte.
the_limit_stops_a_dump_that_has_no_end() {
  judge 1 blank /dev/zero fits
  expect_line "$too_large"
  expect_line 'fits: PASS'
}

for check in \
  the_largest_picture_passes \
  its_last_pixel_counts \
  its_slip_is_found \
  it_is_judged_when_the_next_is_cut_off \
  it_is_judged_alone_when_stray_bytes_follow_the_next \
  each_of_500_entrants_gets_a_verdict \
  damaged_dumps_in_a_crowd_get_their_own_reports \
  dumps_too_many_to_hold_at_once_get_their_own_reports \
  one_byte_over_the_limit_fails_only_that_dump \
  whole_pictures_count_at_the_limit_but_not_over_it \
  the_limit_stops_a_dump_that_has_no_end
do
  $check
done
