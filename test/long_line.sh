#!/bin/sh
# Runs the built program on a line with no signal but its first and last: 1,000 passing loops, and
# then 500 sidings that each of the ways through those has to pass. Each run takes under a second.
set -eu

awk 'BEGIN {
  print "station Feld"
  print "signal A B"
  print "buffer West East"
  print "connect West.a A.in"
  end = "A.out"
  for (n = 1; n <= 1500; n++) {
    print "switch V" n
    print "connect " end " V" n ".tip"
    if (n <= 1000) {
      print "switch W" n
      print "connect V" n ".straight W" n ".straight"
      print "connect V" n ".branch W" n ".branch"
      end = "W" n ".tip"
    } else {
      print "buffer P" n
      print "connect V" n ".branch P" n ".a"
      end = "V" n ".straight"
    }
  }
  print "connect " end " B.in"
  print "connect B.out East.a"
}' > line.plan

code=0
timeout 10 "$PROGRAM" line.plan --out tables > out 2> err || code=$?
test "$code" -eq 1
grep -q '^line 2: more than 256 routes begin at Feld/A,' err
test ! -s out
test ! -e tables

# The refusal is as quick if all of those ways end at an overlap that sets a switch.
grep -v '^connect B\.out ' line.plan > overlap.plan
printf '%s\n' 'switch X' 'buffer Stub' 'connect B.out X.tip' 'connect X.straight East.a' \
  'connect X.branch Stub.a' 'overlap B X.straight' 'overlap B X.branch' >> overlap.plan
code=0
timeout 10 "$PROGRAM" overlap.plan --out tables 2> err || code=$?
test "$code" -eq 1
grep -q '^line 2: more than 256 routes begin at Feld/A,' err

# It's as quick if every switch has an address.
awk '$1 == "switch" { print "address", $2, substr($2, 2) }' line.plan | cat line.plan - > addresses.plan
code=0
timeout 10 "$PROGRAM" addresses.plan --out tables 2> err || code=$?
test "$code" -eq 1
grep -q '^line 2: more than 256 routes begin at Feld/A,' err

# With B reversed, all of those ways lead nowhere.
sed 's/ B\.in$/ B.out/; s/^connect B\.out /connect B.in /' line.plan > reversed.plan
code=0
timeout 10 "$PROGRAM" reversed.plan --out tables 2> err || code=$?
test "$code" -eq 1
grep -q 'the plan has no routes' err
