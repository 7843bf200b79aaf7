#!/bin/sh
# Runs the built program on a layout far larger than a hall would hold: a ring of 100 stations with
# six tracks each. Every track has two routes in and two out.
set -eu

awk -v stations="${STATIONS:-100}" -v tracks=6 'BEGIN {
  for (s = 1; s <= stations; s++) {
    print "station S" s
    print "signal A F"
    print "section Line"
    print "connect F.in Line.a"
    print "connect Line.b S" (s % stations + 1) "/A.in"
    west = "A.out"
    east = "F.out"
    for (t = 1; t <= tracks; t++) {
      print "section G" t
      print "signal P" t " N" t
      print "connect P" t ".in G" t ".a"
      print "connect N" t ".in G" t ".b"
      if (t < tracks) {
        print "switch W" t " E" t
        print "connect " west " W" t ".tip"
        print "connect " east " E" t ".tip"
        print "connect W" t ".branch P" t ".out"
        print "connect E" t ".branch N" t ".out"
        west = "W" t ".straight"
        east = "E" t ".straight"
      } else {
        print "connect " west " P" t ".out"
        print "connect " east " N" t ".out"
      }
    }
  }
}' > ring.plan

routes=$((${STATIONS:-100} * 24))
"$PROGRAM" ring.plan --out tables > printed
tr -d , < printed | grep -q "^Wrote $routes routes"
test "$(wc -l < tables/conflicts.csv)" -eq $((routes + 1))
test "$(grep -c '<section>' tables/cards.html)" -eq "${STATIONS:-100}"

# A route in locks out the 5 others from its signal, the 6 out through the same throat, and the one
# that enters its track from the far end. A route out locks out the 5 others out and the 6 in at
# its throat, and the 6 that the next station sends toward it.
test "$(tr ';' '\n' < tables/conflicts.csv | grep -c '^track')" -eq $((routes / 2 * (12 + 17)))

# Now each exit signal gets an overlap through its throat, as far as the line.
awk -v stations="${STATIONS:-100}" -v tracks=6 'BEGIN {
  for (s = 1; s <= stations; s++) {
    west = east = ""
    for (t = 1; t <= tracks; t++) {
      if (t < tracks) {
        west = " S" s "/W" t ".tip" west
        east = " S" s "/E" t ".tip" east
      }
      print "overlap S" s "/P" t west
      print "overlap S" s "/N" t east
    }
  }
}' | cat ring.plan - > overlaps.plan

"$PROGRAM" overlaps.plan --out tables > printed
tr -d , < printed | grep -q "^Wrote $routes routes"
test "$(tr ';' '\n' < tables/conflicts.csv | grep -c '^track')" -eq $((routes / 2 * (12 + 17)))

# A route in now also locks out the 5 other routes in at the far throat, and the 5 out there from
# other tracks. Each of those 5 out locks it out in turn.
test "$(tr ';' '\n' < tables/conflicts.csv | grep -c '^overlap')" -eq $((routes / 2 * (10 + 5)))

# Now W1 and E1 of each station share an address, and the other switches have their own.
awk -v stations="${STATIONS:-100}" -v tracks=6 'BEGIN {
  for (s = 1; s <= stations; s++) {
    for (t = 1; t < tracks; t++) {
      print "address S" s "/W" t, ++address
      print "address S" s "/E" t, (t == 1 ? address : ++address)
    }
  }
}' | cat ring.plan - > addresses.plan

"$PROGRAM" addresses.plan --out tables > printed
tr -d , < printed | grep -q "^Wrote $routes routes"
test "$(grep -c '"address": [1-9]' tables/control.json)" -eq "$(grep -c '"switch":' tables/control.json)"
test "$(tr ';' '\n' < tables/conflicts.csv | grep -c '^track')" -eq $((routes / 2 * (12 + 17)))

# Every route sets either W1 or E1 of one station, and the other moves along.
test "$(grep -c '"also_moves": \[$' tables/control.json)" -eq "$routes"

# At each throat, the 2 routes for the first track now lock out the 10 for the other tracks at the
# far throat, and each of those locks them out in turn.
test "$(tr ';' '\n' < tables/conflicts.csv | grep -c '^switch')" -eq $((routes / 12 * 2 * 10 * 2))
