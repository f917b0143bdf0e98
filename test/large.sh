#!/bin/sh
# Runs a large campus through the built program: buildings along one path, each with 10 floors of
# 200 rooms. A number after the script's name sets how many buildings there are.
set -eu

awk -v buildings="${1:-10}" 'BEGIN {
  print "default lines 30"
  for (b = 1; b <= buildings; b++) {
    print "outdoors\nplaces path" b "\nbuilding \"Hall " b "\""
    if (b > 1) print "corridor path" b - 1 " east 80 path" b
    print "sign west" b " at path" b " facing west\nsign east" b " at path" b " facing east"
    stairs = "stairs"; elevator = "elevator"
    for (f = 1; f <= 10; f++) {
      print "floor " f
      for (j = 0; j < 10; j++) {
        at = b "-" f "-" j
        print "places " at " " at "w " at "e"
        if (j > 0) print "corridor " b "-" f "-" j - 1 " north 15 " at
        first = f * 1000 + j * 20
        print "corridor " at " west 30 " at "w\nrooms " first "-" first + 9
        print "corridor " at " east 30 " at "e\nrooms " first + 10 "-" first + 19
        print "sign s" at " at " at " facing south\nsign n" at " at " at " facing north"
      }
      print "sign stairs" b "-" f " at " b "-" f "-0 facing southwest"
      stairs = stairs " " b "-" f "-0 southwest"; elevator = elevator " " b "-" f "-9 north"
    }
    print stairs "\n" elevator "\ncorridor path" b " north 20 " b "-1-0"
  }
  print "entrance path1 from west\nentrance path" buildings " from east"
}' > large.map

# It exits with 0 only if there are no gaps.
"$PROGRAM" large.map signs
grep -qxF '← Hall 1' signs/faces.txt
grep -qxF '→ 7190–7199' signs/faces.txt
grep -qxF '↑ ♿ 2000–10199' signs/faces.txt

# With a campus-wide name on every room, the signs far from them run out of space.
awk '$1 != "rooms" { print; next } {
  split($2, ends, "-")
  for (room = ends[1]; room <= ends[2]; room++) print "room " room " \"Peak " ++count "\" campus-wide"
}' large.map > named.map
code=0
"$PROGRAM" named.map named || code=$?
[ "$code" = 1 ]
grep -qxF '← Peak 1, Peak 2, Peak 3, Peak 4, Hall 1' named/faces.txt
grep -qxF '→ 7190–7199, Peak 1391 (7190)' named/faces.txt
grep -qF 'Peak 1999, Peak 2000' named/gaps.csv

# A by-number elevator has one line for all of its floors.
sed '/^elevator/s/$/ by-number/' large.map > numbered.map
"$PROGRAM" numbered.map numbered
grep -qxF '↑ 2000–10199 · elevator' numbered/faces.txt
