# Two office buildings across a courtyard. North is up.
default lines 6 width 40

building "Maple Hall"

floor 1
places m1-lobby m1-hub m1-west m1-east m1-north
corridor m1-lobby north 12 m1-hub
corridor m1-hub west 30 m1-west
  rooms 101-108
  destination "Cafeteria"  # It has no number, and is building-wide.
corridor m1-hub east 30 m1-east
  rooms 111-115 115A 116-118
  room 120 "Aspen"
corridor m1-hub north 15 m1-north
  rooms 109 110
sign M1 at m1-hub facing south
sign M2 at m1-north facing south
sign M3 at m1-lobby facing south

floor 2
places m2-lobby m2-hub m2-west m2-east m2-north
corridor m2-lobby north 12 m2-hub
corridor m2-hub north 15 m2-north
corridor m2-hub west 30 m2-west
  rooms 201-208
  room 209 "Birch" building-wide  # Invitations say "Birch, Maple Hall".
corridor m2-hub east 30 m2-east
  rooms 210-218
  room 220 "Boardroom"
sign M4 at m2-lobby facing east
sign M5 at m2-hub facing south
sign M6 at m2-north facing west
sign M7 at m2-hub facing north

stairs m1-lobby east m2-lobby east
elevator m1-north west m2-north west

building "Cedar Lab"

floor G
places c-lobby c-end c-north c-dock
corridor c-lobby east 25 c-end
  rooms G01-G05
  room G06 "Auditorium" campus-wide  # Invitations say just "Auditorium".
corridor c-end north 20 c-north
  rooms G07-G11
  room G12 "Willow"
door c-end south c-dock staff
sign C1 at c-lobby facing west lines 3
sign C2 at c-lobby facing south lines 3
sign C3 at c-end facing west lines 3

outdoors
places gate court ramp-foot
entrance gate from south
corridor gate north 40 court
corridor court north 25 m1-lobby
corridor court east 30 c-lobby steps
corridor gate east 30 ramp-foot
corridor ramp-foot north 40 c-lobby ramp
sign P1 at gate facing south lines 4
sign P2 at court facing south lines 4
# Nothing can hang at ramp-foot yet, so it's reported as a gap.
