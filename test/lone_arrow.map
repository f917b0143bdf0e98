# On this campus, a visitor who took a lone step-free arrow was once sent in a circle. It's what an
# earlier form of random_worlds.tests made from seed 5757, and visitors.tests walks it.
building Alder
floor 1
places p0-0-1
building Alder
floor 1
places p0-1-1
building Alder
floor 1
places p0-2-1
building Alder
floor 1
places p1-0-1
building Alder
floor 1
places p1-1-1
building Alder
floor 1
places p1-2-1
outdoors
places p2-0-1
outdoors
places p2-1-1
outdoors
places p2-2-1
building Beech
floor 1
places p3-0-1
building Beech
floor 1
places p3-1-1
building Beech
floor 1
places p3-2-1
building Beech
floor 1
places p4-0-1
building Beech
floor 1
places p4-1-1
building Beech
floor 1
places p4-2-1
building Alder
floor 2
places p0-0-2
building Alder
floor 2
places p0-1-2
building Alder
floor 2
places p0-2-2
building Alder
floor 2
places p1-0-2
building Alder
floor 2
places p1-1-2
building Alder
floor 2
places p1-2-2
building Beech
floor 2
places p3-0-2
building Beech
floor 2
places p3-1-2
building Beech
floor 2
places p3-2-2
building Beech
floor 2
places p4-0-2
building Beech
floor 2
places p4-1-2
building Beech
floor 2
places p4-2-2
building Alder
floor 3
places p0-0-3
building Alder
floor 3
places p0-1-3
building Alder
floor 3
places p0-2-3
building Alder
floor 3
places p1-0-3
building Alder
floor 3
places p1-1-3
building Alder
floor 3
places p1-2-3
building Beech
floor 3
places p3-0-3
building Beech
floor 3
places p3-1-3
building Beech
floor 3
places p3-2-3
building Beech
floor 3
places p4-0-3
building Beech
floor 3
places p4-1-3
building Beech
floor 3
places p4-2-3
stairs p0-0-1 west p0-0-2 west p0-0-3 west
stairs p4-2-1 east p4-2-2 east p4-2-3 east
elevator p4-0-1 east p4-0-2 east p4-0-3 east
building Alder
floor 1
corridor p0-0-1 north 20 p0-1-1 steps
room 100 Oak
room 101
building Alder
floor 1
corridor p0-0-1 east 20 p1-0-1
room 102
room 100A
building Alder
floor 1
corridor p0-1-1 east 10 p1-1-1
building Alder
floor 1
corridor p0-2-1 east 30 p1-2-1
building Alder
floor 1
corridor p1-0-1 north 30 p1-1-1
building Alder
floor 1
corridor p1-0-1 east 20 p2-0-1
room 104 Oak
room 105
room 106
building Alder
floor 1
corridor p1-1-1 north 20 p1-2-1 steps
building Alder
floor 1
corridor p1-1-1 northeast 30 p2-2-1
room 107
room 108 Oak
building Alder
floor 1
corridor p1-1-1 east 10 p2-1-1 steps
room 109
room 110
building Alder
floor 1
corridor p1-2-1 east 10 p2-2-1 one-way
room 111
room 112 Oak
room 113
outdoors
corridor p2-0-1 north 10 p2-1-1 staff
outdoors
corridor p2-0-1 east 30 p3-0-1
outdoors
corridor p2-1-1 east 30 p3-1-1
outdoors
corridor p2-2-1 east 10 p3-2-1 steps
building Beech
floor 1
corridor p3-0-1 north 30 p3-1-1
room 100 Oak
room 101
building Beech
floor 1
corridor p3-0-1 east 30 p4-0-1 steps
room 102
room 103
building Beech
floor 1
corridor p3-1-1 north 30 p3-2-1 steps
room 104 Oak
room 105
building Beech
floor 1
corridor p3-1-1 east 20 p4-1-1
room 106
building Beech
floor 1
corridor p3-2-1 east 30 p4-2-1
room 107
room 108 Oak
room 109
building Beech
floor 1
corridor p4-0-1 north 20 p4-1-1 steps
room 110
room 111
building Beech
floor 1
corridor p4-1-1 north 30 p4-2-1
building Alder
floor 2
corridor p0-0-2 north 10 p0-1-2 steps
room 200 Oak
building Alder
floor 2
corridor p0-0-2 east 10 p1-0-2
room 200A
building Alder
floor 2
corridor p0-1-2 north 10 p0-2-2
room 202
building Alder
floor 2
corridor p0-1-2 east 20 p1-1-2
building Alder
floor 2
corridor p0-2-2 east 20 p1-2-2
room 203
room 204 Oak
room 205
building Alder
floor 2
corridor p1-0-2 north 20 p1-1-2
building Alder
floor 2
corridor p1-1-2 north 10 p1-2-2 steps
room 204A
room 207
room 208 Oak
building Beech
floor 2
corridor p3-0-2 east 10 p4-0-2
room 200 Oak
building Beech
floor 2
corridor p3-1-2 north 10 p3-2-2 steps
room 201A
room 202
room 203
building Beech
floor 2
corridor p3-1-2 northeast 10 p4-2-2 one-way
building Beech
floor 2
corridor p3-2-2 southeast 30 p4-1-2
room 204 Oak
room 205
building Beech
floor 2
corridor p4-0-2 north 10 p4-1-2
room 206
building Beech
floor 2
corridor p4-1-2 north 10 p4-2-2
building Alder
floor 3
corridor p0-0-3 north 10 p0-1-3
room 300 Oak
building Alder
floor 3
corridor p0-0-3 east 20 p1-0-3
room 301
room 302
room 303
building Alder
floor 3
corridor p0-1-3 north 10 p0-2-3 one-way
building Alder
floor 3
corridor p0-1-3 east 10 p1-1-3
room 304 Oak
room 305
building Alder
floor 3
corridor p0-1-3 southeast 10 p1-0-3 steps
room 306
room 307A
building Alder
floor 3
corridor p0-2-3 east 30 p1-2-3
building Alder
floor 3
corridor p1-0-3 north 30 p1-1-3
building Alder
floor 3
corridor p1-1-3 north 30 p1-2-3 steps one-way
building Beech
floor 3
corridor p3-0-3 north 10 p3-1-3
room 300 Oak
building Beech
floor 3
corridor p3-0-3 east 30 p4-0-3
room 301A
room 302
room 303
building Beech
floor 3
corridor p3-1-3 north 10 p3-2-3
room 304 Oak
building Beech
floor 3
corridor p3-1-3 east 30 p4-1-3
room 305
room 300A
building Beech
floor 3
corridor p4-0-3 north 20 p4-1-3
room 307
building Beech
floor 3
corridor p4-1-3 north 20 p4-2-3
room 308 Oak
room 309
room 310
entrance p1-1-1 from northeast
entrance p1-2-1 from west
entrance p1-1-1 from northwest
sign S0 at p4-0-2 facing west lines 2 width 40
sign S1 at p3-0-1 facing south lines 3 width 40
sign S2 at p0-2-3 facing east lines 4 width 16
sign S3 at p1-0-2 facing west lines 4 width 40
sign S4 at p2-1-1 facing northwest lines 6 width 40
sign S5 at p1-0-1 facing southeast lines 4 width 7
sign S6 at p4-1-1 facing southeast lines 6 width 7
sign S7 at p4-2-2 facing northeast lines 3 width 16
sign S8 at p2-1-1 facing northwest lines 2 width 40
sign S9 at p4-0-1 facing south lines 3 width 40
sign S10 at p1-1-2 facing south lines 1 width 40
sign S11 at p0-1-2 facing northeast lines 1 width 7
sign S12 at p1-2-3 facing southwest lines 6 width 40
sign S13 at p0-0-2 facing south lines 1 width 40
sign S14 at p1-1-2 facing west lines 1 width 7
sign S15 at p1-2-3 facing southeast lines 4 width 40
sign S16 at p1-2-1 facing southwest lines 4 width 40
sign S17 at p1-0-1 facing southeast lines 2 width 40
sign S18 at p2-0-1 facing west lines 1 width 40
sign S19 at p4-1-1 facing north lines 5 width 40
sign S20 at p4-0-1 facing northwest lines 2 width 40
sign S21 at p0-2-3 facing southeast lines 4 width 7
sign S22 at p4-1-2 facing north lines 6 width 40
sign S23 at p4-1-1 facing southwest lines 5 width 7
sign S24 at p0-0-1 facing northeast lines 2 width 16
sign S25 at p1-1-2 facing west lines 1 width 16
sign S26 at p4-2-3 facing east lines 4 width 40
sign S27 at p4-2-1 facing north lines 1 width 40
sign S28 at p3-2-1 facing northeast lines 5 width 7
sign S29 at p1-2-3 facing southeast lines 6 width 16
sign S30 at p4-2-1 facing east lines 1 width 16
sign S31 at p1-2-2 facing west lines 2 width 7
sign S32 at p3-2-3 facing north lines 1 width 40
sign S33 at p3-1-3 facing west lines 5 width 7
sign S34 at p1-1-1 facing east lines 1 width 16
sign S35 at p0-1-2 facing southeast lines 2 width 40
sign S36 at p1-2-2 facing north lines 2 width 7
sign S37 at p0-0-1 facing west lines 4 width 16
sign S38 at p0-0-2 facing south lines 4 width 40
sign S39 at p4-2-2 facing southwest lines 4 width 40
sign S40 at p0-2-2 facing north lines 4 width 16
sign S41 at p2-0-1 facing north lines 4 width 40
sign S42 at p1-0-1 facing northeast lines 6 width 7
sign S43 at p3-2-3 facing east lines 3 width 7
sign S44 at p0-2-2 facing northwest lines 3 width 40
sign S45 at p4-2-3 facing southeast lines 4 width 16
sign S46 at p1-2-3 facing southeast lines 4 width 16
sign S47 at p3-0-1 facing north lines 6 width 16
sign S48 at p0-1-1 facing southeast lines 5 width 7
sign S49 at p3-0-2 facing north lines 6 width 40
sign S50 at p1-2-1 facing southwest lines 4 width 40
sign S51 at p2-1-1 facing northeast lines 4 width 16
sign S52 at p0-1-1 facing southwest lines 2 width 7
sign S53 at p3-1-1 facing north lines 6 width 16
sign S54 at p3-0-1 facing northwest lines 3 width 40
sign S55 at p1-0-2 facing northwest lines 2 width 40
sign S56 at p3-1-3 facing north lines 6 width 7
sign S57 at p0-2-3 facing west lines 1 width 40
sign S58 at p0-2-3 facing east lines 2 width 40
sign S59 at p3-0-2 facing east lines 5 width 7
sign S60 at p0-0-3 facing northwest lines 6 width 40
sign S61 at p0-1-1 facing southwest lines 5 width 40
sign S62 at p4-0-3 facing west lines 1 width 40
sign S63 at p3-1-2 facing south lines 5 width 7
sign S64 at p0-2-3 facing northeast lines 1 width 40
sign S65 at p3-0-1 facing northwest lines 6 width 40
sign S66 at p0-1-2 facing west lines 4 width 16
sign S67 at p4-2-2 facing northeast lines 1 width 16
sign S68 at p1-2-2 facing northeast lines 4 width 7
sign S69 at p0-0-2 facing west lines 1 width 16
sign S70 at p3-1-1 facing northeast lines 4 width 40
sign S71 at p1-1-1 facing north lines 4 width 16
sign S72 at p0-2-1 facing northeast lines 1 width 40
sign S73 at p0-1-3 facing west lines 5 width 7
sign S74 at p3-2-1 facing southwest lines 5 width 7
sign S75 at p3-2-2 facing southeast lines 2 width 40
sign S76 at p4-1-3 facing east lines 6 width 40
sign S77 at p1-1-3 facing south lines 3 width 7
sign S78 at p1-0-1 facing northeast lines 3 width 16
sign S79 at p2-2-1 facing west lines 1 width 40
sign S80 at p2-2-1 facing southwest lines 2 width 7
sign S81 at p3-0-2 facing north lines 6 width 40
sign S82 at p1-1-2 facing southeast lines 6 width 16
sign S83 at p1-2-3 facing southeast lines 1 width 16
sign S84 at p3-2-3 facing southeast lines 1 width 40
sign S85 at p3-2-3 facing northwest lines 1 width 40
sign S86 at p3-2-2 facing southeast lines 1 width 40
sign S87 at p0-2-1 facing west lines 5 width 16
sign S88 at p4-0-3 facing west lines 3 width 16
sign S89 at p3-0-2 facing southeast lines 5 width 7
sign S90 at p0-0-2 facing east lines 2 width 40
sign S91 at p0-0-3 facing south lines 4 width 40
sign S92 at p2-1-1 facing south lines 6 width 40
sign S93 at p1-0-2 facing southwest lines 3 width 7
sign S94 at p3-2-1 facing northwest lines 3 width 7
sign S95 at p4-1-3 facing southeast lines 2 width 16
sign S96 at p4-0-3 facing west lines 4 width 40
sign S97 at p1-0-3 facing south lines 4 width 7
sign S98 at p1-2-1 facing south lines 4 width 16
sign S99 at p1-2-3 facing northwest lines 2 width 40
sign S100 at p2-2-1 facing west lines 6 width 7
sign S101 at p3-0-1 facing east lines 2 width 40
sign S102 at p2-1-1 facing east lines 2 width 40
sign S103 at p1-1-1 facing east lines 3 width 7
sign S104 at p3-1-3 facing north lines 4 width 40
sign S105 at p4-2-3 facing northeast lines 6 width 40
sign S106 at p0-0-3 facing north lines 4 width 16
sign S107 at p4-2-3 facing north lines 1 width 7
sign S108 at p4-0-3 facing south lines 3 width 16
sign S109 at p4-1-3 facing northeast lines 6 width 40
sign S110 at p1-0-3 facing northeast lines 1 width 7
sign S111 at p3-2-2 facing west lines 3 width 16
sign S112 at p4-0-1 facing northwest lines 3 width 16
sign S113 at p0-0-1 facing west lines 1 width 40
sign S114 at p4-0-3 facing northeast lines 4 width 40
sign S115 at p4-2-1 facing northeast lines 6 width 16
sign S116 at p3-1-3 facing southeast lines 5 width 16
sign S117 at p3-1-1 facing southeast lines 3 width 40
sign S118 at p4-0-2 facing northeast lines 2 width 40
sign S119 at p4-0-2 facing northeast lines 2 width 40
sign S120 at p0-2-2 facing southeast lines 1 width 40
sign S121 at p4-1-1 facing southeast lines 6 width 40
sign S122 at p4-0-2 facing west lines 6 width 16
sign S123 at p1-2-2 facing northeast lines 5 width 7
sign S124 at p0-1-2 facing east lines 2 width 40
sign S125 at p1-0-1 facing southwest lines 6 width 16
sign S126 at p3-1-2 facing west lines 4 width 16
sign S127 at p2-1-1 facing northeast lines 3 width 40
sign S128 at p4-2-1 facing southwest lines 6 width 40
sign S129 at p1-0-3 facing south lines 3 width 40
sign S130 at p4-2-2 facing southeast lines 2 width 40
sign S131 at p3-1-1 facing southwest lines 5 width 40
sign S132 at p3-2-1 facing northwest lines 3 width 7
sign S133 at p0-1-2 facing southwest lines 3 width 16
sign S134 at p2-1-1 facing north lines 6 width 16
sign S135 at p2-1-1 facing southwest lines 1 width 16
sign S136 at p1-0-3 facing northeast lines 1 width 16
sign S137 at p0-2-2 facing southeast lines 5 width 16
sign S138 at p2-2-1 facing east lines 4 width 7
sign S139 at p3-2-3 facing south lines 4 width 16
sign S140 at p4-2-1 facing east lines 4 width 16
sign S141 at p4-0-2 facing northeast lines 2 width 16
sign S142 at p3-1-3 facing east lines 5 width 40
sign S143 at p0-2-2 facing southwest lines 1 width 7
sign S144 at p0-1-3 facing south lines 3 width 16
sign S145 at p0-0-2 facing north lines 3 width 7
sign S146 at p4-1-2 facing southwest lines 6 width 7
sign S147 at p2-2-1 facing east lines 5 width 40
sign S148 at p1-0-2 facing southwest lines 3 width 40
sign S149 at p3-0-1 facing south lines 1 width 7
sign S150 at p1-1-3 facing southwest lines 6 width 7
sign S151 at p2-1-1 facing south lines 2 width 40
sign S152 at p4-0-3 facing northeast lines 4 width 40
sign S153 at p0-0-3 facing west lines 2 width 16
sign S154 at p0-1-1 facing south lines 1 width 40
sign S155 at p3-1-1 facing north lines 3 width 40
sign S156 at p1-2-2 facing east lines 5 width 16
sign S157 at p2-0-1 facing north lines 5 width 7
sign S158 at p2-1-1 facing southeast lines 6 width 16
sign S159 at p1-1-3 facing northeast lines 1 width 40
sign S160 at p3-1-2 facing northeast lines 3 width 7
sign S161 at p4-0-1 facing southwest lines 2 width 7
sign S162 at p3-0-2 facing east lines 5 width 7
sign S163 at p1-0-3 facing southwest lines 2 width 40
sign S164 at p4-0-3 facing south lines 4 width 7
sign S165 at p0-2-2 facing south lines 4 width 16
sign S166 at p3-0-3 facing east lines 6 width 40
sign S167 at p0-0-2 facing northwest lines 5 width 40
sign S168 at p0-2-3 facing west lines 6 width 16
sign S169 at p3-1-1 facing southwest lines 5 width 16
sign S170 at p3-0-2 facing northwest lines 6 width 40
sign S171 at p3-0-2 facing north lines 4 width 40
sign S172 at p0-1-1 facing northeast lines 6 width 40
sign S173 at p3-0-2 facing east lines 5 width 40
sign S174 at p1-0-2 facing west lines 1 width 7
sign S175 at p3-2-1 facing southeast lines 2 width 16
sign S176 at p1-0-1 facing northeast lines 2 width 40
sign S177 at p4-1-2 facing north lines 4 width 7
sign S178 at p0-0-3 facing southwest lines 4 width 40
sign S179 at p4-1-1 facing south lines 5 width 7
sign S180 at p1-2-3 facing northwest lines 1 width 16
sign S181 at p4-0-2 facing southeast lines 6 width 16
sign S182 at p2-0-1 facing southwest lines 6 width 40
sign S183 at p4-1-2 facing west lines 4 width 40
sign S184 at p1-2-1 facing northeast lines 2 width 40
sign S185 at p1-0-2 facing north lines 2 width 7
sign S186 at p3-2-1 facing northeast lines 6 width 40
sign S187 at p2-2-1 facing northeast lines 3 width 40
sign S188 at p2-0-1 facing north lines 2 width 16
sign S189 at p2-1-1 facing northwest lines 3 width 40
sign S190 at p3-0-2 facing east lines 2 width 7
sign S191 at p3-2-3 facing north lines 6 width 16
sign S192 at p0-0-2 facing west lines 6 width 40
sign S193 at p2-0-1 facing northeast lines 1 width 16
sign S194 at p4-1-3 facing north lines 3 width 7
sign S195 at p4-0-1 facing southwest lines 3 width 16
sign S196 at p1-1-3 facing east lines 4 width 40
sign S197 at p0-0-3 facing west lines 5 width 7
sign S198 at p3-0-1 facing northwest lines 4 width 16
sign S199 at p4-0-1 facing north lines 1 width 40
sign S200 at p3-2-1 facing northeast lines 5 width 16
sign S201 at p3-0-1 facing southeast lines 4 width 7
sign S202 at p0-2-2 facing southeast lines 4 width 40
sign S203 at p4-0-3 facing northwest lines 2 width 40
sign S204 at p1-0-1 facing northwest lines 1 width 7
sign S205 at p3-1-3 facing northwest lines 2 width 40
sign S206 at p4-2-2 facing northeast lines 4 width 40
sign S207 at p3-1-3 facing north lines 5 width 16
sign S208 at p0-2-3 facing west lines 1 width 40
sign S209 at p1-1-3 facing south lines 1 width 40
sign S210 at p4-0-2 facing southwest lines 1 width 40
sign S211 at p2-2-1 facing northwest lines 5 width 7
sign S212 at p3-1-3 facing south lines 3 width 7
sign S213 at p1-1-3 facing northeast lines 5 width 7
sign S214 at p4-2-1 facing west lines 4 width 7
sign S215 at p1-2-2 facing northeast lines 1 width 7
sign S216 at p1-2-1 facing southeast lines 3 width 40
sign S217 at p1-2-3 facing southeast lines 3 width 7
sign S218 at p2-0-1 facing west lines 3 width 40
sign S219 at p4-2-3 facing southeast lines 2 width 40
sign S220 at p1-0-2 facing southeast lines 1 width 7
sign S221 at p0-2-3 facing northwest lines 1 width 7
sign S222 at p0-1-3 facing east lines 5 width 40
sign S223 at p0-0-3 facing southeast lines 5 width 7
sign S224 at p3-0-2 facing northeast lines 6 width 16
sign S225 at p1-0-1 facing southwest lines 6 width 40
sign S226 at p4-2-2 facing north lines 5 width 40
sign S227 at p0-2-2 facing northeast lines 6 width 40
sign S228 at p0-1-1 facing east lines 3 width 7
sign S229 at p3-1-3 facing northwest lines 5 width 40
sign S230 at p1-0-3 facing west lines 4 width 40
sign S231 at p3-2-2 facing south lines 6 width 40
sign S232 at p4-0-2 facing south lines 6 width 7
sign S233 at p3-2-1 facing northeast lines 3 width 40
sign S234 at p0-0-1 facing northeast lines 6 width 40
sign S235 at p4-0-3 facing northeast lines 1 width 7
sign S236 at p4-0-1 facing southwest lines 1 width 7
sign S237 at p1-1-3 facing southwest lines 6 width 40
sign S238 at p3-0-1 facing north lines 6 width 40
sign S239 at p3-2-3 facing northwest lines 6 width 16
sign S240 at p0-1-2 facing southwest lines 4 width 16
sign S241 at p3-0-1 facing northeast lines 4 width 40
sign S242 at p4-2-2 facing east lines 4 width 7
sign S243 at p2-1-1 facing north lines 6 width 40
sign S244 at p3-2-3 facing north lines 2 width 40
sign S245 at p0-0-3 facing northwest lines 4 width 40
sign S246 at p1-0-3 facing northeast lines 2 width 16
sign S247 at p2-2-1 facing northwest lines 5 width 40
sign S248 at p3-1-1 facing east lines 5 width 40
sign S249 at p4-0-2 facing south lines 2 width 40
sign S250 at p4-2-1 facing southeast lines 6 width 40
sign S251 at p3-2-2 facing north lines 4 width 16
sign S252 at p4-0-3 facing east lines 1 width 40
sign S253 at p1-1-1 facing northwest lines 4 width 40
sign S254 at p4-2-2 facing northeast lines 5 width 40
sign S255 at p0-1-1 facing northwest lines 1 width 40
sign S256 at p4-2-3 facing southeast lines 2 width 7
sign S257 at p4-1-3 facing west lines 1 width 40
sign S258 at p1-0-3 facing northeast lines 3 width 40
sign S259 at p0-2-3 facing northeast lines 2 width 7
sign S260 at p1-1-3 facing south lines 4 width 7
sign S261 at p0-1-1 facing northwest lines 2 width 40
sign S262 at p0-0-3 facing southeast lines 1 width 40
sign S263 at p2-1-1 facing north lines 5 width 40
sign S264 at p4-0-3 facing northeast lines 2 width 7
sign S265 at p0-0-2 facing northeast lines 5 width 40
sign S266 at p0-0-3 facing southwest lines 1 width 16
sign S267 at p3-2-2 facing north lines 5 width 16
sign S268 at p4-2-3 facing north lines 2 width 7
sign S269 at p3-1-2 facing east lines 3 width 40
sign S270 at p1-2-2 facing northwest lines 1 width 40
sign S271 at p0-1-3 facing northeast lines 3 width 40
sign S272 at p3-2-3 facing northeast lines 6 width 40
sign S273 at p1-2-2 facing northeast lines 6 width 16
sign S274 at p4-1-2 facing southeast lines 2 width 16
sign S275 at p3-0-2 facing north lines 2 width 40
sign S276 at p1-1-2 facing north lines 5 width 40
sign S277 at p4-2-3 facing north lines 2 width 7
sign S278 at p1-1-3 facing southwest lines 4 width 7
sign S279 at p0-2-2 facing north lines 2 width 40
sign S280 at p1-1-3 facing northwest lines 3 width 7
sign S281 at p0-2-1 facing west lines 6 width 16
sign S282 at p4-2-1 facing north lines 1 width 40
sign S283 at p3-0-3 facing north lines 3 width 40
sign S284 at p2-2-1 facing northeast lines 2 width 40
sign S285 at p1-1-1 facing east lines 4 width 7
sign S286 at p4-2-1 facing southwest lines 1 width 16
sign S287 at p1-2-2 facing south lines 6 width 40
sign S288 at p3-2-1 facing northwest lines 1 width 40
sign S289 at p0-2-1 facing south lines 4 width 7
sign S290 at p3-0-2 facing northwest lines 1 width 40
sign S291 at p4-1-2 facing south lines 2 width 40
sign S292 at p4-2-3 facing northwest lines 5 width 7
sign S293 at p2-2-1 facing east lines 1 width 40
sign S294 at p2-2-1 facing east lines 3 width 7
sign S295 at p2-2-1 facing south lines 3 width 16
sign S296 at p0-0-3 facing east lines 5 width 16
sign S297 at p1-1-3 facing south lines 3 width 40
sign S298 at p4-1-2 facing south lines 1 width 7
sign S299 at p4-0-3 facing southeast lines 1 width 7
sign S300 at p0-1-3 facing southwest lines 1 width 40
sign S301 at p0-2-2 facing north lines 3 width 40
sign S302 at p0-0-1 facing west lines 4 width 16
sign S303 at p0-1-3 facing west lines 3 width 16
sign S304 at p3-2-1 facing southeast lines 2 width 7
sign S305 at p0-1-2 facing north lines 5 width 7
sign S306 at p3-2-3 facing southwest lines 6 width 40
sign S307 at p1-1-3 facing northeast lines 5 width 40
sign S308 at p4-1-1 facing northeast lines 4 width 40
sign S309 at p4-2-3 facing west lines 5 width 40
sign S310 at p4-0-2 facing southeast lines 2 width 16
sign S311 at p1-0-1 facing south lines 2 width 16
