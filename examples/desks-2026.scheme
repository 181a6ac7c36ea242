# The 2026 desk range. A part number is one code from each segment, in this order.

segment family
  DK  desk     Straight desk
  CN  corner   Corner desk
  RD  round    Round meeting table
  default desk

segment width when family=desk,corner
  42  42in     42 inches wide
  48  48in     48 inches wide
  60  60in     60 inches wide
  72  72in     72 inches wide
  default 60in

segment width when family=round
  36  36in     36 inches across
  48  48in     48 inches across

# A round table has no depth, so its part number leaves this segment out.
segment depth when family=desk,corner
  24  24in     24 inches deep
  30  30in     30 inches deep
  default 30in

segment top
  L   laminate Laminate
  V   veneer   Wood veneer
  G   glass    Tempered glass
  default laminate

segment finish when top=laminate
  WH  white    White
  WN  walnut   Walnut print
  CH  cherry   Cherry print
  default white

segment finish when top=veneer
  OK  oak      White oak
  WN  walnut   American walnut
  CH  cherry   Black cherry

segment finish when top=glass
  C   clear    Clear
  F   frosted  Frosted
  default clear

segment legs when family=round
  -P  pedestal   Pedestal base
  default pedestal

segment legs
  -F  fixed      Fixed height
  -C  crank      Hand crank
  -E  electric   Electric, one motor
  -E2 electric2  Electric, two motors
  default fixed

segment grommet when top=laminate,veneer
  ""  none     No cable hole
  G   center   Cable hole in the center
  default none

forbid top=glass legs=crank,electric,electric2: a lifting frame can't be screwed to glass
forbid width=72in legs=electric: one motor can't lift a 72 inch top
forbid family=corner width=42in,48in depth=30in: the return leaves no knee room
