# The 2027 desk range. The 42 inch width, the crank and cherry laminate are gone, frosted glass is
# now etched, and two motors come with a handset. CH now means charcoal on laminate.

segment family
  DK  desk     Straight desk
  CN  corner   Corner desk
  RD  round    Round meeting table
  default desk

segment width when family=desk,corner
  -48  48in    48 inches wide
  -60  60in    60 inches wide
  -72  72in    72 inches wide
  default 60in

segment width when family=round
  -36  36in    36 inches across
  -48  48in    48 inches across

segment depth when family=desk,corner
  X24  24in    24 inches deep
  X30  30in    30 inches deep
  default 30in

segment top
  -L  laminate Laminate
  -V  veneer   Wood veneer
  -G  glass    Tempered glass
  default laminate

segment finish when top=laminate
  WH  white    White
  WA  walnut   Walnut print
  CH  charcoal Charcoal
  default white

segment finish when top=veneer
  OK  oak      White oak
  WA  walnut   American walnut
  CH  cherry   Black cherry

segment finish when top=glass
  CL  clear    Clear
  FR  frosted  Acid etched
  default clear

segment legs when family=round
  -P  pedestal   Pedestal base
  default pedestal

segment legs
  -F  fixed      Fixed height
  -E1 electric   Electric, one motor
  -E2 electric2  Electric, two motors
  default fixed

segment handset when legs=electric2
  B   basic    Up and down buttons
  M   memory   Four stored heights
  default basic

segment grommet when top=laminate,veneer
  ""  none     No cable hole
  -G  center   Cable hole in the center
  default none

forbid top=glass legs=electric,electric2: a lifting frame can't be screwed to glass
forbid width=72in legs=electric: one motor can't lift a 72 inch top
forbid family=corner legs=electric: a corner frame needs two motors
