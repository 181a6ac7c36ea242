#!/bin/sh
# Tries each command of the built program on small inputs, with real files and real bytes. A case
# that a simulated machine can show belongs in src/commands/.
set -eu
. "$(dirname "$0")/helpers.sh"

cat > old <<'END'
segment top
  L laminate
  G glass
segment finish when top=laminate
  WN walnut
  CH cherry
segment legs
  -F fixed
  -E electric
  default fixed
forbid top=glass legs=electric
END

run 0 60 --help
has_text out usage
run 2 60 check missing
has_text err 'no such file or folder'
run 0 60 check old
has_text out 'ok: no code can be read two ways'
run 0 60 decode old LWN-E
has_text out 'finish=walnut'
run 1 60 decode old G-E
has_text out "top=glass with legs=electric can't be built"
run 0 60 build old top=laminate finish=cherry
has_text out 'LCH-F'
run 1 60 build old top=glass finish=cherry
has_text err "finish=cherry isn't offered with top=glass"

sed -e 's/WN walnut/WA walnut/' -e 's/CH cherry/CH charcoal/' old > new
run 0 60 convert old new LWN-E
has_text out 'LWN-E -> LWA-E'
run 1 60 convert old new LCH-E
has_text out 'finish=cherry is discontinued'
run 0 60 convert old new LCH-E --replace finish=cherry:finish=walnut
has_text out 'replaced finish=cherry'

# Cells that aren't UTF-8 keep their bytes, even in the headings and the codes.
printf 'caf\351,part\r\n"\377,\000",LWN-E\r\n\303,L\351\r\n' > sheet
printf 'caf\351,part,new_part,status,notes\n"\377,\000",LWN-E,LWA-E,same,\n\303,L\351,,refused,' > wanted
printf '"in the old scheme, after L, expected finish (WN, CH), but found \357\277\275"\n' >> wanted
run 1 60 carry old new < sheet
cmp out wanted
test ! -s err
printf 'r\351f\nLWN-E\n' > sheet
run 0 60 carry old new --column "$(printf 'r\351f')" < sheet
has_text out LWA-E,same
