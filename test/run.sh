#!/bin/sh
# Tests the output and exit codes of the built program, $PROGRAM. It runs in an empty folder.
set -eu

# Runs the program, and checks its exit code and that it prints a line with this text in it.
expect() {
  expected_code=$1
  expected_text=$2
  shift 2
  code=0
  "$PROGRAM" "$@" > out 2>&1 || code=$?
  if [ "$code" != "$expected_code" ] || ! grep -qF -- "$expected_text" out; then
    echo "$*: expected $expected_code and '$expected_text', but got $code: $(cat out)"
    exit 1
  fi
}

cat > old <<'END'
segment top
  L laminate
  G glass
segment finish when top=laminate
  WN walnut
  CH cherry
segment legs
  -F fixed
  -E electric
  default fixed
forbid top=glass legs=electric
END

expect 0 usage --help
expect 2 'no such file or folder' check missing
expect 0 'ok: no code can be read two ways' check old
expect 0 'finish=walnut' decode old LWN-E
expect 1 "top=glass with legs=electric can't be built" decode old G-E
expect 0 'LCH-F' build old top=laminate finish=cherry
expect 1 "finish=cherry isn't offered with top=glass" build old top=glass finish=cherry

sed -e 's/WN walnut/WA walnut/' -e 's/CH cherry/CH charcoal/' old > new
expect 0 'LWN-E -> LWA-E' convert old new LWN-E
expect 1 'finish=cherry is discontinued' convert old new LCH-E
expect 0 'replaced finish=cherry' convert old new LCH-E --replace finish=cherry:finish=walnut

# Cells that aren't UTF-8 keep their bytes, even in the headings and the codes.
printf 'caf\351,part\r\n"\377,\000",LWN-E\r\n\303,L\351\r\n' > sheet
printf 'caf\351,part,new_part,status,notes\n"\377,\000",LWN-E,LWA-E,same,\n\303,L\351,,refused,' > wanted
printf '"in the old scheme, after L, expected finish (WN, CH), but found \357\277\275"\n' >> wanted
expect 1 refused carry old new < sheet
cmp out wanted
printf 'r\351f\nLWN-E\n' > sheet
expect 0 LWA-E,same carry old new --column "$(printf 'r\351f')" < sheet
