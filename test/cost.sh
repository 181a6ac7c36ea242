#!/bin/sh
# Holds the built program to tight limits of time and memory, on inputs whose shape could make it
# do needless work: many parts that decide later menus, a long menu, and a long reason for refusal.
# This is skipped without GNU time, so a case that's only about a right answer belongs in large.sh.
set -eu
. "$(dirname "$0")/helpers.sh"

limit_memory 195000  # This is 200 MB.

# Prints a scheme with this many parts and kinds, and these drawers. Each kind has its own menu of
# finishes, and one has the legs -E and -E2.
scheme_of_parts() {
  awk -v parts="$1" -v kinds="$2" -v drawers="$3" 'BEGIN {
    for (p = 0; p < parts; p++) {
      print "segment part" p
      for (k = 0; k < kinds; k++) printf "%c kind%d\n", 65 + k, k
    }
    print "segment legs when part0=kind0\n-E electric\n-E2 electric2\nsegment legs\n-F fixed"
    print "segment drawers when " drawers
    for (p = 0; p < parts; p++) for (k = 0; k < kinds; k++)
      print "segment finish" p " when part" p "=kind" k "\n/WH white\n/BK black"
  }'
}

scheme_of_parts 9 5 'part0=kind1\n2 two\n3 three' > catalog
run 0 5 check catalog
scheme_of_parts 7 10 'part0=kind1\n2 two\n3 three' > catalog
run 0 5 check catalog
scheme_of_parts 7 10 'part6=kind9\n2 two\n"" none' > catalog
run 1 5 check catalog
grep -q '^AAAAAAJ-E2/WH/WH/WH/WH/WH/WH/WH can be read two ways' out

# 5,000 fabrics, a revision that puts a dash before each, and 200,000 different codes of each scheme.
awk 'BEGIN {
  print "segment family\nDK desk\nsegment fabric"
  for (f = 0; f < 5000; f++) printf "%04d f%d Fabric number %d\n", f, f, f
  print "segment width"
  for (w = 40; w < 80; w++) print "W" w, w "in"
}' > old
sed 's/^[0-9]/-&/' old > new
awk 'BEGIN { print "part"; for (r = 0; r < 200000; r++) printf "DK%04dW%d\n", r % 5000, 40 + r / 5000 }' > orders
run 0 30 carry old new --mixed --summary < orders
test "$(cat out)" = "rows 200000, same 200000, changed 0, refused 0, blank 0, current 0"
sed -e 1d -e 's/^DK/DK-/' orders > codes
run 0 30 convert old new --mixed < codes
test "$(grep -c 'is current$' out)" = 200000

# The same, where the fabric follows a segment that lists "" above P.
sed 's/^segment fabric/segment grade\n"" standard\nP premium\n&/' old > graded
sed 's/^DK/DKP/' orders > premium
run 0 30 carry graded graded --summary < premium
test "$(cat out)" = "rows 200000, same 200000, changed 0, refused 0, blank 0"
sed 1d premium > codes
run 0 30 decode graded < codes
test "$(grep -c 'grade=premium$' out)" = 200000

# Writes 10,000 codes that have this before the fabric, and this after it.
some_codes() {
  awk -v stem="$1" -v width="$2" 'BEGIN {
    for (r = 0; r < 10000; r++) printf "%s%04d%s\n", stem, r % 5000, width
  }' > codes
}

# However the reading of a code strays into a long menu, that costs little unless the answer lists
# it. The codes are good ones, a discontinued one (W41), and one that neither scheme has (W99).
for scheme_and_stem in old:DK graded:DKP graded:DK; do
  before=${scheme_and_stem%:*}
  stem=${scheme_and_stem#*:}
  sed -e 's/^[0-9]/-&/' -e '/^W41 /d' "$before" > after
  some_codes "$stem" W40
  run 0 6 convert "$before" after --mixed < codes
  some_codes "$stem" W41
  run 1 6 convert "$before" after --mixed < codes
  some_codes "$stem" W99
  run 1 6 convert "$before" after < codes
  some_codes "$stem-" W40
  run 0 6 convert "$before" after --mixed < codes
  some_codes "$stem-" W99
  run 1 6 decode after < codes
done

# 200,000 rows of one refused code, whose reason lists all the fabrics.
awk 'BEGIN { print "part"; for (r = 0; r < 200000; r++) print "DK-0001W40" }' > same
run 1 30 carry old new --summary < same
test "$(wc -l < out)" -eq 2
grep -q '^200000 in the old scheme, after DK, expected fabric (0000, .*, 4999), but found -0001W40$' out

# A summary's memory doesn't grow with the rows that share a reason, even if their codes all differ,
# or are one code that's typed in many ways.
{ cat old; sed -n '/^segment fabric/,/^4999/p' old | sed 's/^segment fabric/segment trim/'; } > trimmed
head -n 20001 orders > distinct
run 1 30 carry old trimmed --summary < distinct
test "$(wc -l < out)" -eq 2
grep -q '^20000 trim has no default: choose from f0, .*, f4999$' out
awk 'BEGIN {
  print "part"
  for (a = 1; a <= 100; a++) for (b = 1; b <= 100; b++) printf "%" a "sDKX%" b "s\n", "", ""
}' > spaced
run 1 30 carry old new --mixed --summary < spaced
test "$(wc -l < out)" -eq 3
test "$(grep -c '^10000 in the .* scheme, after DK, expected fabric' out)" = 2
