#!/bin/sh
# Checks that each command's answers are right on far more than a real catalog would have. The time
# limits only catch a command that would hardly finish. A case that's about how much time or memory
# a command takes belongs in cost.sh.
set -eu
. "$(dirname "$0")/helpers.sh"

# 100 families, each with its own 50 choices in each of 20 segments. Codes such as -1 and -10 overlap.
awk 'BEGIN {
  print "segment family"
  for (f = 0; f < 100; f++) printf "F%03d f%d\n", f, f
  for (s = 0; s < 20; s++) for (f = 0; f < 100; f++) {
    print "segment s" s " when family=f" f
    for (c = 0; c < 50; c++) print "-" c " c" c
    print "default c1"
  }
}' > wide
run 0 60 check wide
run 0 60 build wide family=f99 s19=c10
code=$(cat out)
test "$code" = F099-1-1-1-1-1-1-1-1-1-1-1-1-1-1-1-1-1-1-1-10

yes "$code" | head -n 10000 > codes
run 0 60 decode wide < codes
test "$(grep -c 's19=c10$' out)" = 10000

sed 's/^-/./' wide > revised
run 0 60 convert wide revised < codes
test "$(grep -cxF "$code -> $(echo "$code" | tr - .)" out)" = 10000

# 200,000 orders for 2,500 different desks, of which the plan changes one in 50.
awk -v stem="${code%-1-10}" 'BEGIN {
  print "order,part"
  for (r = 0; r < 200000; r++) printf "\"No. %d, rush\",%s-%d-%d\n", r, stem, r / 50 % 50, r % 50
}' > orders
echo "replace s19=c7 with s19=c8 when family=f99" > plan
run 0 60 carry wide revised --plan plan < orders
test "$(grep -c '\.8,changed,' out)" = 4000
test "$(grep -c ',same,$' out)" = 196000
sed -e 's/,new_part,.*//' -e 's/,F099\..*//' out | cmp - orders

# The same, with every other order already in the new scheme. The plan doesn't touch those.
awk 'NR % 2 { gsub(/-/, ".") } { print }' orders > mixed
run 0 60 carry wide revised --plan plan --mixed --summary < mixed
test "$(cat out)" = "rows 200000, same 100000, changed 0, refused 0, blank 0, current 100000"

# 200,000 orders, each refused for a reason of its own.
printf 'segment top\nL laminate\n' > small
awk 'BEGIN { print "part"; for (r = 0; r < 200000; r++) print "X" r }' > strays
run 1 60 carry small small --summary < strays
test "$(head -n 1 out)" = "rows 200000, same 0, changed 0, refused 200000, blank 0"
sed -e '1s/.*/part/' -e 's/^1 .* but found //' out | cmp - strays

# 40 accessories, and then a color for each one that was chosen: 2^40 different things can follow.
awk 'BEGIN {
  for (s = 0; s < 40; s++) printf "segment a%d\n\"\" no\n-A%02d yes\n", s, s
  for (s = 0; s < 40; s++) printf "segment c%d when a%d=yes\n-R%02d red\n-B%02d blue\n", s, s, s, s
}' > accessories
run 0 60 check accessories

# The same, with a code that's used twice in the last menu.
{ cat accessories; echo "-B39 black"; } > mistyped
run 1 30 check mistyped
test "$(wc -l < out)" -eq 1
has_text out c39=black

# 100,000 choices that all still have the same placeholder for a code.
awk 'BEGIN { print "segment fabric"; for (c = 0; c < 100000; c++) print "TBD c" c }' > unfinished
run 1 30 check unfinished
test "$(wc -l < out)" -eq 1
has_text out 'TBD can be read two ways'
