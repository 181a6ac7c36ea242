# Reviews

## 2027-01-07, of 0531b1c

A second review of the same code. No wrong part number was found. There's one wrong reason for a
refusal, and one bug of memory in `check`. The two bugs of the review below are still open.

### What was tried
- The truth of refusals, on 3,000 random schemes and revisions, against a separate model that lists every
  desk: 36,000 builds, 138,000 decodes and 21,000 conversions. Every `build` and `decode` agreed with it.
  The choices that were blamed always did clash, and defaults were rightly marked. This found bug 1.
- `check` on catalogs with menus for each of 1,000 models or 5,000 fabrics, with long optional menus, and
  with many parts that each decide a later finish. This found bug 2.
- 200,000 different codes with a plan of 5,000 lines (14 s), 5,000 `forbid` rules (13 s), or a color menu
  for each of 5,000 fabrics (37 s).
- Schemes that are cut short, mistyped, linked, or in Latin-1 or UTF-16. A plan from a pipe, replacements
  that change which menus apply, converting backwards, and feeding `convert` one line at a time.

### Bugs

**1. A choice that's still sold is called discontinued, if a new default rules it out through another
segment.** Here a tray now needs a beam, which comes with the heavy frame:

    printf '%s\n' 'segment family' 'DK desk' 'segment tray' 'K keyboard' > old
    printf '%s\n' 'segment family' 'DK desk' 'segment frame' 'L light' 'H heavy' 'default light' \
      'segment beam when frame=heavy' 'B steel' 'default steel' \
      'segment tray when beam=steel' 'K keyboard' > new
    partno convert old new DKK

It prints `tray=keyboard is discontinued with no beam: there's no tray to choose`, and so does `carry`.
It should say that the tray "isn't offered", since only the default, frame=light, rules it out. NOTES.md
says: "If a replacement, a `choose` or a new default helps to rule it out, it "isn't offered" with them."
A plan of `choose frame=light` also gets "discontinued". With `choose frame=heavy` the order converts to
`DKHBK`, tray and all, so sales could drop a tray that can still be had.

The refusal doesn't name the frame either, though SPEC.md says that it "names the choices that clash".
Nor does `partno build new family=desk frame=light tray=keyboard`, where both were asked for. If the tray
is `when frame=heavy`, the answer is right: `isn't offered with frame=light (the default)`.

**2. `check` takes 5.6 GB for a scheme of 197 lines, and over 16 GB for one of 295.** Nine parts come in
five kinds each, and each part's finish depends on its kind. `-E` and `-E2` are the legs of one kind of
desk, and `2` is the drawers of another, so no code reads two ways:

    awk -v parts=9 -v kinds=5 'BEGIN {
      for (p = 0; p < parts; p++) { print "segment part" p
        for (k = 0; k < kinds; k++) printf "%c kind%d\n", 65 + k, k }
      print "segment legs when part0=kind0\n-E electric\n-E2 electric2\nsegment legs\n-F fixed"
      print "segment drawers when part0=kind1\n2 two\n3 three"
      for (p = 0; p < parts; p++) for (k = 0; k < kinds; k++)
        print "segment finish" p " when part" p "=kind" k "\n/WH white\n/BK black" }' > bench
    partno check bench

It rightly says `ok`, in 5 s, but peaks at 5.6 GB. With `parts=7` and `kinds=10`, I stopped it at 16 GB,
after 22 s, with no answer. A scheme this small should take a moment and a few MB, as both do if the
drawers' code is `4` in place of `2`. README.md warns of this shape, but only for "some 20 segments", and
says that the work "doubles" with each. Seven are enough, and each multiplied the memory by about its
number of kinds.

### For the owner to decide
None of these breaks a written rule, but each could hurt someone.

- **A narrower menu below a wider one is ignored, and `check` passes.** Put `segment legs when
  family=corner`, with no crank, below `segment legs when family=desk,corner`, with one. `build` then
  issues a corner desk with a crank, which the designer meant to rule out. Should `check` warn of it?
- **A scheme that's cut short loses its bans with no warning,** since they come last. Without its last
  three lines, examples/desks-2026.scheme passes `check`, and builds a glass top with a crank.
- **`SEGMENT legs`, in capitals, is read as a choice** whose code is `SEGMENT`. The legs then join the
  menu above, `check` passes, and `build` issues codes with no legs.
- **Carrying a book over a second revision turns its refused rows into `blank` ones.** Pipe `carry` into
  `carry --column new_part`, and the second counts no refusal and exits with 0, though orders have no code.
- **A no-break space after a code gets it refused, for a reason that can't be seen:** `expected grommet
  (G) or the end, but found`, and then what looks like nothing. Should it count as a space?

## 2027-01-07, of ff323fb

No wrong answer was found. There are two bugs of speed and memory, both with a long menu.

### What was tried
- 5,000 random pairs of related schemes, with random plans, against a separate model that lists every
  desk. `check`, `convert`, `carry` and `--summary` agreed with it, with and without `--mixed`. That
  covered codes, statuses, reports and exit codes, but not the wording of most refusals.
- Sheets with bare CRs, stray quotes, odd spaces and a 50 MB cell, a sheet cut short, the same sheet
  twice, and `carry` piped into itself. Codes with a byte order mark, a NUL or bytes that aren't UTF-8.
- Mistyped plans, schemes and options, a full disk, and closed input.
- 200,000 rows of 20 columns, 50,000 segments, and menus of 500 to 5,000 choices.

### Bugs

**1. With a long menu, `--mixed` takes minutes where the same job takes seconds without it.** Here's a
catalog with 5,000 fabrics, whose revision puts a dash before the fabric, and 200,000 good old codes:

    awk 'BEGIN { print "segment family\nDK desk\nsegment fabric"
      for (i = 0; i < 5000; i++) printf "%04d f%d Fabric number %d\n", i, i, i
      print "segment width"; for (w = 40; w < 80; w++) print "W" w, w "in" }' > old
    sed 's/^[0-9]/-&/' old > new
    awk 'BEGIN { print "part"
      for (r = 0; r < 200000; r++) printf "DK%04dW%d\n", r % 5000, 40 + r / 5000 }' > orders
    partno carry old new --summary < orders           # 14 s
    partno carry old new --summary --mixed < orders   # 382 s

It should take seconds. The ticket for `carry` says "200,000 rows should take seconds", and README.md
says that with `--mixed` "an old code takes about as long, and a current one less". Both take some 25
times as long, though every answer is right. The first 10,000 rows show it sooner: 0.5 s without
`--mixed`, and 13 s with it, whether the codes are old or new, in `carry` or `convert`. A like catalog
with 2,000 fabrics and 200,000 random orders took 3 s without it, and 69 s with it.

Good codes can be as slow without `--mixed`, if an optional segment comes before the long menu:

    sed 's/^segment fabric/segment grade\n"" standard\nP premium\n&/' old > graded
    sed 's/^DK/DKP/' orders > premium
    partno carry graded graded --summary < premium    # 338 s

With `P premium` listed above `"" standard`, the same job takes 20 s.

**2. A two-line summary of a 2 MB sheet takes 5.8 GB.** With the same schemes, this is a book of one
new code, where `--mixed` was forgotten:

    awk 'BEGIN { print "part"; for (r = 0; r < 200000; r++) print "DK-0001W40" }' > same
    partno carry old new --summary < same

There's one code and one reason, and the output is 30 KB, so it should take about the 70 MB that the
sheets above do. The answer was right, in 2 s, but the peak was 5.8 GB, which a laptop may not have.

### For the owner to decide
Each of these follows NOTES.md or a ticket, but could hurt someone.

- **An old order can pass as `current`, and get another finish with no warning, if the old scheme
  forbids its code or reads it two ways.** In examples/ambiguous.scheme, `LWN` is walnut laminate or
  natural linoleum. Revise it by giving linoleum the code `M`, and `convert --mixed` says
  `LWN is current`, with exit 0, so a linoleum order becomes laminate. Likewise, if the old scheme gained
  `forbid finish=cherry` after orders were taken, and `CH` is now charcoal, `LCH` is current. Without
  `--mixed` both are refused. Should they be "old or new" too?
- **A plan does touch a good new code, if it's also an old code for a slightly different desk.** Add an
  optional tray to a scheme, with the default `"" none`. Every code without a tray is then reported as
  changed, and none is `current`. With `choose tray=tray`, they're all refused as "old or new". The
  ticket says that new codes pass through.
- **A plan is silently skipped for an old order whose code and desk are the same in both schemes.** With
  `--mixed --replace finish=cherry:finish=walnut`, such a cherry desk is `current`, and stays cherry.
- **A stray opening quote can hide rows.** If one row's last cell is `"rush`, and a later row ends in
  `60"`, all between them is one cell. That's good CSV, but three orders, one of them discontinued,
  gave `rows 1, same 1` and exit 0.
