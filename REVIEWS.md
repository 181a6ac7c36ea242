# Reviews

## 2027-01-07, of ff323fb

No wrong answer was found. There are two bugs of speed and memory, both with a long menu.

### What was tried
- 5,000 random pairs of related schemes, with random plans, against a separate model that lists every
  desk. `check`, `convert`, `carry` and `--summary` agreed with it, with and without `--mixed`. That
  covered codes, statuses, reports and exit codes, but not the wording of most refusals.
- Sheets with bare CRs, stray quotes, odd spaces and a 50 MB cell, a sheet cut short, the same sheet
  twice, and `carry` piped into itself. Codes with a byte order mark, a NUL or bytes that aren't UTF-8.
- Mistyped plans, schemes and options, a full disk, and closed input.
- 200,000 rows of 20 columns, 50,000 segments, and menus of 500 to 5,000 choices.

### Bugs

**1. With a long menu, `--mixed` takes minutes where the same job takes seconds without it.** Here's a
catalog with 5,000 fabrics, whose revision puts a dash before the fabric, and 200,000 good old codes:

    awk 'BEGIN { print "segment family\nDK desk\nsegment fabric"
      for (i = 0; i < 5000; i++) printf "%04d f%d Fabric number %d\n", i, i, i
      print "segment width"; for (w = 40; w < 80; w++) print "W" w, w "in" }' > old
    sed 's/^[0-9]/-&/' old > new
    awk 'BEGIN { print "part"
      for (r = 0; r < 200000; r++) printf "DK%04dW%d\n", r % 5000, 40 + r / 5000 }' > orders
    partno carry old new --summary < orders           # 14 s
    partno carry old new --summary --mixed < orders   # 382 s

It should take seconds. The ticket for `carry` says "200,000 rows should take seconds", and README.md
says that with `--mixed` "an old code takes about as long, and a current one less". Both take some 25
times as long, though every answer is right. The first 10,000 rows show it sooner: 0.5 s without
`--mixed`, and 13 s with it, whether the codes are old or new, in `carry` or `convert`. A like catalog
with 2,000 fabrics and 200,000 random orders took 3 s without it, and 69 s with it.

Good codes can be as slow without `--mixed`, if an optional segment comes before the long menu:

    sed 's/^segment fabric/segment grade\n"" standard\nP premium\n&/' old > graded
    sed 's/^DK/DKP/' orders > premium
    partno carry graded graded --summary < premium    # 338 s

With `P premium` listed above `"" standard`, the same job takes 20 s.

**2. A two-line summary of a 2 MB sheet takes 5.8 GB.** With the same schemes, this is a book of one
new code, where `--mixed` was forgotten:

    awk 'BEGIN { print "part"; for (r = 0; r < 200000; r++) print "DK-0001W40" }' > same
    partno carry old new --summary < same

There's one code and one reason, and the output is 30 KB, so it should take about the 70 MB that the
sheets above do. The answer was right, in 2 s, but the peak was 5.8 GB, which a laptop may not have.

### For the owner to decide
Each of these follows NOTES.md or a ticket, but could hurt someone.

- **An old order can pass as `current`, and get another finish with no warning, if the old scheme
  forbids its code or reads it two ways.** In examples/ambiguous.scheme, `LWN` is walnut laminate or
  natural linoleum. Revise it by giving linoleum the code `M`, and `convert --mixed` says
  `LWN is current`, with exit 0, so a linoleum order becomes laminate. Likewise, if the old scheme gained
  `forbid finish=cherry` after orders were taken, and `CH` is now charcoal, `LCH` is current. Without
  `--mixed` both are refused. Should they be "old or new" too?
- **A plan does touch a good new code, if it's also an old code for a slightly different desk.** Add an
  optional tray to a scheme, with the default `"" none`. Every code without a tray is then reported as
  changed, and none is `current`. With `choose tray=tray`, they're all refused as "old or new". The
  ticket says that new codes pass through.
- **A plan is silently skipped for an old order whose code and desk are the same in both schemes.** With
  `--mixed --replace finish=cherry:finish=walnut`, such a cherry desk is `current`, and stays cherry.
- **A stray opening quote can hide rows.** If one row's last cell is `"rush`, and a later row ends in
  `60"`, all between them is one cell. That's good CSV, but three orders, one of them discontinued,
  gave `rows 1, same 1` and exit 0.
