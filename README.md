# partno

`partno` is a command for a furniture maker whose part numbers, such as `DK6030LWN-E2`, pack a desk's
family, size, top, finish and legs into one code.

The design team writes a *scheme*, a text file that lists the code's segments, the choices in each, and
the combinations that can't be built. They use `partno` to check that no code can be read two ways.
The people who quote and take orders use it to explain a code, or to build one from named choices. When
the scheme is revised, they use it to convert old codes, or a whole order book, to the new one.

## Getting started

You need the Stet toolchain, with `stet` on your PATH. From the top of a fresh checkout, these lines
build the program, make it the `partno` command in this shell, and go to the example files.

    $ stet build -o tmp/partno
    $ export PATH="$PWD/tmp:$PATH"
    $ cd examples

Now you can build the code for a walnut desk with two motors, and convert it to the next year's scheme.

    $ partno build desks-2026.scheme finish=walnut legs=electric2
    DK6030LWN-E2
    $ partno convert desks-2026.scheme desks-2027.scheme DK6030LWN-E2
    DK6030LWN-E2 -> DK-60X30-LWA-E2B
      added handset=basic (Up and down buttons), the new scheme's default

Every `partno` example below runs in that same shell and folder.

## Commands

`decode SCHEME [CODE...]` explains codes.

    $ partno decode desks-2026.scheme DK6030LWN-E2
    DK6030LWN-E2
      DK   family=desk     Straight desk
      60   width=60in      60 inches wide
      30   depth=30in      30 inches deep
      L    top=laminate    Laminate
      WN   finish=walnut   Walnut print
      -E2  legs=electric2  Electric, two motors
      ""   grommet=none    No cable hole

`build SCHEME [SEGMENT=CHOICE...]` makes a code, with defaults for what you don't name.

    $ partno build desks-2026.scheme top=glass
    DK6030GC-F
    $ partno build desks-2026.scheme top=glass legs=crank
    partno: top=glass with legs=crank can't be built: a lifting frame can't be screwed to glass

`check SCHEME` looks for codes that can be read two ways, and shows one for each segment where that begins.

    $ partno check desks-2026.scheme
    ok: no code can be read two ways
    $ partno check ambiguous.scheme
    LWN can be read two ways: L|WN (top=laminate finish=walnut) or LW|N (top=linoleum finish=natural)

`convert OLD NEW [CODE...]` carries each choice over by its name, and reports whatever differs. A
discontinued choice gets no code unless you give `--replace OLD:NEW`. NEW may be several choices with
commas between them, or nothing, to drop the old one.

    $ partno convert desks-2026.scheme desks-2027.scheme DK6030VCH-F DK4230LCH-F
    DK6030VCH-F -> DK-60X30-VCH-F
    DK4230LCH-F is refused
      width=42in is discontinued
      finish=cherry is discontinued with top=laminate: choose from white, walnut, charcoal
    $ partno convert desks-2026.scheme desks-2027.scheme DK6030LCH-F --replace finish=cherry:finish=walnut
    DK6030LCH-F -> DK-60X30-LWA-F
      replaced finish=cherry with finish=walnut, as asked

`--plan FILE` takes such instructions from a file, where each can be limited to certain desks.

`carry OLD NEW` converts an order book. It reads CSV from standard input, and takes `--plan` and
`--replace`. The codes are under the heading `part`, or the one that `--column NAME` gives.

    $ partno carry desks-2026.scheme desks-2027.scheme --plan 2026-to-2027.plan < orders.csv
    customer,part,qty,new_part,status,notes
    "Acme, Inc.",DK6030VCH-F,4,DK-60X30-VCH-F,same,
    Studio,DK6030LCH-F,7,DK-60X30-LWA-F,changed,"replaced finish=cherry with finish=walnut, as asked"
    Freight,,1,,blank,
    Annex,DK4230LWH-F,2,,refused,width=42in is discontinued
    $ partno carry desks-2026.scheme desks-2027.scheme --summary < orders.csv
    rows 4, same 1, changed 0, refused 2, blank 1
    1 finish=cherry is discontinued with top=laminate: choose from white, walnut, charcoal
    1 width=42in is discontinued

Your cells keep their bytes, even if they aren't UTF-8. If the code heading is missing or repeated, a
row has the wrong width, a quoted cell doesn't end properly, or a CR outside quotes has no LF after it,
you get that row's line and no output.

Watch for two ways to overlook an order:

- A stray opening quote, as in `"rush`, can be closed by an inch mark in a later row, as in `60"`. That's
  good CSV for one long cell, so the rows between are hidden. Compare `--summary`'s count with your own.
- A refused row has an empty `new_part`. So if you carry the output over a second revision with
  `--column new_part`, the rows that the first run refused are counted as `blank`.

With `--mixed`, `convert` and `carry` let a code that's already in the new scheme pass through, and the
plan and `--replace` don't touch it. `carry` gives it the status `current`, and a summary counts those
rows last. A code that's good in neither scheme is refused with the reasons of both.

    $ partno convert desks-2026.scheme desks-2027.scheme --mixed dk-60x30-lwa-f DK6030LWH-F DK-60X30-LWN-F
    DK-60X30-LWA-F is current
    DK6030LWH-F -> DK-60X30-LWH-F
    DK-60X30-LWN-F is refused
      in the old scheme, after DK, expected width (42, 48, 60, 72), but found -60X30-LWN-F
      in the new scheme, after DK-60X30-L, expected finish (WH, WA, CH), but found WN-F

A code that's good in both schemes is current only if it has the same choices and descriptions in
both. If `CH` was cherry and is now charcoal, nothing says which was meant, so it's refused as one that
"could be old or new". But if converting it gives that very code, it's converted, with the usual reports.
A good new code is refused in the same way if the old scheme reads it as another desk that it forbids,
since the order may be older than the ban, or if the old scheme reads it two ways.

With no codes, `decode` and `convert` read one from each line of standard input. The exit code is 0 if
all went well, 1 if anything was refused or ambiguous, and 2 for a bad command line, scheme, plan
or sheet.

## Writing a scheme

    # A comment has a line to itself. Indenting is optional.
    segment top
      L   laminate  Laminate
      G   glass     Tempered glass
      default laminate

    segment finish when top=laminate
      WN  walnut    Walnut print

    segment legs
      ""  fixed
      -C  crank
      -E  electric
      default fixed

    forbid top=glass legs=crank,electric: a lifting frame can't be screwed to glass

- A part number is one code from each segment, in order, with nothing between them. So a separator
  is part of a code, as in `-E`, and `""` is a choice that adds nothing.
- A choice is a code (capitals, digits and `- . /`), a name (small letters, digits and `- . _`) and an
  optional description. A segment with no `default` has to be named in `build`.
- `when` makes a segment depend on earlier ones. Repeat the segment straight away to give it other
  choices under other conditions. The first that applies is used, and if none does, it's left out.
- `forbid` bans a combination of the choices above it, with an optional reason.
- After `when` or `forbid`, every condition has to hold, and a comma means "or".

`check` passes both of these mistakes, so look for them yourself:

- A narrower menu below a wider one is ignored. Put `segment legs when family=corner` above
  `segment legs when family=desk,corner`, and not below it.
- A scheme that's cut short loses the `forbid` rules at its end, and then allows the desks that they ban.

## Writing a plan

    replace finish=cherry with finish=walnut when top=laminate
    replace legs=crank with legs=electric2 handset=memory when width=60in,72in
    drop grommet=center
    choose handset=memory when family=corner

- Comments, blank lines and `when` are as in a scheme. Conditions are about the old desk, and may name
  any of its segments.
- For each old choice, the first `replace` or `drop` that applies is used, and a `--replace` comes
  before them all. An incoming choice is never replaced again.
- `choose` takes the place of the default, in a segment that the new desk has and that no kept or
  incoming choice names. The first that applies is used. If it isn't offered, or clashes, the code is
  refused.

## What's proved, and what's only tested

Stet's prover has shown that these promises hold for every scheme, and not just for those in the tests:

- You only get a code for a desk that the scheme allows, and no other desk has that code.
- Decoding a built code gives exactly the choices that it was built from.
- A conversion reports each choice that it replaces, drops or adds. If the new scheme doesn't have one of
  your choices, and you didn't replace it, you get no code.
- If `check` passes a scheme, none of its codes can be read two ways.

The proofs begin with the scheme and the plan as they were read, and end with the answer before it's
put into words. So reading those files and the command line, and wording and printing the answers, are
only tested. The proofs cover each call that finishes, and say nothing about time or memory.

To run the proofs, use `stet prove`, and to run the tests, `stet test --scripts`. The full lists follow.
In them, a code is *good* in a scheme if it has just one reading there, and no `forbid` rule bans that
desk.

### Proved of building, decoding and checking

- A code is built or converted only for a desk that the scheme allows. A built code has every choice
  that you named, and only defaults besides.
- `build` and `decode` accept every desk whose code is good.
- Decoding a built code gives exactly the choices that it was built from.
- If the only thing wrong is that `forbid` rules are broken, the refusal names the choices that break
  each one, and nothing else. That holds for `build`, for `decode`, and for either scheme in `convert`.
- Every refusal gives a reason. If `decode` says that a code can't be read, it has no reading, and if
  it shows two, both are real. `build` only calls a choice unknown or not offered if you named it.
- If a choice is refused with others, in `build` or `convert`, no desk has it together with all of
  those. That holds even if they rule it out through a segment that's left out.
- A code with two readings is never issued or explained, even if the scheme was never checked. That's
  checked on every call, by a search that's proved to miss no second reading.
- If `check` passes a scheme, none of its codes can be read two ways. Each example that it finds
  really has two readings.
- In a scheme that's been read, a name can't stand for two segments, or two choices in one menu.

### Proved of converting

- A good old code is converted if the desk that it becomes has a good new code.
- A converted code keeps each choice that you didn't ask to replace. Each of the others gets the first
  replacement that applies. Any segment that's left gets the first `choose` that applies, or else the
  new scheme's default.
- Each replacement, added choice and changed description is reported. If a dropped or replaced choice
  is on the new desk after all, the report says how it came back.
- Each report is true. A replacement is one that you asked for, of a choice that the old desk had, and
  that desk meets its conditions. An added choice is rightly said to be the plan's or the default.
- If the new scheme doesn't have a choice at all, and you didn't replace it, it's listed as
  discontinued, and no code is issued. No other choice is called discontinued outright.
- A choice is only called "discontinued with" other choices if the old desk had them all. If it did,
  a kept choice is never just said to be "not offered" with them.

### Proved of `--mixed`

With `--mixed`, the rules above have these exceptions and additions.

- A code is current just if it's good in the new scheme, and the old scheme either can't read it, or
  has one reading, with the same choices and descriptions. That reading may be forbidden there. No plan
  affects it. Without `--mixed`, no code is current.
- So if the old scheme can read a code as another desk, it's never called current.
- A good new code is never converted to another code. If it was another desk in the old scheme, it may
  be refused.
- A code that's good only in the old scheme gets the same answer as without `--mixed`. One that's good
  in neither gets its usual reasons, and then those that `decode` gives for the new scheme.
- A code that's refused both with and without `--mixed` keeps all of its usual reasons.

### Proved of sheets, with or without `--mixed`

- If a sheet is accepted, every row is read, with its cells' exact bytes, and only empty lines are
  skipped. Each row is as wide as the headings, and just one of those is the code heading. Outside
  quotes, each CR has an LF after it.
- Adding the answers to a sheet, and writing it, keep each row once, in order, with its cells
  unchanged. A cell is quoted just if it has a comma, quote, CR or LF.
- A row is `blank` just if its code cell is. Any other row is `refused`, with no code, just if `convert`
  refuses it. It's `current`, with its own code and no notes, just if `convert` calls it current.
  Otherwise it has `convert`'s code, and as many notes as `convert` has reports.
- A row marked `same` has exactly its old choices and descriptions.

### Only tested

- That `check` shows an example for every segment where an ambiguity begins, and not just for one.
  That's compared with a model that lists every combination of random schemes, with up to ten
  segments, or up to ten choices in a menu.
- The time and memory that commands take. test/cost.sh needs GNU time, and is skipped without it.
- That a broken `forbid` rule is still named when the same request has some other problem too.
- Where a choice is ruled out only by others, as cherry is by laminate: that it's listed, that
  just the right choices are blamed, once each and in order, and what's offered instead.
- Which choices a refusal marks as defaults.
- The reasons that `convert` gives for an old code that can't be read, or reads two ways, and the two
  readings that `build` and `convert` show for a new one.
- Where a code that can't be read is said to go wrong, and what could have come next.
- That a `--replace` comes before the plan's lines, the order of a conversion's reports, and that a
  `choose` that isn't offered is refused in the same words as if it were named in `build`.
- With `--mixed`, that a code with a different desk in each scheme is converted if that keeps the code,
  and is otherwise said to be "old or new", with how the desks differ, and which of two old readings
  that compares.
- That every good sheet is accepted, and what's said of a bad one.
- That `carry` joins up its proved steps, keeps your headings, and writes each answer into its three
  columns. The words in its notes, its summary and its exit code are only tested too.
- Reading schemes, plans and the command line, trimming a typed code and putting it in capitals, and
  the wording and printing of every answer, including the code in `convert`'s "is current".

## Speed and limits

A scheme of 100,000 choices, in menus of 50, is checked in under a second. Some shapes take ten
seconds or more: 1,000 optional segments, 50,000 segments or `forbid` rules, or two menus of 50,000
choices whose codes overlap, as 1 and 10 do.

`carry` holds the whole sheet in memory, and converts each distinct code once. With the example schemes,
200,000 rows of 20 columns take under a second and 400 MB. With that scheme of 100,000 choices, each
distinct code takes a quarter of a millisecond, so 200,000 that all differ take about a minute. With a
menu of 5,000 choices, 200,000 good codes take about 7 s to convert, and under a second to decode. With
`--mixed`, an old code takes about as long, and a current one less.

A refusal can list a whole menu, which for 5,000 choices is 30 KB and takes about a millisecond.
`--summary` keeps each reason just once. Without it, `carry` needs about three times the memory of what
it prints.

No command gives up on a scheme for being too hard. It runs until it's done or stopped, and in two cases
that can take very long.

### Many optional segments with the same code

`decode`, `build` and `convert` become slow, even for a good code, where some 25 optional segments share
one code. Each of those doubles the work.

### A near clash that involves many parts

`check` has real work to do only where one code in a menu begins with another. In this scheme, the legs
`-E` followed by the drawers `2` spell the same as the legs `-E2` with no drawers.

    segment legs
      -E   electric
      -E2  electric2
    segment drawers
      2    two
      ""   none
    segment shelf
      A    open
      B    closed
    segment shelf-finish when shelf=open
      /WH  white
    segment shelf-finish when shelf=closed
      /BK  black
    segment handset when legs=electric2
      -H   basic

The scheme is sound, because only the second of those desks ends in `-H`. But to learn that, `check` has
to follow both readings as far as the handset, once for each kind of shelf, since each kind has its own
menu of finishes. With several such parts, it may have to try every combination of their kinds.

A part that decides later menus can multiply the work in this way if either of these is true:

- It, or a menu that it decides, comes between the two codes and what tells them apart, as the shelf does.
- The segments that make or prevent the clash depend on it by `when`, even through other segments.

Five such parts of ten kinds each take up to a few seconds and a few hundred megabytes. Six of ten kinds,
nine of five or 18 of two can take over a gigabyte, and one or two more can use up the memory. Other parts
cost little. To avoid the cost, choose codes that don't begin with one another, such as `-E1` and `-E2`,
or move what tells them apart up next to them, as by putting the handset straight after the drawers.
