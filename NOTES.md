# Notes

## Open questions about the spec
None.

## Rules that must always hold
1. I only get a code for a desk that the scheme allows.
2. When I'm refused, I'm told which of my choices clash.
3. The code that I get has every choice that I named, and decoding it gives exactly those choices
   and the defaults.
4. A code that can be read two ways is never issued, and never explained as just one of them.
5. If `check` passes a scheme, none of its codes can be read two ways.
6. Converting a code never changes my size, my finish or any other choice without telling me.
7. If a choice of mine is discontinued, I'm told which, and I get no code unless I replace it.
8. A plan changes a choice only where I asked, on a desk that meets my conditions, and I'm always told.
9. Every row of a sheet comes out once, in order, with my cells unchanged and `convert`'s answer,
   with or without `--mixed`.
10. A row marked `same` has exactly its old choices and descriptions.
11. A code that's called current comes back as that very code, and the new scheme allows its desk.
12. If the old scheme can read my code as another desk, it's never called current.
13. A refusal names the choices that rule mine out, even through a segment that's left out.

## Other rules that a user would notice
- A code may be typed in small letters or with spaces around it. Blank lines of input are skipped.
- A part number that's empty is printed as `""`, and may be typed that way.
- On the command line, a code that begins with `-` goes after `--`, or it may be taken for an option.
- A scheme's lines end with LF or CR LF. Any other line break inside a line, such as a bare CR, is a
  mistake in the scheme, even in a comment.
- A code that can't be read is followed as far as whole segments match. The refusal lists all that
  could come next there, including optional segments and the end.
- A default that clashes is refused and marked "(the default)". Another choice is never tried for it.
- A refusal lists every separate problem, but none for a segment that depends on one with a problem.
- A refusal never blames a segment that's left out. It names the choices that leave it out, which are
  those behind each unmet condition of each of its menus. Blamed choices are listed once each, in the
  scheme's order.
- Naming the same choice twice is fine. Naming two for one segment is refused.
- A `forbid` rule doesn't excuse a code that reads two ways.
- A menu that can never apply is only a mistake if one above it has no `when`. If its `when` is covered
  by those above, it's ignored, and `check` passes.
- No command gives up on a scheme for being too hard. It runs until it's done or stopped.
- A scheme that fails `check` can still be used. Only its ambiguous codes are refused.
- `build` prints a refusal on standard error. `decode` and `convert` print it on standard output, in
  its place among the other answers, and go on to the next code.
- A code that the old scheme forbids isn't converted, even if the new one would allow it. With
  `--mixed`, it's current if it's a good new code as it stands, with the same choices and descriptions.
- With `--mixed`, a code that's good in both schemes is `current` if it has the same choices and
  descriptions in both, and no plan touches it. If they differ, but converting it gives that very code,
  it's converted, with the usual reports. Otherwise it's refused, with any reasons that it has without
  `--mixed`, and then one that says it "could be old or new" and how the two desks differ.
- Where the old scheme reads a good new code two ways, the "old or new" line compares the new desk with
  the first of the two readings that differs from it.
- A choice is the same in a revised scheme if its segment's name and its own are, whatever its code.
  If its description changed, the code is converted and both descriptions are shown.
- Every segment gets the same protection in a conversion as a size or a finish.
- A segment that's new takes an incoming choice, or else the plan's `choose`, or else its default. The
  code is refused if there's none of those, or it clashes.
- If a revision renames or removes a segment, each of its choices counts as discontinued.
- `--replace` applies to every code that has the old choice, even where that's still on offer,
  unless the code is current. It can't override a choice that's being kept.
- Dropping a choice leaves its segment to a `choose`, or else the new scheme's default. That's reported
  as added, even if it's the very choice that was dropped.
- A kept choice is "discontinued with" the blamed choices just if the old desk had them all. If a
  replacement, a `choose` or a new default brought one in, it "isn't offered" with them.
- A line of a plan replaces, drops or chooses just one choice. A plan may be empty, and a line that can
  never apply is ignored.
- Only `--replace` may be given more than once. A second `--plan` is a mistake.
- What `choose` picks is "as asked", and never marked "(the default)", even if it is the default.
- Only the first mistake in a plan or a sheet is reported. A sheet with no rows at all lacks its code
  heading on line 1.
- A line of a sheet that has only spaces, or only `""`, isn't empty. It's a row of one cell.
- A code cell of only spaces, tabs or line breaks is `blank`.
- Outside quotes, a CR with no LF after it is a mistake in the sheet, even straight after a closing
  quote or at the very end. Inside quotes it's kept, and doesn't count as a new line in `line N`.
- Only the code heading can't be repeated. A sheet that already has `new_part`, `status` or `notes`
  keeps them, and gets three more.
- In notes, as in all that `convert` prints, a control character or a byte that isn't UTF-8 is shown
  as U+FFFD.
- A summary counts a row once for each distinct reason that it has, and has no byte order mark.
