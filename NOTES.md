# Notes

## Open questions about the spec
None.

## Rules that must always hold
1. I only get a code for a desk that the scheme allows.
2. When I'm refused, I'm told which of my choices clash, even if one rules out another through a
   segment that's left out.
3. The code that I get has every choice that I named, and decoding it gives exactly those choices
   and the defaults.
4. A code that can be read two ways is never issued, and never explained as just one of them.
5. If `check` passes a scheme, none of its codes can be read two ways.
6. Converting a code never changes my size, my finish or any other choice without telling me. So a
   row marked `same` has exactly its old choices and descriptions.
7. If a choice of mine is discontinued, I'm told which, and I get no code unless I replace it.
8. A plan changes a choice only where I asked, on a desk that meets my conditions, and I'm always told.
9. Every row of a sheet comes out once, in order, with my cells unchanged and `convert`'s answer,
   with or without `--mixed`.
10. A code that's called current comes back as that very code, the new scheme allows its desk, and the
    old scheme can't read it as another desk.

## Other rules that a user would notice
These are the ones that neither SPEC.md nor README.md gives.

### Codes and the command line
- A code may be typed in small letters or with spaces around it. Blank lines of input are skipped.
- A part number that's empty is printed as `""`, and may be typed that way.
- On the command line, a code that begins with `-` goes after `--`, or it may be taken for an option.
- Only `--replace` may be given more than once, and not twice for the same old choice.
- Naming the same choice twice is fine. Naming two for one segment is refused.
- In all that `convert` prints, and in `carry`'s notes, a control character or a byte that isn't UTF-8
  is shown as U+FFFD.

### Schemes
- A scheme's lines end with LF or CR LF. Any other line break inside a line, such as a bare CR, is a
  mistake in the scheme, even in a comment.
- A menu is a mistake if one above it, for the same segment, has no `when`.
- A scheme that fails `check` can still be used. Only its ambiguous codes are refused, and those are
  refused even if a `forbid` rule bans one of the readings.

### Refusals
- `build` prints a refusal on standard error. `decode` and `convert` print it on standard output, in
  its place among the other answers, and go on to the next code.
- A code that can't be read is followed as far as whole segments match. The refusal lists all that
  could come next there, including optional segments and the end.
- A default that clashes is refused and marked "(the default)". Another choice is never tried for it.
- A refusal lists every separate problem, but none for a segment that depends on one with a problem.
- In place of a segment that's left out, a refusal blames the choices behind each unmet condition of
  each of its menus. Blamed choices are listed once each, in the scheme's order.

### Converting
- A code that the old scheme forbids isn't converted, even if the new one would allow it.
- A choice is the same in a revised scheme just if its segment's name and its own are, whatever its
  code. So if a revision renames or removes a segment, each of its choices counts as discontinued.
- If a choice's description changed, the code is converted and both descriptions are shown.
- `--replace` applies even where the old choice is still on offer. It can't override a choice that's
  being kept.
- A segment that's new, or whose choice was dropped, needs an incoming choice, a `choose` or a default.
  The code is refused if there's none of those, or it clashes.
- What a `choose` or a default fills in is reported as added, even if it's the very choice that was
  dropped. What `choose` picks is "as asked", and never marked "(the default)", even if it is the default.
- A kept choice is "discontinued with" the blamed choices just if the old desk had them all. If a
  replacement, a `choose` or a new default brought one in, it "isn't offered" with them.
- With `--mixed`, the line that says a code "could be old or new" comes after its other reasons, and
  says how the two desks differ. Where the old scheme reads the code two ways, it takes the first of
  the two readings that differs from the new desk.

### Plans and sheets
- A line of a plan replaces, drops or chooses just one choice. A plan may be empty, and a line that can
  never apply is ignored.
- Only the first mistake in a plan or a sheet is reported. A sheet with no rows at all lacks its code
  heading on line 1.
- A line of a sheet that has only spaces, or only `""`, isn't empty. It's a row of one cell.
- A code cell of only spaces, tabs or line breaks is `blank`.
- A CR with no LF after it is a mistake even straight after a closing quote, or at the very end of the
  sheet. Inside quotes it's kept, and doesn't count as a new line in `line N`.
- Any heading but the code heading may be repeated. A sheet that already has `new_part`, `status` or
  `notes` keeps them, and gets three more.
- A summary counts a row once for each distinct reason that it has, and has no byte order mark.
