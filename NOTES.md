# Notes

## Open questions about the spec
- **Does a `forbid` rule excuse a code that reads two ways?** Taken as no. A person who reads the
  code doesn't know the rules, and lifting a rule shouldn't change what a code means.
- **What makes a choice "the same" in a revised scheme?** Taken as the same segment name and choice
  name, whatever its code. If its description changed, the code is converted and both descriptions
  are shown. The owner may prefer a refusal there.
- **Which segments are sizes and finishes?** The spec doesn't say, so every segment gets the same
  protection in a conversion.
- **How does a conversion choose in a segment that's new?** It takes the default, and refuses if
  there's none or it clashes. The way round is to replace a choice with itself and the new one, as in
  `--replace finish=walnut:finish=walnut,grade=premium`. The owner may prefer an option for that.
- **Should a command give up on a scheme that's too hard?** Taken as no, since any limit would refuse
  some good schemes. So the two cases at the end of README.md run until they're stopped.
- **Is a menu that can never apply a mistake?** It's only refused if one above it has no `when`. If its
  `when` is covered by those above, it's ignored, and `check` passes. The owner may prefer a warning.

## Rules that must always hold
1. I only get a code for a desk that the scheme allows.
2. When I'm refused, I'm told which of my choices clash.
3. The code that I get has every choice that I named, and decoding it gives exactly those choices
   and the defaults.
4. A code that can be read two ways is never issued, and never explained as just one of them.
5. If `check` passes a scheme, none of its codes can be read two ways.
6. Converting a code never changes my size, my finish or any other choice without telling me.
7. If a choice of mine is discontinued, I'm told which, and I get no code unless I replace it.

## Other rules that a user would notice
- A code may be typed in small letters or with spaces around it. Blank lines of input are skipped.
- A part number that's empty is printed as `""`, and may be typed that way.
- On the command line, a code that begins with `-` goes after `--`, or it may be taken for an option.
- A scheme's lines end with LF or CR LF. Any other line break inside a line, such as a bare CR, is a
  mistake in the scheme, even in a comment.
- A code that can't be read is followed as far as whole segments match. The refusal lists all that
  could come next there, including optional segments and the end.
- A default that clashes is refused and marked "(the default)". Another choice is never tried for it.
- A refusal lists every separate problem, but none for a segment that depends on one with a problem.
- Naming the same choice twice is fine. Naming two for one segment is refused.
- A scheme that fails `check` can still be used. Only its ambiguous codes are refused.
- `build` prints a refusal on standard error. `decode` and `convert` print it on standard output, in
  its place among the other answers, and go on to the next code.
- A code that the old scheme forbids isn't converted, even if the new one would allow it.
- If a revision renames or removes a segment, each of its choices counts as discontinued.
- `--replace` applies to every code that has the old choice, even where that's still on offer. It
  can't override a choice that's being kept.
- Dropping a choice leaves its segment to the new scheme's default. That's reported as added, even
  if it's the very choice that was dropped.
- A kept choice is only called discontinued with choices that the old desk had too. If a replacement
  or a new default helps to rule it out, it "isn't offered" with them.
