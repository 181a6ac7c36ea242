# Notes

## Open questions about the spec
- **Does a `forbid` rule excuse a code that reads two ways?** Taken as no. A person who reads the
  code doesn't know the rules, and lifting a rule shouldn't change what a code means.
- **What makes a choice "the same" in a revised scheme?** Taken as the same segment name and choice
  name, whatever its code. If its description changed, the code is converted and both descriptions
  are shown. The owner may prefer a refusal there.
- **Which segments are sizes and finishes?** The spec doesn't say, so every segment gets the same
  protection in a conversion.

## Rules that must always hold
1. I only get a code for a desk that the scheme allows.
2. When I'm refused, I'm told which of my choices clash.
3. The code that I get has every choice that I named, and decoding it gives exactly those choices
   and the defaults.
4. A code that can be read two ways is never issued, and never explained as just one of them.
5. If `check` passes a scheme, none of its codes can be read two ways.
6. Converting a code never changes my size, my finish or any other choice without telling me.
7. If a choice of mine is discontinued, I'm told which, and I get no code unless I replace it.
