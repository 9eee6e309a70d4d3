# Notes

## Open questions
- **What do the two systems' APIs look like?** SPEC.md doesn't say, so this project defines them.
  The rules below rest on two things that it asks of the real systems: the new one activates a
  group's copies all at once, and both refuse a late call for a move that has been called off.
- **Does "exactly" cover a change of units?** We take it that the old system counts minutes and
  kilobytes of 1,024 bytes, and the new one seconds and bytes, so nothing is ever rounded.
- **What limits a wave?** We take it to be the number of lines that move in one night.
- **What about a group that's larger than a wave?** Both rules are kept, so it stays behind and is
  reported until someone raises the limit.

## Rules that must always hold
1. My line is never active in both systems.
2. Everyone who shares my allowance or my payer ends up in the same system as me: we're all moved,
   or all restored.
3. If one of us has a plan that can't be translated, none of us is moved.
4. My remaining minutes and data carry over exactly, and a shared allowance carries over once.
5. No more lines move in a night than the wave allows, even if the command is run again.
6. The report never calls a group moved or restored unless it is.
