# Notes

## Open questions
- **What do the two systems' APIs look like?** SPEC.md doesn't say, so API.md defines them.
  The rules below rest on two things that it asks of the real systems: the new one activates a
  group's copies all at once, and both refuse a late call for a move that has been called off.
- **Will the new system accept an import with no lines?** Rule 5 needs one for each run, as API.md
  says, so that overlapping runs can see each other. If it's refused, `run` gives 2 and moves nobody.
  It also needs both systems' lists to be up to date, and not served from a copy that lags.
- **Can the old system's answer to a thaw give the line's record?** We take any 2xx to mean that a
  thaw or a retire was done, so a gateway that answers 200 in its place would go unnoticed. And if
  a run moves a group while `recover` is still undoing an earlier move of it, `recover` says
  "restored" of a group that has since moved, against rule 6. The record would show both.
- **Does the old system have retired lines that this command didn't move,** such as closed ones? We
  take every retired line to have moved, so one would hold its group for good. It could be ignored.
- **What about a line that joins a payer or an allowance after its group has moved?** It's held for
  good, apart from the others, unless the old system prevents it.
- **Can a number have a space in it?** The report puts spaces between numbers, so it couldn't then
  be read back. They could be quoted.
- **Does "exactly" cover a change of units?** We take it that the old system counts minutes and
  kilobytes of 1,024 bytes, and the new one seconds and bytes, so nothing is ever rounded.
- **What limits a wave?** We take it to be the number of lines that move in one night.
- **What about a group that's larger than a wave?** Both rules are kept, so it stays behind and is
  reported until someone raises the limit.

## Rules that must always hold
1. My line is never active in both systems.
2. Everyone who shares my allowance or my payer ends up in the same system as me: we're all moved,
   or all restored.
3. If one of us has a plan that can't be translated, none of us is moved.
4. My remaining minutes and data carry over exactly, and a shared allowance carries over once.
5. No more lines move in a night than the wave allows, even if the command is run again, or twice
   at once.
6. The report never calls a group moved or restored unless it is.

## Other rules
- The largest groups go first, and each takes the earliest wave that has room.
- A restored group is tried again by another run that night. On later nights it goes after the
  groups that haven't been tried, so that it can't keep them waiting.
- A restored group's place in the wave isn't given to another group.
- A group is restored if, once it's frozen, it turns out to have a new member or an obsolete plan.
- A negative balance carries over as it is. One that isn't whole, or that doesn't fit in 64 bits
  in the new units, restores its group.
- A group is held if some of its lines have already moved, or someone else has frozen one. The report
  gives every reason that a group is held.
- A table of plans that lists an old plan twice, or has an empty name, is refused.
- A call is tried up to six times, for up to 30 s each.
- If three lines in a row can't be thawed or retired, the rest of their group waits for recovery.
- If someone else activates a move's copies and the move then fails, its lines stay frozen and it's
  unfinished. Recovery then retires them, though the copies may not have been checked.
- Nothing more is frozen after a move is unfinished, or once the report can't be written.
- A run that has restored a group recovers once more at its end, in case a killed run's freeze
  arrived late.
- A run takes over from any that's still going, which leaves its group in hand or the next one, and
  stops. A group that's "left" may have been moved by the later run, and counts as waiting.
- A run that's overtaken before its wave freezes nobody. If two start at once, one gives way.
- If runs of one night are given different wave sizes, each keeps the night's total within its own.
- Recovery undoes a move that hasn't been activated, even one that another run is still making,
  though a run never undoes that of a later one.
  "Restored" means that one attempt was undone, and another may then move the group.
- An import whose name isn't exactly that of a move or a turn is someone else's, and is left alone.
- `recover` doesn't stop a run, and leaves a killed run's empty import for the next run to discard.
- Recovery restores and names the whole group, even the lines that the move hadn't reached, apart
  from any that someone else has frozen or retired.
- The report's last line counts the wave's groups, and not those that recovery settled.
