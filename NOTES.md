# Notes

## Open questions
SPEC.md leaves these open. Each says what the program does today.

1. **Who may connect?** There's no sign-in and no encryption, so anyone who can reach the port can
   report and pull. They can also finish a course for good by marking its points lost, take every
   connection, or fill the memory with surveys (44,000 large ones fill 64 MB, in 9 seconds). Run it
   on the district's own network or VPN. The alternative is a token for each crew.
2. **Can a mistyped sample be corrected?** No. A point's first valid sample stands, and so does a
   mark of lost, so that one crew can't overwrite another's work. The way out is to report the
   survey again under another course name, and to tell the office. The number of points in the
   first `OPEN` stands too, so if it's too low, the course finishes early and the office gets it.
   The alternative is a command that withdraws a survey.
3. **Which readings are refused as impossible?** Only these, with nothing recorded: a weight under
   the tare, more water than the snow is deep, and a core longer than the snow is deep. The last is
   what a short core looks like when its depth and length are swapped. If crews do see cores that
   are a little too long, this needs a tolerance. A short core's weights aren't checked, since it
   always gets a resample request. Deep snow that's too light is refused too (rule 7).
4. **May a point be marked lost without a short core first?** Yes, since a crew may be unable to
   reach it. If every point is lost, the course is complete and has no averages.
5. **What is a course's density?** Its total water over its total depth, and not the mean of the
   points' densities, so that it agrees with the average depth and water equivalent.
6. **Should the server notice that the office pulled from other data?** After a restore from a
   backup, numbers are given out again. `FINISHED` refuses a number that's beyond the last finished
   survey's, but only until the server catches up. Restore to number 1 while the office is at 3,
   finish three more, and `FINISHED 3` skips two of them without warning. So today someone has to
   tell the office to pull from 0. The alternative changes the protocol: the office would send its
   last course and date with the number, and be refused if they didn't match.
7. **Does the log have to be complete?** A crash just after a save can leave that completion out of
   the log for good, even if the crew sends its report again. `FINISHED` still has it. The
   alternative is to save how far the log has got, and to log some completions twice.

## Rules that must always hold
1. A core shorter than 90% of its snow depth is never averaged, and the crew is told at once to
   resample there. At a point that still needs a visit, that holds whatever the core weighs.
2. A course isn't complete until every point has a valid sample or has been marked lost.
3. A point's water equivalent is exact to the tenth of a millimetre, with halves rounded up, and a
   course's is the mean of its valid points.
4. However crews' reports overlap, every reply matches some order of handling them one at a time.
5. A report that was acknowledged is never lost or overwritten, even by a crash or a power failure,
   and it's always safe to send it again.
6. The office gets every finished course exactly once, and a finished course never changes.
7. No new sample of snow 300 mm deep or more is averaged if it's under 20 kg/m3.

## Other rules
- A core of exactly 90% is valid.
- `ERR light` is the last check of a sample, and only for one that would become a point's first
  valid one. Nothing is recorded or logged, so it's the answer on a full disk too.
- A light sample that's already in the saved data stays valid, is averaged, and can be sent again.
- Bare ground (no depth, no core, and a weight equal to the tare) is a valid point, and counts as
  zero in the averages.
- A course's water equivalent is the mean of the points' rounded values, which are the ones that
  the crew was told. Its averages and its density also round halves up.
- Only a repeat of the very same numbers is accepted at a valid point. Anything else there, even a
  short core, gets `ERR settled` and not a resample request.
- A repeated report gets the survey's progress as it is now, which may differ from its first reply.
- A survey's date is whatever the crew sends, and isn't compared with the clock.
- Surveys are never removed. When memory or the disk is full, a report that needs room gets
  `ERR full`, even a short core. Queries go on, and so do repeats of what's already saved.
- When the server has all the connections that it can take, a newcomer may take the place of one
  that hasn't yet sent a line. A crew that's between requests keeps its place.
