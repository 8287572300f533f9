# Notes

## Open questions
SPEC.md leaves these open. Each says what the program does today.

1. **Who may connect?** There's no sign-in and no encryption, so anyone who can reach the port can
   report and pull. Run it on the district's own network or VPN.
2. **Can a mistyped sample be corrected?** No. A point's first valid sample stands, and so does a
   mark of lost, so that one crew can't overwrite another's work. The way out is to report the
   survey again under another course name, and to tell the office.
3. **Are impossible readings refused?** Yes, with nothing recorded: a weight under the tare, more
   water than the snow is deep, and a core longer than the snow is deep. The last is what a short
   core looks like when its depth and length are swapped. If crews do see cores that are a little
   too long, this needs a tolerance. A short core's weights aren't checked, since it always gets a
   resample request.
4. **May a point be marked lost without a short core first?** Yes, since a crew may be unable to
   reach it. If every point is lost, the course is complete and has no averages.
5. **What is a course's density?** Its total water over its total depth, and not the mean of the
   points' densities, so that it agrees with the average depth and water equivalent.

## Rules that must always hold
1. A core shorter than 90% of its snow depth is never averaged, and the crew is told at once to
   resample there.
2. A course isn't complete until every point has a valid sample or has been marked lost.
3. A point's water equivalent is exact to the tenth of a millimetre, with halves rounded up, and a
   course's is the mean of its valid points.
4. However crews' reports overlap, every reply matches some order of handling them one at a time.
5. A report that was acknowledged is never lost or overwritten, even by a crash or a power failure.
6. The office gets every finished course exactly once, and a finished course never changes.

## Other rules
- A core of exactly 90% is valid.
- Bare ground (no depth, no core, and a weight equal to the tare) is a valid point, and counts as
  zero in the averages.
- A course's water equivalent is the mean of the points' rounded values, which are the ones that
  the crew was told. Its averages and its density also round halves up.
- Only a repeat of the very same numbers is accepted at a valid point. Anything else there, even a
  short core, gets `ERR settled` and not a resample request.
- A repeated report gets the survey's progress as it is now, which may differ from its first reply.
- `FINISHED` refuses a number that's beyond the last finished survey's. After a restore from a
  backup, numbers are given out again, so the office should pull from 0.
- A survey's date is whatever the crew sends, and isn't compared with the clock.
- Surveys are never removed. When memory or the disk is full, reports get `ERR full`, and queries
  go on.
- When the server has all the connections that it can take, a newcomer may take the place of one
  that hasn't yet sent a line. A crew that's between requests keeps its place.
