# Notes

## Open questions
SPEC.md leaves this open. It says what the program does today, and the owner knows it as question 2.

2. **Can a mistyped sample be corrected?** No. A point's first valid sample stands, and so does a
   mark of lost, so that one crew can't overwrite another's work. The way out is to report the
   survey again under another course name, and to tell the office. The number of points in the
   first `OPEN` stands too, so if it's too low, the course finishes early and the office gets it.
   The alternative is a command that withdraws a survey.

## Rules that must always hold
1. A core shorter than 90% of its snow depth is never averaged, and the crew is told at once to
   resample there. At a point that still needs a visit, that holds whatever the core weighs.
2. A course isn't complete until every point has a valid sample or has been marked lost.
3. A point's water equivalent is exact to the tenth of a millimetre, with halves rounded up, and a
   course's is the mean of its valid points.
4. However crews' reports overlap, every reply matches some order of handling them one at a time.
5. A report that was acknowledged is never lost or overwritten, even by a crash or a power failure,
   and it's always safe to send it again.
6. The office gets every finished course exactly once, and a finished course never changes.
7. No new sample of snow 300 mm deep or more is averaged if it's under 20 kg/m3.

## Other rules
- A core of exactly 90% is valid.
- Four kinds of reading are refused, with nothing recorded: a core longer than the snow is deep (with
  no tolerance), a weight under the tare, more water than the snow is deep, and deep snow that's too
  light (rule 7). A short core's weights aren't checked.
- `ERR light` is the last check of a sample, and only for one that would become a point's first
  valid one. Nothing is recorded or logged, so it's the answer on a full disk too.
- A light sample that's already in the saved data stays valid, is averaged, and can be sent again.
- Bare ground (no depth, no core, and a weight equal to the tare) is a valid point, and counts as
  zero in the averages.
- A point may be marked lost without a short core first. If every point is lost, the course is
  complete and has no averages.
- A course's density is its total water over its total depth, and not the mean of its points'.
- A course's water equivalent is the mean of the points' rounded values, which are the ones that
  the crew was told. Its averages and its density also round halves up.
- Only a repeat of the very same numbers is accepted at a valid point. Anything else there, even a
  short core, gets `ERR settled` and not a resample request.
- A repeated report gets the survey's progress as it is now, which may differ from its first reply.
- A survey's date is whatever the crew sends, and isn't compared with the clock.
- Surveys are never removed. When memory or the disk is full, a report that needs room gets
  `ERR full`, even a short core. Queries go on, and so do repeats of what's already saved.
- When the server has all the connections that it can take, a newcomer may take the place of one
  that hasn't yet sent a line. A crew that's between requests keeps its place.
- There's no sign-in and no encryption, since the server runs on the district's own network. Anyone
  who can reach the port can report and pull, and so can mark points lost, take every connection or
  fill the memory.
- The protocol doesn't detect a restore from a backup, after which numbers are given out again.
  Whoever restores one has the office pull from 0.
- A crash may leave a line out of the log, even if the report is sent again. `FINISHED` is the record.
