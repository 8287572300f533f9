# Notes

## Open questions
None.

## Rules that must always hold
1. A core shorter than 90% of its snow depth is never averaged, and the crew is told at once to
   resample there. At a point that still needs a visit, that holds whatever the core weighs.
2. A course isn't complete until every point has a valid sample or has been marked lost.
3. A point's water equivalent is exact to the tenth of a millimetre, with halves rounded up, and a
   course's is the mean of its valid points.
4. However crews' reports overlap, every reply matches some order of handling them one at a time.
5. A report that was acknowledged is never lost, even by a crash or a power failure. Every valid
   sample and mark of lost stays in its point's history, and sending any acknowledged line again
   changes nothing, however late it comes.
6. The office gets every row of `FINISHED` exactly once, and a row never changes once it's listed. A
   listed survey's last row has the results that `STATUS` gives, or says withdrawn if the survey is
   open again. A correction or a recount is saved together with its row, before the reply.
7. No new sample of snow 300 mm deep or more is averaged if it's under 20 kg/m3.
8. Only a point's current version is averaged.
9. Only `CORRECT` replaces a valid sample or a mark of lost, or goes back to an earlier one, and
   only if it names the current version. So crews can't undo each other's work unseen.
10. A recount never changes a point that the survey has both before and after it.
11. `STATUS`, `POINTS` and the office's last row always go by the same number of points, even after
    a crash.
12. No new recount drops a valid sample, or a point that's waiting for a resample.
13. No new sample with an area over 10,000 mm2 is averaged.
14. An acknowledged report never gets `ERR full` when it's sent again.

## Other rules
- A core of exactly 90% is valid.
- Five kinds of reading are refused, with nothing recorded: a core longer than the snow is deep (with
  no tolerance), a weight under the tare, more water than the snow is deep, too large an area
  (rule 13), and deep snow that's too light (rule 7). None applies to a short core.
- Rule 13's `ERR area` and then `ERR light` are the last checks of a sample, and only for one that
  would become a point's next version. Nothing is recorded or logged, so they're the answer on a full
  disk too. An area of 0 or over 100,000 gets `ERR area` as the line is read, even with a short core.
- A light sample or too large an area that's already in the saved data stays valid, is averaged, and
  can be sent again, until it's corrected. After that, not even `CORRECT` can bring it back.
- In data from before corrections, each valid or lost point is at version 1.
- Bare ground (no depth, no core, and a weight equal to the tare) is a valid point, and counts as
  zero in the averages.
- A point may be marked lost without a short core first. If every point is lost, the course is
  complete and has no averages.
- A course's density is its total water over its total depth, and not the mean of its points'.
- A course's water equivalent is the mean of the points' rounded values, which are the ones that
  the crew was told. Its averages and its density also round halves up.
- At a valid point, `SAMPLE` accepts only the very same numbers. Those of a replaced version get
  `ERR stale`. Any others that are possible get `ERR settled`, and so does a short core.
- A reopened point that once was lost can be marked lost again only by `CORRECT`, since a `LOST`
  there may be a late repeat. The same goes for a resample with the very numbers of an old version.
- A short core makes a version only by `CORRECT`, and only at a valid or lost point.
- A version that isn't a number at all gets `ERR version` too, and like any other wrong version,
  only after the other arguments, the survey and the point have passed their checks.
- Only `RECOUNT` changes a survey's number of points. A dropped point isn't averaged, isn't counted
  as lost, and doesn't keep the survey open.
- A dropped point that's added again comes back as it was, so two recounts can't wipe a report (rules
  5 and 9). Only a point that nobody reported is added unsampled.
- A survey can't have the same recount twice, since the line may be a late repeat (rule 5). After 12
  to 2 and 2 to 12, a crew that means 12 to 2 goes by way of another number, such as 13.
- `ERR sampled` is the last check of a recount. A refused recount doesn't count as made, so the same
  line goes through once those points are lost.
- A recount that's already in the saved data stands, whatever it dropped, and can be sent again while
  it's the latest. A valid or waiting point that comes back has to be marked lost to be dropped again.
- `HISTORY` still lists a dropped point's versions (rule 5). If it has none, the reply is `ERR point`.
- A `RECOUNT` with two equal numbers doesn't count as the survey's latest recount.
- A repeated report gets the survey's progress as it is now, which may differ from its first reply.
- A survey's date is whatever the crew sends, and isn't compared with the clock.
- Surveys are never removed. When memory or the disk is full, a report that needs room gets
  `ERR full`, even a short core. On a full disk, queries go on, and a line that would change nothing
  gets the reply that it would with room, except that `ERR down` may take an acknowledgment's place,
  as README.md says. With memory full, a large query may reset its connection, and a repeat may get
  `ERR down`.
- `ERR incomplete` is for any bytes after a client's last newline, even a lone space or carriage
  return, unless they're enough for `ERR long`. A line that takes over a minute gets no reply.
- When the server has all the connections that it can take, a newcomer may take the place of one
  that hasn't yet sent a line. A crew that's between requests keeps its place.
- There's no sign-in and no encryption, since the server runs on the district's own network. Anyone
  who can reach the port can report and pull, and so can mark points lost, take every connection or
  fill the memory.
- The protocol doesn't detect a restore from a backup, which takes the data back to that moment, so
  numbers are given out again. Whoever restores one has the crews send their later reports again, and
  the office pull from 0.
- Rule 5 relies on the data folder being left alone until the server has stopped cleanly. The server
  doesn't enforce that.
- Every `RESAMPLE` reply is logged, even to a repeat. A correction is logged only if it makes a
  version, a recount only if it changes the number, and a row only when it's added.
- A crash, or a reader that falls behind, may leave lines out of the log, even if the report is sent
  again. `FINISHED` is the record.
