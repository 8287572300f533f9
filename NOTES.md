# Notes

## Rules that must always hold
1. A core shorter than 90% of its snow depth is never averaged, and the crew is told at once to
   resample there. At a point that still needs a visit, that holds whatever the core weighs.
2. A course isn't complete until every point has a valid sample or has been marked lost.
3. A point's water equivalent is exact to the tenth of a millimetre, with halves rounded up, and a
   course's is the mean of the points whose current versions are valid.
4. However crews' reports overlap, every reply matches some order of handling them one at a time.
5. A report that was acknowledged is never lost, even by a crash or a power failure, and every valid
   sample and mark of lost stays in its point's history. Sending an acknowledged line again changes
   nothing and never gets `ERR full`, however late it comes.
6. The office gets every row of `FINISHED` exactly once, and a row never changes once it's listed. A
   correction or a recount is saved together with its row, before the reply. So even after a crash, a
   listed survey's last row has the results that `STATUS` gives, or says withdrawn if the survey is
   open again, and both go by the same number of points as `POINTS`.
7. No new sample is averaged if its area is over 10,000 mm2, or if its snow is 300 mm deep or more
   and under 20 kg/m3.
8. Only `CORRECT` replaces a valid sample or a mark of lost, or goes back to an earlier one, and
   only if it names the current version. So crews can't undo each other's work unseen.
9. A recount changes no point, and no new one drops a point that's valid or waiting for a resample.

## Other rules
These are the ones that neither SPEC.md nor README.md gives.

- A line with several things wrong gets the first error. Its arguments are checked as it's read, then
  its survey, and `ERR area` for over 10,000 mm2 and `ERR light` come last, in that order. In between,
  `SAMPLE` checks for impossible numbers before it looks at its point, and `CORRECT` checks its point,
  its version and then its numbers. A version that isn't a number is just a wrong version.
- At a valid or lost point, a `SAMPLE` or `LOST` that the point has never held gets `ERR settled`,
  unless its numbers are impossible. So does any `SAMPLE` with a short core.
- A short core makes a version only by `CORRECT`, and only at a valid or lost point.
- Bare ground (no depth, no core, and a weight equal to the tare) is a valid point. It counts as zero
  in the averages, and its density is a dash.
- In `POINTS` and `HISTORY`, only a valid version has numbers. `HISTORY` of a dropped point that has no
  versions gets `ERR point`.
- A recount that's refused, or has two equal numbers, doesn't count as one that the survey has had.
- A repeated report gets the survey's progress as it is now, which may differ from its first reply.
- A survey's date is whatever the crew sends, and isn't compared with the clock.
- In data from before corrections, each valid or lost point is at version 1.
- Once a saved sample that breaks rule 7 has been corrected, not even `CORRECT` can bring it back.
- When memory is full, a report that needs room gets `ERR full`, as on a full disk. A large query may
  then reset its connection, and a repeat may get `ERR down`. On a full disk, queries go on.
- `ERR incomplete` is for any bytes after a client's last newline, even a lone space or carriage
  return, unless they're enough for `ERR long`. A line that takes over a minute gets no reply.
- When the server has all the connections that it can take, a newcomer may take the place of one
  that hasn't yet sent a line. A crew that's between requests keeps its place.
- Anyone who can reach the port can report and pull, and so can mark points lost, take every
  connection or fill the memory.
- The server doesn't stop anyone from replacing its data folder, and the protocol doesn't detect a
  restore, after which the office's numbers are given out again. Rules 5 and 6 rely on README.md's steps.
- Every `RESAMPLE` reply is logged, even to a repeat. A correction is logged only if it makes a
  version, a recount only if it changes the number, and a row only when it's added. Sending a report
  again doesn't bring back those lines if they were lost. A report that the rules refuse isn't logged.
