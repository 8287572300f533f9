# Reviews

## 2027-01-07, at a64fa1e (after `RECOUNT`)
**No bug was found.** There are some gaps for the owner to decide, below.

### What was tried, on the built server
- 200,000 random lines of every command against a separate model of README.md and NOTES.md, with
  numbers at each rule's edge, late repeats, look-alike names, far-off dates and 40 restarts. The
  replies, the office's rows and the number of log lines of each kind matched. The model had to learn
  one thing: a `SAMPLE` with impossible numbers is refused for those, even at a dropped point.
- 24 crews and the office at once, through 40 kills and stops, with each unanswered line sent again.
  Then 200 crews racing to correct one version and to recount one survey. One of each won.
- Odd text, huge numbers, lines at the length limit, a line cut off, and batches of 3,000 lines.
- 100 courses of 1,000 points, 100,000 small ones and a point with 30,000 versions. Reports averaged
  1 ms or less, in 36 MB, and a restart took under a second.
- Full memory, a file that can't grow, two servers on one folder, a linked folder, and data files
  that were cut, changed, removed or replaced. Real power cuts weren't tried.

### For the owner to decide
Worst first. `R` stands for `rose 2027-01-07`, in a fresh survey each time.

1. **A recount can finish a course that still owes a resample, and drop valid samples** (NOTES.md,
   question 3). Take three points: 1 is valid at 474.5 mm, 2 has had `RESAMPLE`, and 3 is valid at
   1119.1 mm. `RECOUNT R 3 1` gets `COMPLETE … water_mm=474.5 … valid=1 lost=0`, and the office gets
   that row. Neither the reply, the row nor the log says that reported points were dropped, so a
   typo of 1 for 10 looks like a finished course. SPEC.md has the course wait for a resample or a mark
   of lost, but the ticket makes no exception. Should such a recount be refused, or say what it drops?
2. **A point that's added again isn't unsampled, though the ticket says it is** (question 1). Open
   with 5, sample 1 and 2, and mark 3 to 5 lost just to finish, as crews had to before `RECOUNT`.
   Send `RECOUNT R 5 2`, and then `RECOUNT R 2 3` on finding that there are three. The reply is
   `COMPLETE … valid=2 lost=1`, the office gets that as a finished course, and a `SAMPLE` at point 3
   gets `ERR settled`. It takes `CORRECT`. By the ticket, the survey would reopen and ask for point 3.
3. **The same recount can't be made twice, though the ticket allows it** (question 2). After
   `RECOUNT R 2 1` and `RECOUNT R 1 2`, another `RECOUNT R 2 1` gets `ERR conflict`. On a finished
   survey, the way round (2 to 3, and 3 to 1) sends the office a withdrawal that nobody meant.
4. **After a kill, a data file that something else has cut short is taken for whole.** Finish 20
   courses, kill the server, and cut data/state.1 at a line's end near its middle, as a broken copy
   might. The server starts with 4 rows and no warning of the loss, even with `DATA_THERE=1`. A cut
   inside a line logs only that a few bytes were removed. After a clean stop, a cut that loses
   reports is refused with exit code 4. This is how Stet's store starts, and no kill alone lost
   anything. Should README.md warn against copying the folder of a server that wasn't stopped cleanly?
5. **Replacing the data folder under a running server is noticed only after a moment.** Three
   reports sent straight afterwards were acknowledged, and saved only in the folder that had been
   moved away. Later ones got `ERR down`. Should README.md say to stop the server before a restore?
6. **A survey with a mistyped date or name can't be taken back.** One finished as `rose 2072-01-07` is
   listed for the office. The only way to withdraw it is to reopen it, as by adding a point, and leave
   it open for good.
7. **With memory full, queries and repeats don't always go on, as NOTES.md says they do.** With
   `STET_MEMORY=32M`, which the server warns is small, `POINTS` on 1,000 points reset the connection,
   and after a restart a repeated sample got `ERR down`. At 64M both worked, but every correction got
   `ERR down` while 400 clients left large replies unread. The server stayed up.

These gaps are already recorded as rules, and each is as NOTES.md or README.md says:
- A stranger's `CORRECT … LOST` replaces a finished course's results. Since the owner accepted having
  no sign-in, `CORRECT` and `RECOUNT` have let anyone change what the office has already filed.
- After a restore, an office that had row 2 gets `OK count=0`, and misses the new row 2.
- A tare typed twice is averaged as no water at a depth of 299 mm, and so is one in deeper snow in
  old data. Each about halved a two-point course's water equivalent, with no warning.

## 2027-01-07, second review, at 8ae13d1
This one looked where the first didn't. **It found one small bug,** and no acknowledged report was lost.
`R` stands for `rose 2027-01-07`.

### The bug
**After a restart on a full disk, a repeat of a saved sample is told that nothing was recorded.**
1. Start a fresh server, with its log going to a pipe. Send `OPEN R 1` and
   `SAMPLE R 1 1500 1420 2780 2250 1117`, which gets `COMPLETE … water_mm=474.5 …`.
2. Take its room away, by `prlimit --pid PID --fsize=0:`. Send `OPEN alta 2027-01-07 1`, which rightly
   gets `ERR full`. The bug needs this refused write. So far, the sample can still be repeated.
3. Stop or kill the server, and start it on the same data, under `prlimit --fsize=0:`.
4. Send the sample again, as a crew that missed its reply would.

*The right answer* is the same `COMPLETE`. NOTES.md says that on a full disk "Queries go on, and so do
repeats of what's already saved", and b866954 took this very reply for a bug.

*The program answers* `ERR full the server has no room, so nothing was recorded`, while `STATUS` and
`FINISHED` show the course complete. So the crew is sent back to a point that's done. `OPEN R 1`,
`RECOUNT R 1 1` and a `CORRECT` to the same numbers get that reply too, though none needs room, and so
does `OPEN R 5` in place of `ERR conflict`. It ended by itself, 3 to 22 seconds after room was made.

The same steps fail with a limit of 8 KB on 200 courses, and with every write failing with `ENOSPC` (by
`strace`). With room for a copy of the data at startup, the repeat worked. It also fails with no restart,
after one new report, if `fdatasync` and `fsync`, or `pwrite64` and `ftruncate`, keep giving `ENOSPC`.
A real disk wasn't filled.

### What else was tried, on the built server
- Three earlier builds, made from the history: upgrading, going back and upgrading again, after a kill
  and after a stop. Each kept its rows, or refused to start and left the files alone, as README.md says.
- 216 runs with disk errors injected during a last sample, a correction or a recount, followed by a
  repeat, a kill or a stop. Also a sync that stalls for over a minute, and a stop during a stalled one.
- 220,000 random lines on courses of up to 1,000 points against a new model, with 71 kills aimed at the
  store's upkeep of its files. Every reply, row and history matched.
- Twelve handovers by `STET_TAKE_OVER`, with eight crews reporting and the office pulling.
- A log that's unread, closed or full, which held up no crew. Signals, odd `--data` paths, and `DATA_THERE`.
- Half-closed and slow clients, lines sent a byte at a time, ten minutes of silence, web requests, and a
  flood of 60,000 large queries. With one address holding all the connections it could, another got in.

### For the owner to decide
1. **A mistyped cutter area is averaged with no warning.** In a survey of two points, follow the sample
   above with `SAMPLE R 2 1600 1510 2830 2250 11170`, for 1117. That's 32 kg/m3, so it passes, and the
   course finishes at 263.2 mm where it holds 496.9. Should an area far from the survey's others be queried?
2. **A file of reports can be taken only in part.** A client that sent `OPEN` and ten samples, and closed
   without reading, had one sample saved, and nothing was logged. One that half-closes and reads gets
   them all, except a last line with no newline, which gets no reply and no error. None of those lost
   lines was acknowledged. Should README.md say to end every line, and to count the replies?
3. **README.md speaks of a restore, but not of how to take a backup.** Of 1,090 copies made by `cp -a`
   from a very busy server, one was refused as damaged. Four started with no warning, and lacked 4 to 60
   rows that were acknowledged before the copy began. Should it name `stet deploy backup`?
4. **The log can lose lines without a crash.** With its reader stalled, 82,041 of 100,000 resample
   requests were dropped, and a later line gave that count. That's Stet's way of logging, but README.md
   warns only of a crash, and nothing else records a first short core once its point is settled.
5. **One line of NOTES.md says too much.** At a valid point, it has "anything else" get `ERR settled`, but
   impossible numbers get their own error, such as `ERR overlong`. The ticket for `ERR light` kept that order.
