# Snow Tube Sampling Line

Hydrology crews report snow tube samples to this server over TCP, one line each. It converts each
sample to water equivalent, asks at once for a resample if a core is under 90% of the snow's depth,
and returns the course's averages when it's complete. Crews can read points back and correct them,
or the number of points, even in a finished survey. The district office pulls finished courses, and
each later change to one.

    stet build
    tmp/main --listen 127.0.0.1:7000 --data data

It saves its data in that folder, and logs resample requests, corrections, recounts and the office's
new rows to standard error. Lines may be left out of the log, by a crash or if its reader falls
behind, so `FINISHED` and `HISTORY` are the record.
There's no sign-in, so listen only on the district's own network. NOTES.md has the rules.

If the folder is missing, the server starts with no data, so after the first run set `DATA_THERE=1`
to have it refuse instead. An earlier build's data opens as it is. But once it holds a correction or
a recount, a build that doesn't have that command refuses to start on it.

## Backing up and restoring
**Never copy, move or replace the data folder unless the server has stopped cleanly,** which means
that it exited with code 0. A running server may acknowledge reports into a folder that has been
replaced, and those are gone after a restart. A copy of a running or killed server's folder may be
incomplete, and the server may then start on it with reports missing and no warning.

Run these steps in one shell, in the folder that holds `data` and `tmp`. They assume that the server
was started there by step 3, which on the very first run goes without `DATA_THERE=1`.

1. **Stop the server.** Go on only if this prints `stopped`. If the server was killed or has crashed,
   start it by step 3, and then stop it again. If it can't start because its data is damaged or
   missing, make sure that no server is running, and go on to restore.

       kill "$server" && wait "$server" && echo stopped

2. **To back up,** run this. Once it prints `saved`, copy backup.tar.gz to another machine, under a
   name with the date, since the next backup replaces it.

       (umask 077 && tar -czf backup.new -C data .) && sync &&
         mv backup.new backup.tar.gz && sync && echo saved

   **To restore,** put the backup here as backup.tar.gz, and run this instead. It prints `restored`,
   and keeps the old folder as `replaced`, inside a new one whose name begins with `restore.`. If the
   backup was cut short or damaged, it fails and leaves `data` alone.

       aside=$(mktemp -d restore.XXXXXX) && mkdir "$aside/data" &&
         tar -xzf backup.tar.gz -C "$aside/data" &&
         { [ ! -e data ] || mv data "$aside/replaced"; } &&
         mv "$aside/data" data && sync && echo restored

3. **Start the server.** It prints `listening on` and its address when it's ready.

       DATA_THERE=1 tmp/main --listen 127.0.0.1:7000 --data data & server=$!

A restore loses every report that came after the backup, so have the crews send those again. Then
have the office pull again from 0, or it may miss courses without warning.

## A session
Connect with `nc 127.0.0.1 7000`, and type what follows each `>`.

    > OPEN mt-rose 2027-01-07 3
    OK unsampled=1,2,3 resample=-
    > SAMPLE mt-rose 2027-01-07 1 1500 1420 2780 2250 1117
    OK unsampled=2,3 resample=- point_water_mm=474.5
    > SAMPLE mt-rose 2027-01-07 2 1600 1300 2700 2250 1117
    RESAMPLE point=2 min_core_mm=1440
    > LOST mt-rose 2027-01-07 3
    OK unsampled=- resample=2
    > SAMPLE mt-rose 2027-01-07 2 1600 1510 2830 2250 1117
    COMPLETE depth_mm=1550.0 water_mm=496.9 density_kg_m3=321 valid=2 lost=1 point_water_mm=519.2
    > FINISHED 0
    OK count=1
    number=1 course=mt-rose date=2027-01-07 depth_mm=1550.0 water_mm=496.9 density_kg_m3=321 valid=2 lost=1
    > CORRECT mt-rose 2027-01-07 3 1 1400 1330 2750 2250 1117
    COMPLETE depth_mm=1500.0 water_mm=480.4 density_kg_m3=320 valid=3 lost=0 point_water_mm=447.6
    > HISTORY mt-rose 2027-01-07 3
    OK count=2
    point=3 version=1 state=lost
    point=3 version=2 state=valid depth_mm=1400 core_mm=1330 weight_g=2750 tare_g=2250 area_mm2=1117 water_mm=447.6 density_kg_m3=320
    > FINISHED 1
    OK count=1
    number=2 course=mt-rose date=2027-01-07 depth_mm=1500.0 water_mm=480.4 density_kg_m3=320 valid=3 lost=0 replaces=1

## The protocol
A *survey* is one course on one date, and any number of crews may report to it.

| Request | What it does |
|-|-|
| `OPEN course date points` | Starts a survey, or joins one that has the same number of points |
| `SAMPLE course date point depth core weight tare area` | Reports a point. `weight` is the tube with its core, `tare` is the empty tube, and `area` is its cutter's |
| `LOST course date point` | Gives up on a point that has no valid sample |
| `CORRECT course date point version depth core weight tare area` | Replaces that version of a point with a sample |
| `CORRECT course date point version LOST` | Replaces it with a mark of lost |
| `RECOUNT course date old new` | Changes a survey's number of points from `old` to `new` |
| `STATUS course date` | Says what a survey still needs, or its results |
| `POINTS course date` | Lists each point's current version |
| `HISTORY course date point` | Lists a point's versions, from 1 |
| `FINISHED number` | Lists up to 100 of the office's rows after that one. Begin with 0, and then send the last number that you got, until the count is 0 |

A course's name is up to 64 of `a-z`, `0-9` and `-`, and it has up to 1,000 points, numbered from 1.
Lengths are whole millimetres (up to 100,000), weights are whole grams (up to 1,000,000), and an
area is whole square millimetres (up to 10,000, and a Federal sampler's is 1117).

| Reply | What it means |
|-|-|
| `OK …` | The survey is open, and these points still need a sample or a resample |
| `OK count=N` | The list that was asked for is on the next N lines |
| `RESAMPLE …` | The core was short and won't be used. `min_core_mm` is the shortest that would do at that depth |
| `COMPLETE …` | These are the survey's results. A dash is a figure that doesn't exist, as when every point is lost |
| `ERR name advice` | The request was refused. src/rejection.stet lists the names |

Where the snow is 300 mm deep or more, a sample under 20 kg/m3 gets `ERR light`. Check its weight
and tare, and send the right ones. That density is the weight less the tare, over the depth (not the
core's length) times the area, with no rounding, and exactly 20 is accepted. Under 300 mm there's no
floor, since a dusting may be too light for the scale, so a tare that's typed twice there is averaged
as no water. A short core gets `RESAMPLE` whatever it weighs.

A sample with an area over 10,000 mm2 gets `ERR area`, just before that check. **A wrong area within
the limit may go unnoticed,** and is then averaged, so check `point_water_mm` in the reply. A short
core gets `RESAMPLE` with any area from 1 to 100,000. A sample that an earlier build saved with an
area over the limit stays valid, and can be sent again, until it's corrected.

A report is on disk before it's acknowledged. If you get `ERR down` or no reply, send the same line
again, which is always safe. Any other error means that the line changed nothing. The server closes
the connection after `ERR unknown` (which a blank line gets too), `ERR long` (a line over 1,024
bytes), `ERR incomplete`, `ERR busy` (too many connections), 30 minutes of silence, or a line that
takes over a minute to arrive.

**End every line with a newline, even the last, and read one reply for each before you close.** A
last line with no newline may have been cut off, so it isn't run. A client that has closed only its
sending side gets `ERR incomplete` for it, after the earlier lines' replies. One that closes without
reading may have only some of its lines run, and can't tell which.

When the disk is full, only a report that has something new to save gets `ERR full`. A repeat or a
refusal gets the reply that it would with room, with one exception. If the disk was full at startup,
or filled before the server had acknowledged any report since then, it may not be sure that the data
it read is safe from a power failure. A line that it would acknowledge then gets `ERR down`. `STATUS`
and `POINTS` still show what the server has, so check there before going back to a point, and send
the line again once there's room.

## Corrections
A point is at version 0 until its first valid sample or mark of lost, which is version 1, and each
later change adds one. Its state is `unsampled`, `resample`, `lost` or `valid`. Only a valid row has
numbers, and its density is its rounded water over its depth, or a dash at depth 0.

Read the version from `POINTS`, and give it to `CORRECT`. The first of these applies:
1. If the version isn't from 1 to the point's current one, the reply is `ERR version`.
2. If the point already holds what's sent, or the core is short and the point is waiting for a
   resample, nothing changes, and the reply is as in 4.
3. If the version isn't the current one, the reply is `ERR stale`. Read the point back first.
4. Numbers get a first sample's checks. What passes, or `LOST`, becomes the next version, and gets
   the reply that `SAMPLE` or `LOST` would. So a short core gets `RESAMPLE`, and the survey is open
   until that point is settled again.

A `SAMPLE` or `LOST` that matches a replaced version gets `ERR stale`, unless the point holds that
again. Only `CORRECT` goes back to an earlier value.

The office gets a row when a survey first finishes, and another whenever a new version or a new number
of points leaves it complete or reopens it. A row that reopens it has `state=withdrawn` in place of
results. Each later row ends with `replaces=N`, the number of that survey's previous row. **File only
a survey's last row.** No row changes once it's listed.

## Recounts
If `OPEN` gave the wrong number of points, send `RECOUNT`, whether or not the survey has finished.
The first of these applies, and a success gets the reply that `STATUS` would:
1. If both numbers are the survey's, or the line repeats its latest recount, nothing changes.
2. If `old` isn't the survey's number, the reply is `ERR conflict`.
3. If the survey has gone from `old` to `new` before, the reply is `ERR conflict` too, since the line
   may be a late repeat. If you mean it, go by way of another number.
4. If it would drop a point that's valid or waiting for a resample, the reply is `ERR sampled`. If
   you mean it, mark those points lost first, which takes `CORRECT` at one that's valid or has been
   lost before. Then send the same line again.
5. Points are added at the end or dropped from the end, and `OPEN` then needs the new number.

A dropped point isn't in `POINTS` or the results, and a report to it gets `ERR point`. But what it
held is kept. `HISTORY` lists any versions that it has, and if a later recount adds it again, it comes
back as it was. Any other added point is unsampled. A recount that an earlier build saved stands,
even if it dropped a valid sample or a request for a resample.

## What's proved
A survey's progress and results go by the points that it has now, and not by those that were dropped.

**Samples and results**
- No survey holds a core that's under 90% of its depth.
- No new sample is valid if it's 300 mm deep or more and under 20 kg/m3, or if its area is over
  10,000 mm2. One that's already in the saved data is still averaged, until it's corrected.
- A survey is complete exactly when no point is unsampled or waiting for a resample. Until then, its
  `unsampled` and `resample` lists have just the points in those states, once each and in order.
- A point's water equivalent is its grams over its cutter's area, to the nearest tenth of a
  millimetre, with halves rounded up.
- A point's density is its rounded water over its depth, with halves rounded up.
- A course's depth and water equivalent are the means of the points whose current versions are
  valid, and its density is their total water over their total depth. All go by the points' rounded
  water, and round halves up.
- A course never has more water than snow, and its water equivalent is between its driest and its
  wettest valid point's.

**Reports**
- A report changes only the survey with its course and date, and a sample, a mark of lost or a
  correction changes only its own point.
- A report that the rules below refuse changes nothing. One that they accept can still get `ERR down`,
  and may then have been saved, or `ERR full`. That `ERR full` saves nothing is only tested.
- `OPEN` is accepted unless the survey has a different number of points.
- A point that's unsampled or waiting for a resample accepts any short core. It accepts `LOST` unless
  it has been lost before. It accepts any other `SAMPLE`, unless:
  - the core is longer than the depth, the weight is under the tare, or there's more water than snow,
  - the area is over 10,000 mm2,
  - the snow is 300 mm deep or more and under 20 kg/m3, or
  - the point has held those very numbers before.
- A valid point accepts a `SAMPLE` with the very same numbers, whatever they are, and no other.
- `CORRECT` is accepted just when cases 2 and 4 under Corrections say, and the point then holds what
  was sent.
- `RECOUNT` is accepted just when cases 1 and 5 under Recounts say, and the survey then has the new
  number of points. Nothing else changes that number. A dropped point accepts no report.
- No new recount, nor any other change, drops a point that's valid or waiting for a resample. A survey
  that owes a resample can only be finished by a report on that very point.
- An accepted sample, even by `CORRECT`, is answered with a resample request exactly when its core
  is short. The request has that point, and the shortest core that would do. A valid sample is
  answered with its own water equivalent, and its survey's progress.
- An accepted report that's sent again changes nothing, whatever other reports came in between. If
  none did, it gets the same answer. Otherwise it may be refused, though it was saved the first time.
- A report that leaves its survey as it was has nothing to save, and so an accepted one that's sent
  again never has. That only a report with something to save gets `ERR full` is only tested.
- The one task that saves reports accepts each only after the store says that its save succeeded, or
  else if it changes nothing in data that's known to be on disk. Knowing that is only tested.

**Versions**
- A valid or lost point changes only by a `CORRECT` that names its current version.
- A recount changes no point, whether it stays, is dropped or comes back. One that the survey has
  never had is added unsampled.
- Each change to a point adds one to its version, except for a short core at version 0.
- No change alters or removes any version of any point, even a dropped one. That's also checked on
  every change, and nothing is saved if it's broken.
- `POINTS` has each point's current version, and `HISTORY` has all of one point's, in order.

**The office**
- A survey gets one row, with the next number, for each change that leaves it complete or reopens
  it, and at no other time. That's also checked on every change.
- A row never changes once it's listed. A survey's later rows each name its previous one.
- Every complete survey is listed. A listed survey's last row has the results that `STATUS` gives,
  or withdraws the survey if it's open again.
- `STATUS`, `POINTS` and a survey's last row go by the same number of points.
- A page has the next 100 rows, or all that are left. So pulling from 0 until a page is empty gets
  every row exactly once.

**Where the proofs stop.** They start from a request that has been parsed, and end at an answer that
has yet to be put into words and sent. They assume that Stet's store keeps what it has saved. The
rules on the office's rows and on version numbers also assume that only this server, or an earlier
build of it, has written the data. That isn't checked at startup, and after a crash the server may not
notice that a data file has been cut short.

## What's only tested
- Reading a line, carrying the request to the store and its answer back to the right crew, the words
  and digits of replies, which `ERR` a refusal gets, and the log. A plain model checks the replies
  to random requests, on several courses, dates and tubes, and across restarts.
- That concurrent crews' replies match some one-at-a-time order.
- That acknowledged reports survive a crash, a power failure or a bad disk, that a correction or a
  recount is saved together with its row, and that a report can be sent again after one, or while
  the disk is full, even after a restart.
- That an earlier build's files open and keep their rows, even with a sample or a recount in them that
  would now be refused.
- The steps for a backup and a restore, which test/backup.py reads from this file and runs.
- That a last line with no newline gets `ERR incomplete` and isn't run, wherever it's cut off.
- The limits on a line's length, on silence, on slow lines and on the number of connections.
