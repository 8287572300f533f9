# Snow Tube Sampling Line

This server takes snow tube samples from hydrology crews over TCP, one line each. It converts each
sample to water equivalent, asks at once for a resample if the core is too short, and gives a
course's averages when it's complete. Crews can correct what they sent, and the district office
pulls the finished courses for its season files.

## A first survey
Build the server and start it. It has no sign-in and no encryption, so **listen only on the
district's own network.**

    stet build
    tmp/main --listen 127.0.0.1:7000 --data data

In another terminal, connect with `nc 127.0.0.1 7000` or `curl -sN telnet://127.0.0.1:7000`, and
type what follows each `>`. This crew opens a course of three points, resamples the second and gives
up on the third. A sample's numbers are its point, depth, core length, weight, tare and cutter area.
The office then pulls the course, and later the crew's correction.

    > OPEN mt-rose 2027-01-07 3
    OK unsampled=1,2,3 resample=-
    > SAMPLE mt-rose 2027-01-07 1 1500 1420 2780 2250 1117
    OK unsampled=2,3 resample=- point_water_mm=474.5
    > SAMPLE mt-rose 2027-01-07 2 1600 1300 2700 2250 1117
    RESAMPLE point=2 min_core_mm=1440
    > LOST mt-rose 2027-01-07 3
    OK unsampled=- resample=2
    > SAMPLE mt-rose 2027-01-07 2 1600 1510 2830 2250 1117
    COMPLETE depth_mm=1550.0 water_mm=496.9 density_kg_m3=321 valid=2 lost=1 point_water_mm=519.2
    > FINISHED 0
    OK count=1
    number=1 course=mt-rose date=2027-01-07 depth_mm=1550.0 water_mm=496.9 density_kg_m3=321 valid=2 lost=1
    > CORRECT mt-rose 2027-01-07 3 1 1400 1330 2750 2250 1117
    COMPLETE depth_mm=1500.0 water_mm=480.4 density_kg_m3=320 valid=3 lost=0 point_water_mm=447.6
    > HISTORY mt-rose 2027-01-07 3
    OK count=2
    point=3 version=1 state=lost
    point=3 version=2 state=valid depth_mm=1400 core_mm=1330 weight_g=2750 tare_g=2250 area_mm2=1117 water_mm=447.6 density_kg_m3=320
    > FINISHED 1
    OK count=1
    number=2 course=mt-rose date=2027-01-07 depth_mm=1500.0 water_mm=480.4 density_kg_m3=320 valid=3 lost=0 replaces=1

## The protocol
A *survey* is one course on one date, and any number of crews may report to it.

| Request | What it does |
|-|-|
| `OPEN course date points` | Starts a survey, or joins one that has the same number of points |
| `SAMPLE course date point depth core weight tare area` | Reports a point. `weight` is the tube with its core, `tare` is the empty tube, and `area` is its cutter's |
| `LOST course date point` | Gives up on a point that has no valid sample |
| `CORRECT course date point version depth core weight tare area` | Replaces that version of a point with a sample |
| `CORRECT course date point version LOST` | Replaces it with a mark of lost |
| `RECOUNT course date old new` | Changes a survey's number of points from `old` to `new` |
| `STATUS course date` | Says what a survey still needs, or its results |
| `POINTS course date` | Lists each point's current version |
| `HISTORY course date point` | Lists a point's versions, from 1 |
| `FINISHED number` | Lists up to 100 of the office's rows after that one |

A course's name is up to 64 of `a-z`, `0-9` and `-`, and it has up to 1,000 points, numbered from 1.
Lengths are whole millimetres (up to 100,000), and weights are whole grams (up to 1,000,000). An area
is whole square millimetres (1 to 100,000, with a lower limit for a new valid sample), and a Federal
sampler's is 1117.

| Reply | What it means |
|-|-|
| `OK …` | The survey is open, and these points still need a sample or a resample |
| `OK count=N` | The list that was asked for is on the next N lines |
| `RESAMPLE …` | The core was short and won't be used. `min_core_mm` is the shortest that would do at that depth |
| `COMPLETE …` | Every point is valid or lost, and these are the results. A dash is a figure that doesn't exist, as when every point is lost |
| `ERR name advice` | The request was refused. src/rejection.stet lists the names |

A report is on disk before it's acknowledged. If you get `ERR down` or no reply, it may or may not
have been saved, so send the same line again, which is always safe. Any other error means that the
line changed nothing.

**End every line with a newline, even the last, and read one reply for each before you close.** A
last line with no newline may have been cut off, so it isn't run. A client that has closed only its
sending side gets `ERR incomplete` for it, after the earlier lines' replies. One that closes without
reading may have only some of its lines run, and can't tell which.

The server closes the connection after `ERR unknown` (which a blank line gets too), `ERR long` (a line
over 1,024 bytes), `ERR incomplete`, `ERR busy` (too many connections), 30 minutes of silence, or a
line that takes over a minute to arrive.

### Samples
A core under 90% of the snow's depth is *short*. At a point that still needs a visit, it gets
`RESAMPLE` whatever its weight and area. Any other new sample there is valid, unless it gets one of
these errors:

| Error | Why |
|-|-|
| `overlong` | The core is longer than the snow is deep |
| `underweight` | The weight is under the tare |
| `overweight` | There's more water than snow |
| `area` | The area is over 10,000 mm2 |
| `light` | The snow is 300 mm deep or more, and under 20 kg/m3. That density is the weight less the tare, over the depth times the area, with no rounding |

**A wrong area within the limit may go unnoticed,** and so may a tare that's typed twice in snow under
300 mm, where a dusting may really be too light for the scale. Either is then averaged, so check
`point_water_mm` in the reply.

A valid or lost point accepts a repeat of what it holds, and any other change takes `CORRECT`.

A point's water equivalent is its snow's grams over its cutter's area, to a tenth of a millimetre,
and its density is that water over its depth. A course's depth and water equivalent are the means of
its valid points, and its density is their total water over their total depth. Every figure goes by
the points' rounded water, and rounds halves up.

### Corrections
A point's state is `unsampled`, `resample`, `lost` or `valid`. It's at version 0 until its first valid
sample or mark of lost, which is version 1, and each later change adds one. Read the version from
`POINTS`, and give it to `CORRECT`, even in a finished survey. The first of these applies:
1. If the version isn't from 1 to the point's current one, the reply is `ERR version`.
2. If the point already holds what's sent, or the core is short and the point is waiting for a
   resample, the line is acknowledged and nothing changes.
3. If the version isn't the current one, the reply is `ERR stale`. Read the point back first.
4. Numbers get a first sample's checks. What passes, or `LOST`, becomes the next version, and gets
   the reply that `SAMPLE` or `LOST` would. So a short core reopens the survey.

A `SAMPLE` or `LOST` that matches a replaced version may be a late repeat, so it gets `ERR stale`,
unless the point holds that again. Only `CORRECT` goes back to an earlier value.

### Recounts
If `OPEN` gave the wrong number of points, send `RECOUNT`, whether or not the survey has finished.
The first of these applies, and a success gets the reply that `STATUS` would:
1. If both numbers are the survey's, or the line repeats its latest recount, nothing changes.
2. If `old` isn't the survey's number, the reply is `ERR conflict`.
3. If the survey has gone from `old` to `new` before, the reply is `ERR conflict` too, since the line
   may be a late repeat. If you mean it, go by way of another number.
4. If it would drop a point that's valid or waiting for a resample, the reply is `ERR sampled`. If
   you mean it, mark those points lost, and then send the same line again.
5. Points are added at the end or dropped from the end, and `OPEN` then needs the new number.

A dropped point isn't in `POINTS`, the progress or the results, and a report to it gets `ERR point`.
But `HISTORY` still lists its versions, and if a later recount adds it again, it comes back as it
was. Any other added point is unsampled.

### The office's list
The office begins with `FINISHED 0`, and then sends the last number that it got, until the count is 0.
It gets a row when a survey first finishes, and another whenever a new version or a new number of
points leaves it complete or reopens it. A row that reopens it has `state=withdrawn` in place of
results. Each later row ends with `replaces=N`, the number of that survey's previous row. No row
changes once it's listed, so **file only a survey's last row.**

### Withdrawing a survey with a mistyped name or date
A survey can't be renamed or removed. If it has finished, add a point that nobody has reported, and
leave that unsampled for good. For a survey of one point that was dated 2072 by mistake, send
`RECOUNT rose 2072-01-07 1 2`. The office gets a row that withdraws it, and you can then open the
survey under the right name and date, and send its samples again.

## Running the server
The server keeps its data in the folder that `--data` names. If that's missing, it starts with no
data, so after the first run set `DATA_THERE=1` to have it refuse instead.

| Exit code | What it means |
|-|-|
| 0 | It was told to stop, and stopped cleanly |
| 2 | An option is wrong, or `DATA_THERE=1` is set and the data is missing |
| 3 | Another server is using the data folder |
| 4 | The data is damaged |
| 1 | Anything else failed, such as listening on the port |

It logs resample requests, corrections, recounts and the office's new rows to standard error. Lines
may be left out of the log, by a crash or if its reader falls behind, so `FINISHED` and `HISTORY` are
the record.

When the disk is full, only a report that has something new to save gets `ERR full`. Any other line
gets the reply that it would with room, with one exception. If the disk was full at startup, or
filled before the server had acknowledged any report since then, it may not be sure that the data
it read is safe from a power failure. A line that it would acknowledge then gets `ERR down`. `STATUS`
and `POINTS` still show what the server has, so check there before going back to a point, and send
the line again once there's room.

An earlier build's data opens as it is. A saved sample that would now get `ERR area` or `ERR light`
stays valid, and can be sent again, until it's corrected. A saved recount stands, whatever it dropped.
Once the data holds a correction or a recount, a build without that command refuses to start on it.

## Backing up and restoring
**Never copy, move or replace the data folder unless the server has stopped cleanly,** which means
that it exited with code 0. A running server may acknowledge reports into a folder that has been
replaced, and those are gone after a restart. A copy of a running or killed server's folder may be
incomplete, and the server may then start on it with reports missing and no warning.

Run these steps in one shell, in the folder that holds `data` and `tmp`. They assume that the server
was started there by step 3, which on the very first run goes without `DATA_THERE=1`.

1. **Stop the server.** Go on only if this prints `stopped`. If the server was killed or has crashed,
   start it by step 3, and then stop it again. If it can't start because its data is damaged or
   missing, make sure that no server is running, and go on to restore.

       kill "$server" && wait "$server" && echo stopped

2. **To back up,** run this. Once it prints `saved`, copy backup.tar.gz to another machine, under a
   name with the date, since the next backup replaces it.

       (umask 077 && tar -czf backup.new -C data .) && sync &&
         mv backup.new backup.tar.gz && sync && echo saved

   **To restore,** put the backup here as backup.tar.gz, and run this instead. It prints `restored`,
   and keeps the old folder as `replaced`, inside a new one whose name begins with `restore.`. If the
   backup was cut short or damaged, it fails and leaves `data` alone.

       aside=$(mktemp -d restore.XXXXXX) && mkdir "$aside/data" &&
         tar -xzf backup.tar.gz -C "$aside/data" &&
         { [ ! -e data ] || mv data "$aside/replaced"; } &&
         mv "$aside/data" data && sync && echo restored

3. **Start the server.** It prints `listening on` and its address when it's ready.

       DATA_THERE=1 tmp/main --listen 127.0.0.1:7000 --data data & server=$!

A restore loses every report that came after the backup, so have the crews send those again. Then
have the office pull again from 0, or it may miss courses without warning.

## What's proved
`stet prove` proves these for every request:
- Unless its save fails, a report is accepted just when the protocol's rules say. It then makes the
  change that they describe, in its own survey and no other. A sample, a mark of lost or a correction
  changes only its own point, and a recount changes none. A report that the rules refuse changes nothing.
- A short core is never averaged, and an accepted one is answered with its point and the shortest core
  that would do. Only a report on that very point lets the survey finish.
- No new valid sample breaks the limit on area or on density.
- A survey's progress, its results and each point's figures are as described above. A course never has
  more water than snow, and its water equivalent is between its driest and its wettest valid point's.
- Versions are numbered as described, `POINTS` and `HISTORY` list them in order, and no change alters
  or removes one, even at a dropped point.
- An accepted report that's sent again has nothing to save, whatever other reports came in between.
  If none did, it gets the same answer. Otherwise it may be refused, though it was saved the first time.
- The office's rows are added as described, and pulling from 0 gets each exactly once. Every complete
  survey is listed. A listed survey's last row agrees with `STATUS`, and goes by the same number of
  points as `POINTS`.
- A report is acknowledged only after the store says that its save succeeded, or else if it changes
  nothing in data that's known to be on disk. Knowing that is only tested.

Every change is also checked as it runs, and isn't saved if it would lose a version, change a row, or
add the wrong number of rows.

The proofs start from a request that has been parsed, and end at an answer that has yet to be put
into words and sent. They assume that Stet's store keeps what it has saved. Those on the office's
rows and on version numbers also assume that only this server, or an earlier build of it, has written
the data. That isn't checked at startup, and after a crash the server may not notice that a data file
has been cut short.

## What's only tested
`stet test --scripts` tests these:
- Lines are read, and replies are worded and sent to the right crew, as described above. That includes
  which `ERR` a refusal gets, and the limits on lines, silence and connections. A plain model checks
  the replies to random requests, and across restarts.
- Concurrent crews' replies match some order of handling them one at a time.
- Acknowledged reports survive a crash, a power failure or a bad disk, a correction or a recount is
  saved together with its row, and a report can be sent again afterward.
- A full disk gets the replies that are described above, and `ERR full` saves nothing.
- The log has the right lines, the exit codes are as listed, and earlier builds' data opens.
- The first survey and the steps for a backup and a restore work as shown. The tests read them from
  this file.
