// What the server logs as it takes reports.
import server/scenarios { checkpoint }
import ../main { with_server }
import ./helpers { one_point_results, point_1_sample, restart, send }

with scenarios

test "each resample request is logged, and each completed course is logged once" {
  with_server(() => {
    _ = send("ann", "OPEN rose 2027-01-07 1")
    since = checkpoint()
    _ = send("ann", "SAMPLE rose 2027-01-07 1 9000 100 2300 2250 1117")
    for _ in 0..2 {
      _ = send("ann", "SAMPLE rose 2027-01-07 1 1500 1420 2780 2250 1117")
    }

    _ = send("ann", "SAMPLE rose 2027-01-07 1 9000 100 2300 2250 1117")
    expect since.log_lines() == [
      `info: resample requested course="rose" date="2027-01-07" point=1`,
      `info: course complete course="rose" date="2027-01-07" results="depth_mm=1500.0 water_mm=474.5 density_kg_m3=316 valid=1 lost=0" number=1`,
    ]

    restart(:stop)
    expect send("bo", "OPEN rose 2027-01-07 1").starts_with("COMPLETE ")
    expect since.log_lines().count(line => line.contains("course complete")) == 1
  })
}

test "each correction that makes a version is logged once, and so is each new row" {
  with_server(() => {
    _ = send("ann", "OPEN rose 2027-01-07 1")
    _ = send("ann", "LOST rose 2027-01-07 1")
    since = checkpoint()
    for _ in 0..2 {
      _ = send("ann", "CORRECT rose 2027-01-07 1 1 1500 1420 2780 2250 1117")
    }

    expect send("ann", "CORRECT rose 2027-01-07 1 1 LOST").starts_with("ERR stale ")
    for _ in 0..2 {
      _ = send("ann", "CORRECT rose 2027-01-07 1 2 1500 1240 2780 2250 1117")
    }

    _ = send("ann", "SAMPLE rose 2027-01-07 1 1500 1430 2780 2250 1117")

    rose = `course="rose" date="2027-01-07"`
    expect since.log_lines() == [
      "info: point corrected {rose} point=1 version=2",
      "info: course complete {rose} results=\"{one_point_results}\" number=2 replaces=1",
      "info: point corrected {rose} point=1 version=3",
      "info: resample requested {rose} point=1",
      "info: course withdrawn {rose} number=3 replaces=2",
      "info: resample requested {rose} point=1",
      "info: course complete {rose} results=\"{one_point_results}\" number=4 replaces=3",
    ]
  })
}

test "each recount that changes the number is logged once, before its row" {
  with_server(() => {
    _ = send("ann", "OPEN rose 2027-01-07 3")
    _ = send("ann", point_1_sample)
    since = checkpoint()
    for numbers in ["3 3", "4 2", "3 2", "3 2", "2 1", "2 1", "1 3", "3 2"] {
      _ = send("ann", "RECOUNT rose 2027-01-07 {numbers}")
    }

    rose = `course="rose" date="2027-01-07"`
    expect since.log_lines() == [
      "info: survey recounted {rose} old=3 new=2",
      "info: survey recounted {rose} old=2 new=1",
      "info: course complete {rose} results=\"{one_point_results}\" number=1",
      "info: survey recounted {rose} old=1 new=3",
      "info: course withdrawn {rose} number=2 replaces=1",
    ]
  })
}
