// Reading points back, and correcting them.
import server/scenarios { close }
import ../main { with_server }
import ./helpers { expect_session, one_point_completed, one_point_results, restart, send }

with scenarios

pub const reading_back = """
  > OPEN R 3
  OK unsampled=1,2,3 resample=-
  > SAMPLE R 1 1500 1420 2780 2250 1117
  OK unsampled=2,3 resample=- point_water_mm=474.5
  > SAMPLE R 2 1600 1300 2700 2250 1117
  RESAMPLE point=2 min_core_mm=1440
  > POINTS R
  OK count=3
  point=1 version=1 state=valid depth_mm=1500 core_mm=1420 weight_g=2780 tare_g=2250 area_mm2=1117 water_mm=474.5 density_kg_m3=316
  point=2 version=0 state=resample
  point=3 version=0 state=unsampled
  > HISTORY R 2
  OK count=0
  > CORRECT R 2 0 LOST
  ERR version
  > CORRECT R 2 1 LOST
  ERR version
  """

test "a point is at version 0 until its first valid sample or mark of lost" {
  with_server(() => {
    expect_session(reading_back)
    expect_session("""
      > LOST R 2
      OK unsampled=3 resample=-
      > HISTORY R 2
      OK count=1
      point=2 version=1 state=lost
      > HISTORY R 4
      ERR point
      > HISTORY A 1
      ERR missing
      > POINTS A
      ERR missing
      """)
  })
}

test "a correction has to name the current version, unless the point already holds it" {
  with_server(() => {
    expect_session(reading_back)
    expect_session("""
      > CORRECT R 1 1 1500 1420 2790 2250 1117
      OK unsampled=3 resample=2 point_water_mm=483.4
      > CORRECT R 1 1 LOST
      ERR stale
      > CORRECT R 1 2 1500 1240 2790 2250 1117
      RESAMPLE point=1 min_core_mm=1350
      > CORRECT R 1 1 1000 10 0 2250 1117
      RESAMPLE point=1 min_core_mm=900
      > SAMPLE R 1 1400 1240 2790 2250 1117
      RESAMPLE point=1 min_core_mm=1260
      > CORRECT R 1 3 1500 1420 2780 2250 1117
      OK unsampled=3 resample=2 point_water_mm=474.5
      > HISTORY R 1
      OK count=4
      point=1 version=1 state=valid depth_mm=1500 core_mm=1420 weight_g=2780 tare_g=2250 area_mm2=1117 water_mm=474.5 density_kg_m3=316
      point=1 version=2 state=valid depth_mm=1500 core_mm=1420 weight_g=2790 tare_g=2250 area_mm2=1117 water_mm=483.4 density_kg_m3=322
      point=1 version=3 state=resample
      point=1 version=4 state=valid depth_mm=1500 core_mm=1420 weight_g=2780 tare_g=2250 area_mm2=1117 water_mm=474.5 density_kg_m3=316
      """)
  })
}

test "a correction's checks are of its survey, its point, its version and then its numbers" {
  with_server(() => {
    expect_session(reading_back)
    _ = send("ann", "CORRECT rose 2027-01-07 1 1 LOST")
    overlong = "1500 1501 2780 2250 1117"
    for (arguments, name) in [
      ("A 4 x {overlong}", "missing"),
      ("R 4 x {overlong}", "point"),
      ("R 1 x {overlong}", "version"),
      ("R 1 -1 LOST", "version"),
      ("R 1 18446744073709551618 LOST", "version"),
      ("R 1 3 {overlong}", "version"),
      ("R 1 1 {overlong}", "stale"),
      ("R 1 2 {overlong}", "overlong"),
      ("R 1 2 1500 1420 2249 2250 1117", "underweight"),
      ("R 1 2 1500 1420 27800 2250 1117", "overweight"),
      ("R 1 2 1500 1420 2250 2250 1117", "light"),
    ] {
      expect_session("> CORRECT {arguments}\nERR {name}")
    }

    expect send("ann", "HISTORY rose 2027-01-07 1").starts_with("OK count=2\n")
  })
}

test "a late SAMPLE or LOST can't bring back what a correction replaced" {
  with_server(() => {
    expect_session(reading_back)
    expect_session("""
      > CORRECT R 1 1 LOST
      OK unsampled=3 resample=2
      > SAMPLE R 1 1500 1420 2780 2250 1117
      ERR stale
      > LOST R 1
      OK unsampled=3 resample=2
      > CORRECT R 1 2 1500 1240 2780 2250 1117
      RESAMPLE point=1 min_core_mm=1350
      > SAMPLE R 1 1500 1420 2780 2250 1117
      ERR stale
      > LOST R 1
      ERR stale
      > SAMPLE R 2 1500 1420 2780 2250 1117
      OK unsampled=3 resample=1 point_water_mm=474.5
      > CORRECT R 1 3 1500 1420 2780 2250 1117
      OK unsampled=3 resample=- point_water_mm=474.5
      > SAMPLE R 1 1500 1420 2780 2250 1117
      OK unsampled=3 resample=- point_water_mm=474.5
      > SAMPLE R 1 1500 1240 2780 2250 1117
      ERR settled
      """)
  })
}

// ## Finished surveys

const typo_in_finished_survey = """
  > SAMPLE R 2 1600 1510 3730 2250 1117
  OK unsampled=3 resample=- point_water_mm=1325.0
  > LOST R 3
  COMPLETE depth_mm=1550.0 water_mm=899.8 density_kg_m3=580 valid=2 lost=1
  > CORRECT R 2 1 1600 1510 2830 2250 1117
  COMPLETE depth_mm=1550.0 water_mm=496.9 density_kg_m3=321 valid=2 lost=1 point_water_mm=519.2
  > FINISHED 0
  OK count=2
  number=1 course=rose date=2027-01-07 depth_mm=1550.0 water_mm=899.8 density_kg_m3=580 valid=2 lost=1
  number=2 course=rose date=2027-01-07 depth_mm=1550.0 water_mm=496.9 density_kg_m3=321 valid=2 lost=1 replaces=1
  """

const repeats_and_refusals = """
  > CORRECT R 2 1 1600 1510 2830 2250 1117
  COMPLETE depth_mm=1550.0 water_mm=496.9 density_kg_m3=321 valid=2 lost=1 point_water_mm=519.2
  > CORRECT R 2 2 1600 1510 2830 2250 1117
  COMPLETE depth_mm=1550.0 water_mm=496.9 density_kg_m3=321 valid=2 lost=1 point_water_mm=519.2
  > SAMPLE R 2 1600 1510 2830 2250 1117
  COMPLETE depth_mm=1550.0 water_mm=496.9 density_kg_m3=321 valid=2 lost=1 point_water_mm=519.2
  > CORRECT R 2 3 1600 1510 2830 2250 1117
  ERR version
  > CORRECT R 2 1 1600 1510 2840 2250 1117
  ERR stale
  > SAMPLE R 2 1600 1510 3730 2250 1117
  ERR stale
  > SAMPLE R 2 1600 1510 2840 2250 1117
  ERR settled
  > CORRECT R 2 2 1600 1510 2250 2250 1117
  ERR light
  > CORRECT R 2 2 1600 1601 2830 2250 1117
  ERR overlong
  > FINISHED 2
  OK count=0
  """

const lost_and_found = """
  > CORRECT R 3 1 1400 1330 2750 2250 1117
  COMPLETE depth_mm=1500.0 water_mm=480.4 density_kg_m3=320 valid=3 lost=0 point_water_mm=447.6
  > LOST R 3
  ERR stale
  > CORRECT R 3 2 LOST
  COMPLETE depth_mm=1550.0 water_mm=496.9 density_kg_m3=321 valid=2 lost=1
  > CORRECT R 3 1 1400 1330 2750 2250 1117
  ERR stale
  > FINISHED 2
  OK count=2
  number=3 course=rose date=2027-01-07 depth_mm=1500.0 water_mm=480.4 density_kg_m3=320 valid=3 lost=0 replaces=2
  number=4 course=rose date=2027-01-07 depth_mm=1550.0 water_mm=496.9 density_kg_m3=321 valid=2 lost=1 replaces=3
  """

const reopening = """
  > CORRECT R 1 1 1500 1240 2780 2250 1117
  RESAMPLE point=1 min_core_mm=1350
  > CORRECT R 1 1 1500 1240 2780 2250 1117
  RESAMPLE point=1 min_core_mm=1350
  > SAMPLE R 1 1500 1420 2780 2250 1117
  ERR stale
  > STATUS R
  OK unsampled=- resample=1
  > CORRECT R 2 2 1600 1520 2830 2250 1117
  OK unsampled=- resample=1 point_water_mm=519.2
  > SAMPLE R 1 1520 1450 2800 2250 1117
  COMPLETE depth_mm=1560.0 water_mm=505.8 density_kg_m3=324 valid=2 lost=1 point_water_mm=492.4
  > FINISHED 4
  OK count=2
  number=5 course=rose date=2027-01-07 state=withdrawn replaces=4
  number=6 course=rose date=2027-01-07 depth_mm=1560.0 water_mm=505.8 density_kg_m3=324 valid=2 lost=1 replaces=5
  """

const after_a_crash = """
  > FINISHED 0
  OK count=6
  number=1 course=rose date=2027-01-07 depth_mm=1550.0 water_mm=899.8 density_kg_m3=580 valid=2 lost=1
  number=2 course=rose date=2027-01-07 depth_mm=1550.0 water_mm=496.9 density_kg_m3=321 valid=2 lost=1 replaces=1
  number=3 course=rose date=2027-01-07 depth_mm=1500.0 water_mm=480.4 density_kg_m3=320 valid=3 lost=0 replaces=2
  number=4 course=rose date=2027-01-07 depth_mm=1550.0 water_mm=496.9 density_kg_m3=321 valid=2 lost=1 replaces=3
  number=5 course=rose date=2027-01-07 state=withdrawn replaces=4
  number=6 course=rose date=2027-01-07 depth_mm=1560.0 water_mm=505.8 density_kg_m3=324 valid=2 lost=1 replaces=5
  > HISTORY R 1
  OK count=3
  point=1 version=1 state=valid depth_mm=1500 core_mm=1420 weight_g=2780 tare_g=2250 area_mm2=1117 water_mm=474.5 density_kg_m3=316
  point=1 version=2 state=resample
  point=1 version=3 state=valid depth_mm=1520 core_mm=1450 weight_g=2800 tare_g=2250 area_mm2=1117 water_mm=492.4 density_kg_m3=324
  """

const before_first_finish = """
  > OPEN A 2
  OK unsampled=1,2 resample=-
  > LOST A 1
  OK unsampled=2 resample=-
  > CORRECT A 1 1 0 0 2250 2250 1117
  OK unsampled=2 resample=- point_water_mm=0.0
  > LOST A 2
  COMPLETE depth_mm=0.0 water_mm=0.0 density_kg_m3=- valid=1 lost=1
  > POINTS A
  OK count=2
  point=1 version=2 state=valid depth_mm=0 core_mm=0 weight_g=2250 tare_g=2250 area_mm2=1117 water_mm=0.0 density_kg_m3=-
  point=2 version=1 state=lost
  > FINISHED 6
  OK count=1
  number=7 course=alta date=2027-01-07 depth_mm=0.0 water_mm=0.0 density_kg_m3=- valid=1 lost=1
  > HISTORY A 3
  ERR point
  > POINTS peak 2027-01-07
  ERR missing
  > CORRECT A 1 2 GONE
  ERR arguments
  """

test "a finished survey is corrected, reopened and finished again, and the office hears of each" {
  with_server(() => {
    for session in [
      reading_back,
      typo_in_finished_survey,
      repeats_and_refusals,
      lost_and_found,
      reopening,
    ] {
      expect_session(session)
    }

    restart(:crash)
    close("ann")
    expect_session(after_a_crash)
    expect_session(before_first_finish)
  })
}

test "a correction gets a row even if it leaves the figures as they were" {
  with_server(() => expect_session("""
    > OPEN R 1
    OK unsampled=1 resample=-
    > SAMPLE R 1 1500 1420 2780 2250 1117
    {one_point_completed}
    > CORRECT R 1 1 1500 1430 2780 2250 1117
    {one_point_completed}
    > FINISHED 1
    OK count=1
    number=2 course=rose date=2027-01-07 {one_point_results} replaces=1
    """))
}
