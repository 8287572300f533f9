// Changing a survey's number of points.
import server/scenarios { checkpoint, close }
import ../main { with_server }
import ./corrections { reading_back }
import ./helpers {
  expect_session, one_point_results, point_1_sample, restart, send, two_point_results,
}

with scenarios

const too_many_points = """
  > OPEN R 12
  OK unsampled=1,2,3,4,5,6,7,8,9,10,11,12 resample=-
  > SAMPLE R 1 1500 1420 2780 2250 1117
  OK unsampled=2,3,4,5,6,7,8,9,10,11,12 resample=- point_water_mm=474.5
  > SAMPLE R 2 1600 1510 2830 2250 1117
  OK unsampled=3,4,5,6,7,8,9,10,11,12 resample=- point_water_mm=519.2
  > RECOUNT R 12 2
  COMPLETE {two_point_results}
  > FINISHED 0
  OK count=1
  number=1 course=rose date=2027-01-07 {two_point_results}
  """

const idle_recounts = """
  > RECOUNT R 12 2
  COMPLETE {two_point_results}
  > RECOUNT R 2 2
  COMPLETE {two_point_results}
  > RECOUNT R 12 3
  ERR conflict
  > RECOUNT R 2 0
  ERR points
  > RECOUNT R 1001 2
  ERR points
  > RECOUNT R 3
  ERR arguments
  > RECOUNT peak 2027-01-07 2 3
  ERR missing
  > OPEN R 12
  ERR conflict
  > OPEN R 2
  COMPLETE {two_point_results}
  > LOST R 3
  ERR point
  > FINISHED 1
  OK count=0
  """

const too_few_points = """
  > OPEN A 1
  OK unsampled=1 resample=-
  > SAMPLE A 1 1500 1420 2780 2250 1117
  COMPLETE depth_mm=1500.0 water_mm=474.5 density_kg_m3=316 valid=1 lost=0 point_water_mm=474.5
  > RECOUNT A 1 3
  OK unsampled=2,3 resample=-
  > FINISHED 1
  OK count=2
  number=2 course=alta date=2027-01-07 depth_mm=1500.0 water_mm=474.5 density_kg_m3=316 valid=1 lost=0
  number=3 course=alta date=2027-01-07 state=withdrawn replaces=2
  """

const recount_while_open = """
  > SAMPLE A 2 1600 1300 2700 2250 1117
  RESAMPLE point=2 min_core_mm=1440
  > RECOUNT A 3 4
  OK unsampled=3,4 resample=2
  > FINISHED 3
  OK count=0
  """

const recounted_before_a_crash = """
  > RECOUNT A 3 4
  OK unsampled=3,4 resample=2
  > POINTS A
  OK count=4
  point=1 version=1 state=valid depth_mm=1500 core_mm=1420 weight_g=2780 tare_g=2250 area_mm2=1117 water_mm=474.5 density_kg_m3=316
  point=2 version=0 state=resample
  point=3 version=0 state=unsampled
  point=4 version=0 state=unsampled
  > SAMPLE A 2 1600 1510 2830 2250 1117
  OK unsampled=3,4 resample=- point_water_mm=519.2
  > LOST A 3
  OK unsampled=4 resample=-
  > SAMPLE A 4 1400 1330 2750 2250 1117
  COMPLETE depth_mm=1500.0 water_mm=480.4 density_kg_m3=320 valid=3 lost=1 point_water_mm=447.6
  > FINISHED 3
  OK count=1
  number=4 course=alta date=2027-01-07 depth_mm=1500.0 water_mm=480.4 density_kg_m3=320 valid=3 lost=1 replaces=3
  """

test "a mistyped number of points is put right, and the office hears if that changes its results" {
  with_server(() => {
    for session in [too_many_points, idle_recounts, too_few_points, recount_while_open] {
      expect_session(session)
    }

    restart(:crash)
    close("ann")
    expect_session(recounted_before_a_crash)
  })
}

test "a survey that was finished by marking its extra points lost can be rid of them" {
  with_server(() => {
    _ = send("ann", "OPEN rose 2027-01-07 3")
    _ = send("ann", point_1_sample)
    for point in [2, 3] { _ = send("ann", "LOST rose 2027-01-07 {point}") }
    expect_session("""
      > RECOUNT R 3 1
      COMPLETE {one_point_results}
      > FINISHED 0
      OK count=2
      number=1 course=rose date=2027-01-07 depth_mm=1500.0 water_mm=474.5 density_kg_m3=316 valid=1 lost=2
      number=2 course=rose date=2027-01-07 {one_point_results} replaces=1
      """)
  })
}

test "a survey with a mistyped date is withdrawn by adding a point, and then reported again" {
  with_server(() => expect_session("""
    > OPEN rose 2072-01-07 1
    OK unsampled=1 resample=-
    > SAMPLE rose 2072-01-07 1 1500 1420 2780 2250 1117
    COMPLETE depth_mm=1500.0 water_mm=474.5 density_kg_m3=316 valid=1 lost=0 point_water_mm=474.5
    > RECOUNT rose 2072-01-07 1 2
    OK unsampled=2 resample=-
    > OPEN R 1
    OK unsampled=1 resample=-
    > SAMPLE R 1 1500 1420 2780 2250 1117
    COMPLETE depth_mm=1500.0 water_mm=474.5 density_kg_m3=316 valid=1 lost=0 point_water_mm=474.5
    > FINISHED 0
    OK count=3
    number=1 course=rose date=2072-01-07 depth_mm=1500.0 water_mm=474.5 density_kg_m3=316 valid=1 lost=0
    number=2 course=rose date=2072-01-07 state=withdrawn replaces=1
    number=3 course=rose date=2027-01-07 depth_mm=1500.0 water_mm=474.5 density_kg_m3=316 valid=1 lost=0
    """))
}

test "the office can tell a course with no valid point from one that's withdrawn" {
  with_server(() => expect_session("""
    > OPEN R 1
    OK unsampled=1 resample=-
    > SAMPLE R 1 1500 1420 2780 2250 1117
    COMPLETE depth_mm=1500.0 water_mm=474.5 density_kg_m3=316 valid=1 lost=0 point_water_mm=474.5
    > CORRECT R 1 1 LOST
    COMPLETE depth_mm=- water_mm=- density_kg_m3=- valid=0 lost=1
    > RECOUNT R 1 2
    OK unsampled=2 resample=-
    > RECOUNT R 2 1
    COMPLETE depth_mm=- water_mm=- density_kg_m3=- valid=0 lost=1
    > FINISHED 1
    OK count=3
    number=2 course=rose date=2027-01-07 depth_mm=- water_mm=- density_kg_m3=- valid=0 lost=1 replaces=1
    number=3 course=rose date=2027-01-07 state=withdrawn replaces=2
    number=4 course=rose date=2027-01-07 depth_mm=- water_mm=- density_kg_m3=- valid=0 lost=1 replaces=3
    """))
}

// ## Points that crews have reported

pub const recounts_over_work = """
  > OPEN R 3
  OK unsampled=1,2,3 resample=-
  > SAMPLE R 1 1500 1420 2780 2250 1117
  OK unsampled=2,3 resample=- point_water_mm=474.5
  > SAMPLE R 2 1600 1300 2700 2250 1117
  RESAMPLE point=2 min_core_mm=1440
  > SAMPLE R 3 3000 2900 3500 2250 1117
  OK unsampled=- resample=2 point_water_mm=1119.1
  > RECOUNT R 3 1
  ERR sampled
  > RECOUNT R 3 2
  ERR sampled
  > RECOUNT R 4 1
  ERR conflict
  > CORRECT R 3 1 LOST
  OK unsampled=- resample=2
  > RECOUNT R 3 1
  ERR sampled
  > STATUS R
  OK unsampled=- resample=2
  > FINISHED 0
  OK count=0
  """

pub const recounts_over_lost_points = """
  > LOST R 2
  COMPLETE depth_mm=1500.0 water_mm=474.5 density_kg_m3=316 valid=1 lost=2
  > RECOUNT R 3 1
  COMPLETE depth_mm=1500.0 water_mm=474.5 density_kg_m3=316 valid=1 lost=0
  > RECOUNT R 3 1
  COMPLETE depth_mm=1500.0 water_mm=474.5 density_kg_m3=316 valid=1 lost=0
  > RECOUNT R 1 4
  OK unsampled=4 resample=-
  > RECOUNT R 4 2
  COMPLETE depth_mm=1500.0 water_mm=474.5 density_kg_m3=316 valid=1 lost=1
  > RECOUNT R 2 1
  COMPLETE depth_mm=1500.0 water_mm=474.5 density_kg_m3=316 valid=1 lost=0
  > RECOUNT R 1 3
  COMPLETE depth_mm=1500.0 water_mm=474.5 density_kg_m3=316 valid=1 lost=2
  > RECOUNT R 3 1
  ERR conflict
  """

test "a recount can't drop a valid sample or a resample request, until they're marked lost" {
  with_server(() => {
    expect_session(recounts_over_work)
    expect_session(recounts_over_lost_points)
  })
}

test "a point that's marked lost and dropped keeps its sample in its history, and comes back lost" {
  with_server(() => {
    expect_session(recounts_over_work)
    _ = send("ann", "RECOUNT rose 2027-01-07 3 2")
    restart(:power_cut)
    close("ann")
    expect_session("""
      > HISTORY R 3
      OK count=2
      point=3 version=1 state=valid depth_mm=3000 core_mm=2900 weight_g=3500 tare_g=2250 area_mm2=1117 water_mm=1119.1 density_kg_m3=373
      point=3 version=2 state=lost
      > STATUS R
      OK unsampled=- resample=2
      > LOST R 3
      ERR point
      > RECOUNT R 2 4
      OK unsampled=4 resample=2
      """)
  })
}

test "a point that a correction reopened can't be dropped, until LOST settles it" {
  with_server(() => expect_session("""
    > OPEN R 2
    OK unsampled=1,2 resample=-
    > SAMPLE R 1 1500 1420 2780 2250 1117
    OK unsampled=2 resample=- point_water_mm=474.5
    > SAMPLE R 2 1600 1510 2830 2250 1117
    COMPLETE depth_mm=1550.0 water_mm=496.9 density_kg_m3=321 valid=2 lost=0 point_water_mm=519.2
    > CORRECT R 2 1 1600 1300 2700 2250 11170
    RESAMPLE point=2 min_core_mm=1440
    > RECOUNT R 2 1
    ERR sampled
    > LOST R 2
    COMPLETE depth_mm=1500.0 water_mm=474.5 density_kg_m3=316 valid=1 lost=1
    > RECOUNT R 2 1
    COMPLETE depth_mm=1500.0 water_mm=474.5 density_kg_m3=316 valid=1 lost=0
    > HISTORY R 2
    OK count=3
    point=2 version=1 state=valid depth_mm=1600 core_mm=1510 weight_g=2830 tare_g=2250 area_mm2=1117 water_mm=519.2 density_kg_m3=325
    point=2 version=2 state=resample
    point=2 version=3 state=lost
    """))
}

test "a refused recount isn't logged, and its advice is to mark the points lost" {
  with_server(() => {
    expect_session(reading_back)
    since = checkpoint()
    expect send("ann", "RECOUNT rose 2027-01-07 3 1")
      == "ERR sampled that would drop valid samples or resample requests, so mark those points lost first"
    expect since.log_lines().is_empty()
  })
}

// ## Repeats

test "only a survey's latest recount can be repeated, and it gets the progress as it is now" {
  with_server(() => expect_session("""
    > OPEN R 4
    OK unsampled=1,2,3,4 resample=-
    > OPEN A 2
    OK unsampled=1,2 resample=-
    > RECOUNT R 4 2
    OK unsampled=1,2 resample=-
    > RECOUNT A 4 2
    ERR conflict
    > RECOUNT R 2 3
    OK unsampled=1,2,3 resample=-
    > RECOUNT R 3 2
    OK unsampled=1,2 resample=-
    > RECOUNT R 4 2
    ERR conflict
    > RECOUNT R 3 3
    ERR conflict
    > RECOUNT R 2 2
    OK unsampled=1,2 resample=-
    > RECOUNT A 2 1
    OK unsampled=1 resample=-
    > LOST R 1
    OK unsampled=2 resample=-
    > RECOUNT R 3 2
    OK unsampled=2 resample=-
    """))
}

test "a late recount changes nothing, even if the survey has its old number again" {
  with_server(() => {
    expect_session("""
      > OPEN R 3
      OK unsampled=1,2,3 resample=-
      > RECOUNT R 3 2
      OK unsampled=1,2 resample=-
      > RECOUNT R 2 3
      OK unsampled=1,2,3 resample=-
      """)

    restart(:power_cut)
    close("ann")
    expect send("ann", "RECOUNT rose 2027-01-07 3 2")
      == "ERR conflict that survey has a different number of points, or has had that recount"

    // A crew that means it goes by way of another number.
    expect_session("""
      > STATUS R
      OK unsampled=1,2,3 resample=-
      > RECOUNT R 3 4
      OK unsampled=1,2,3,4 resample=-
      > RECOUNT R 4 2
      OK unsampled=1,2 resample=-
      """)
  })
}
