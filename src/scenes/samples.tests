// Which samples are taken, which are sent back for a resample, and which are refused.
import server/scenarios { checkpoint }
import ../main { with_server }
import ./helpers { expect_session, light_point_2_sample, send }
import ./recounts { recounts_over_lost_points, recounts_over_work }

with scenarios

test "a sample needs an open survey that has its point" {
  with_server(() => {
    _ = send("ann", "OPEN rose 2027-01-07 2")
    expect send("ann", "SAMPLE rose 2027-01-08 1 0 0 2250 2250 1117").starts_with("ERR missing ")
    expect send("ann", "SAMPLE rose 2027-01-07 3 0 0 2250 2250 1117").starts_with("ERR point ")
  })
}

test "a valid sample can be sent again, but not replaced" {
  with_server(() => {
    _ = send("ann", "OPEN rose 2027-01-07 2")
    first = "SAMPLE rose 2027-01-07 1 1500 1420 2780 2250 1117"
    expect send("ann", first) == "OK unsampled=2 resample=- point_water_mm=474.5"
    for core in [1421, 100] {
      expect send("bo", "SAMPLE rose 2027-01-07 1 1500 {core} 2780 2250 1117")
        .starts_with("ERR settled ")
    }

    // This is the same snow in another tube.
    expect send("bo", "SAMPLE rose 2027-01-07 1 1500 1420 2030 1500 1117")
      .starts_with("ERR settled ")
    expect send("ann", first) == "OK unsampled=2 resample=- point_water_mm=474.5"
  })
}

test "a core that isn't short is refused if its numbers can't be true" {
  with_server(() => {
    _ = send("ann", "OPEN rose 2027-01-07 1")
    for (numbers, name) in [
      ("1 1000 1500 2780 2250 1117", "overlong"),
      ("1 1500 1420 2250 2780 1117", "underweight"),
      ("1 1500 1420 27800 2250 1117", "overweight"),
    ] {
      expect send("ann", "SAMPLE rose 2027-01-07 {numbers}").starts_with("ERR {name} ")
    }

    expect send("bo", "STATUS rose 2027-01-07") == "OK unsampled=1 resample=-"
  })
}

test "SAMPLE checks its numbers before its point, and CORRECT checks its point first" {
  with_server(() => expect_session("""
    > OPEN R 3
    OK unsampled=1,2,3 resample=-
    > SAMPLE R 1 1500 1420 2780 2250 1117
    OK unsampled=2,3 resample=- point_water_mm=474.5
    > RECOUNT R 3 2
    OK unsampled=2 resample=-
    > SAMPLE R 1 1500 1420 2249 2250 1117
    ERR underweight
    > SAMPLE R 3 1500 1501 2780 2250 1117
    ERR overlong
    > CORRECT R 3 1 1500 1501 2780 2250 1117
    ERR point
    > SAMPLE R 3 1500 1420 2780 2250 11170
    ERR point
    > SAMPLE A 1 1500 1420 2780 2250 11170
    ERR missing
    > SAMPLE A 1 1500 1420 2780 2250 100001
    ERR area
    """))
}

// ## Short cores

test "a short core is sent back at once, and stays on the list until a valid one arrives" {
  with_server(() => {
    _ = send("ann", "OPEN rose 2027-01-07 3")
    expect send("ann", "SAMPLE rose 2027-01-07 2 1500 1349 2700 2250 1117")
      == "RESAMPLE point=2 min_core_mm=1350"
    expect send("bo", "SAMPLE rose 2027-01-07 1 1500 1420 2780 2250 1117")
      == "OK unsampled=3 resample=2 point_water_mm=474.5"
    expect send("ann", "SAMPLE rose 2027-01-07 2 1400 1200 2700 2250 1117")
      == "RESAMPLE point=2 min_core_mm=1260"
    expect send("ann", "SAMPLE rose 2027-01-07 2 1500 1350 2700 2250 1117")
      == "OK unsampled=3 resample=- point_water_mm=402.9"
  })
}

test "a core that fell out of the tube is sent back, though the scale reads under the tare" {
  with_server(() => {
    _ = send("ann", "OPEN rose 2027-01-07 2")
    expect send("ann", "SAMPLE rose 2027-01-07 2 1500 0 2249 2250 1117")
      == "RESAMPLE point=2 min_core_mm=1350"
    expect send("bo", "STATUS rose 2027-01-07") == "OK unsampled=1 resample=2"
  })
}

// ## Light samples

test "deep snow that weighs nothing is refused, and the crew can then send the right weight" {
  with_server(() => {
    _ = send("ann", "OPEN rose 2027-01-07 2")
    _ = send("ann", "SAMPLE rose 2027-01-07 1 1500 1420 2780 2250 1117")
    since = checkpoint()
    expect send("ann", light_point_2_sample)
      == "ERR light that's too light for snow so deep, so check the weight and the tare"
    expect send("ann", "STATUS rose 2027-01-07") == "OK unsampled=2 resample=-"
    expect send("ann", "FINISHED 0") == "OK count=0"
    expect since.log_lines().is_empty()

    expect send("ann", "SAMPLE rose 2027-01-07 2 1600 1510 2830 2250 1117")
      == "COMPLETE depth_mm=1550.0 water_mm=496.9 density_kg_m3=321 valid=2 lost=0 point_water_mm=519.2"
  })
}

test "the lowest density is exactly 20 kg/m3, by the depth and not the core's length" {
  with_server(() => {
    _ = send("ann", "OPEN alta 2027-01-07 3")
    expect send("ann", "SAMPLE alta 2027-01-07 1 1500 1420 2283 2250 1117")
      .starts_with("ERR light ")
    expect send("ann", "SAMPLE alta 2027-01-07 1 1500 1420 2284 2250 1117")
      == "OK unsampled=2,3 resample=- point_water_mm=30.4"
    expect send("ann", "SAMPLE alta 2027-01-07 2 1001 1001 2270 2250 1000")
      .starts_with("ERR light ")
    expect send("ann", "SAMPLE alta 2027-01-07 2 1000 1000 2270 2250 1000")
      == "OK unsampled=3 resample=- point_water_mm=20.0"
  })
}

test "a resample request and every other refusal come before ERR light" {
  with_server(() => {
    _ = send("ann", "OPEN alta 2027-01-07 3")
    _ = send("ann", "SAMPLE alta 2027-01-07 1 1500 1420 2284 2250 1117")
    _ = send("ann", "LOST alta 2027-01-07 2")
    expect send("ann", "SAMPLE alta 2027-01-07 3 1600 1300 2250 2250 1117")
      == "RESAMPLE point=3 min_core_mm=1440"
    for (arguments, name) in [
      ("alta 2027-01-07 3 1600 1510 2250 2250 1117", "light"),
      ("alta 2027-01-07 1 1500 1420 2250 2250 1117", "settled"),
      ("alta 2027-01-07 2 1500 1420 2250 2250 1117", "settled"),
      ("alta 2027-01-07 4 1500 1420 2250 2250 1117", "point"),
      ("utah 2027-01-07 1 1500 1420 2250 2250 1117", "missing"),
      ("alta 2027-01-07 3 1500 1420 2249 2250 1117", "underweight"),
      ("alta 2027-01-07 3 1500 1501 2250 2250 1117", "overlong"),
    ] {
      expect send("ann", "SAMPLE {arguments}").starts_with("ERR {name} ")
      expect send("ann", "STATUS alta 2027-01-07") == "OK unsampled=- resample=3"
    }
  })
}

test "snow under 300 mm deep may weigh nothing" {
  with_server(() => {
    _ = send("ann", "OPEN flat 2027-01-07 2")
    expect send("ann", "SAMPLE flat 2027-01-07 1 300 300 2250 2250 1117").starts_with("ERR light ")
    expect send("ann", "SAMPLE flat 2027-01-07 1 299 299 2250 2250 1117")
      == "OK unsampled=2 resample=- point_water_mm=0.0"
    expect send("ann", "SAMPLE flat 2027-01-07 2 0 0 2250 2250 1117")
      == "COMPLETE depth_mm=149.5 water_mm=0.0 density_kg_m3=0 valid=2 lost=0 point_water_mm=0.0"
  })
}

// ## Cutter areas

const mistyped_area = """
  > OPEN A 2
  OK unsampled=1,2 resample=-
  > SAMPLE A 1 1500 1420 2780 2250 1117
  OK unsampled=2 resample=- point_water_mm=474.5
  > SAMPLE A 2 1600 1510 2830 2250 11170
  ERR area
  > STATUS A
  OK unsampled=2 resample=-
  > SAMPLE A 2 1600 1510 2250 2250 11170
  ERR area
  > SAMPLE A 2 1600 1601 2830 2250 11170
  ERR overlong
  > SAMPLE A 1 1600 1510 2830 2250 11170
  ERR settled
  > SAMPLE A 2 1600 1300 2700 2250 11170
  RESAMPLE point=2 min_core_mm=1440
  > SAMPLE A 2 1600 1300 2700 2250 100001
  ERR area
  > SAMPLE A 2 1600 1510 2830 2250 1117
  COMPLETE depth_mm=1550.0 water_mm=496.9 density_kg_m3=321 valid=2 lost=0 point_water_mm=519.2
  """

const largest_area = """
  > CORRECT A 2 1 1600 1510 7250 2250 10001
  ERR area
  > CORRECT A 2 1 1600 1510 7250 2250 10000
  COMPLETE depth_mm=1550.0 water_mm=487.3 density_kg_m3=314 valid=2 lost=0 point_water_mm=500.0
  > CORRECT A 2 1 1600 1510 2830 2250 11170
  ERR stale
  """

test "a mistyped area is refused while the crew is at the point, and so is a correction to one" {
  with_server(() => {
    for session in [recounts_over_work, recounts_over_lost_points, mistyped_area, largest_area] {
      expect_session(session)
    }
  })
}

test "ERR area gives the limit, and a sample that gets it isn't logged" {
  with_server(() => {
    _ = send("ann", "OPEN rose 2027-01-07 1")
    since = checkpoint()
    for area in [0, 10_001, 100_001] {
      expect send("ann", "SAMPLE rose 2027-01-07 1 1600 1510 2830 2250 {area}")
        == "ERR area a cutter's area is 1 to 10000 whole square millimetres"
    }

    expect since.log_lines().is_empty()
  })
}
