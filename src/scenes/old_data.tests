// Data that earlier builds wrote still opens, even if it holds what would now be refused.
import server/scenarios { close }
import ../main { with_server }
import ./helpers {
  expect_session, light_point_2_sample, one_point_completed, one_point_results, point_1_sample,
  restart, send, two_point_results,
}

with scenarios

// ## Light samples

// A build with no lowest density wrote these files. It took the tare typed twice at rose's point 2,
// which finished that survey, and at the first of alta's two points.
const light_data = embed "../../test/light-data/"

// Either survey's results, with one light sample and one good one.
const light_survey_results = "depth_mm=1550.0 water_mm=237.3 density_kg_m3=153 valid=2 lost=0"

test "a finished survey with a light sample keeps its results, and that line can be sent again" {
  with_server(saved: light_data, () => {
    expect send("office", "FINISHED 0")
      == "OK count=1\nnumber=1 course=rose date=2027-01-07 {light_survey_results}"
    expect send("ann", light_point_2_sample) == "COMPLETE {light_survey_results} point_water_mm=0.0"
    for weight in [2_251, 2_830] {
      expect send("ann", "SAMPLE rose 2027-01-07 2 1600 1510 {weight} 2250 1117")
        .starts_with("ERR settled ")
    }
  })
}

test "an open survey with a light sample takes no new one, and finishes with the one that it has" {
  with_server(saved: light_data, () => {
    expect send("ann", "SAMPLE alta 2027-01-07 1 1600 1510 2250 2250 1117")
      == "OK unsampled=2 resample=- point_water_mm=0.0"
    expect send("ann", "SAMPLE alta 2027-01-07 2 1600 1510 2250 2250 1117")
      .starts_with("ERR light ")
    expect send("ann", "SAMPLE alta 2027-01-07 2 1500 1420 2780 2250 1117")
      == "COMPLETE {light_survey_results} point_water_mm=474.5"

    restart(:power_cut)
    expect send("office", "FINISHED 1")
      == "OK count=1\nnumber=2 course=alta date=2027-01-07 {light_survey_results}"
  })
}

test "a light sample in old data can be corrected, but not brought back" {
  with_server(saved: light_data, () => {
    expect_session("""
      > CORRECT R 2 1 1600 1510 2250 2250 1117
      COMPLETE {light_survey_results} point_water_mm=0.0
      > CORRECT R 2 1 1600 1510 2830 2250 1117
      COMPLETE depth_mm=1550.0 water_mm=496.9 density_kg_m3=321 valid=2 lost=0 point_water_mm=519.2
      > CORRECT R 2 2 1600 1510 2250 2250 1117
      ERR light
      > HISTORY R 2
      OK count=2
      point=2 version=1 state=valid depth_mm=1600 core_mm=1510 weight_g=2250 tare_g=2250 area_mm2=1117 water_mm=0.0 density_kg_m3=0
      point=2 version=2 state=valid depth_mm=1600 core_mm=1510 weight_g=2830 tare_g=2250 area_mm2=1117 water_mm=519.2 density_kg_m3=325
      > FINISHED 0
      OK count=2
      number=1 course=rose date=2027-01-07 depth_mm=1550.0 water_mm=237.3 density_kg_m3=153 valid=2 lost=0
      number=2 course=rose date=2027-01-07 depth_mm=1550.0 water_mm=496.9 density_kg_m3=321 valid=2 lost=0 replaces=1
      > SAMPLE R 2 1600 1510 2250 2250 1117
      ERR stale
      """)
  })
}

// This is light_data after a later build took rose down to one point.
const dropped_light_data = embed "../../test/dropped-light-data/"

test "a light sample in old data is still valid after it's dropped and comes back" {
  with_server(saved: dropped_light_data, () => expect_session("""
    > RECOUNT R 2 1
    COMPLETE {one_point_results}
    > RECOUNT R 1 2
    COMPLETE {light_survey_results}
    > FINISHED 0
    OK count=3
    number=1 course=rose date=2027-01-07 {light_survey_results}
    number=2 course=rose date=2027-01-07 {one_point_results} replaces=1
    number=3 course=rose date=2027-01-07 {light_survey_results} replaces=2
    """))
}

// ## Corrections from before recounts

// The last build without RECOUNT wrote these. Rose finished with its point 2 lost, and that point
// was then corrected.
const corrected_data = embed "../../test/corrected-data/"

test "a survey that an earlier build corrected can be recounted, and keeps its rows and history" {
  with_server(saved: corrected_data, () => {
    one_lost = "depth_mm=1500.0 water_mm=474.5 density_kg_m3=316 valid=1 lost=1"
    expect_session("""
      > RECOUNT R 2 1
      ERR sampled
      > CORRECT R 2 2 LOST
      COMPLETE {one_lost}
      > RECOUNT R 2 1
      COMPLETE {one_point_results}
      """)

    restart(:power_cut)
    close("ann")
    expect_session("""
      > FINISHED 0
      OK count=4
      number=1 course=rose date=2027-01-07 {one_lost}
      number=2 course=rose date=2027-01-07 {two_point_results} replaces=1
      number=3 course=rose date=2027-01-07 {one_lost} replaces=2
      number=4 course=rose date=2027-01-07 {one_point_results} replaces=3
      > HISTORY R 2
      OK count=3
      point=2 version=1 state=lost
      point=2 version=2 state=valid depth_mm=1600 core_mm=1510 weight_g=2830 tare_g=2250 area_mm2=1117 water_mm=519.2 density_kg_m3=325
      point=2 version=3 state=lost
      """)
  })
}

// ## Dropped work and mistyped areas

// The last build that could drop any point wrote these. It took rose from five points to one, when
// 2 had been corrected from lost to valid, 3 was lost, and 4 was waiting for a resample.
const dropped_data = embed "../../test/dropped-data/"

test "a dropped point isn't listed or averaged, and takes no report" {
  with_server(saved: dropped_data, () => {
    expect_session("""
      > POINTS R
      OK count=1
      point=1 version=0 state=unsampled
      > SAMPLE R 2 1600 1510 2830 2250 1117
      ERR point
      > CORRECT R 2 2 LOST
      ERR point
      > LOST R 3
      ERR point
      > SAMPLE R 4 1600 1300 2700 2250 1117
      ERR point
      > {point_1_sample}
      {one_point_completed}
      """)
  })
}

test "a dropped point's versions stay in its history" {
  with_server(saved: dropped_data, () => {
    expect_session("""
      > HISTORY R 2
      OK count=2
      point=2 version=1 state=lost
      point=2 version=2 state=valid depth_mm=1600 core_mm=1510 weight_g=2830 tare_g=2250 area_mm2=1117 water_mm=519.2 density_kg_m3=325
      > HISTORY R 3
      OK count=1
      point=3 version=1 state=lost
      > HISTORY R 4
      ERR point
      > HISTORY R 5
      ERR point
      > HISTORY R 6
      ERR point
      """)
  })
}

test "a dropped point comes back as it was, so two recounts can't undo a crew's work" {
  with_server(saved: dropped_data, () => {
    restart(:power_cut)
    expect_session("""
      > RECOUNT R 1 2
      OK unsampled=1 resample=-
      > RECOUNT R 2 6
      OK unsampled=1,5,6 resample=4
      > POINTS R
      OK count=6
      point=1 version=0 state=unsampled
      point=2 version=2 state=valid depth_mm=1600 core_mm=1510 weight_g=2830 tare_g=2250 area_mm2=1117 water_mm=519.2 density_kg_m3=325
      point=3 version=1 state=lost
      point=4 version=0 state=resample
      point=5 version=0 state=unsampled
      point=6 version=0 state=unsampled
      > SAMPLE R 2 1600 1510 2840 2250 1117
      ERR settled
      > LOST R 2
      ERR stale
      > CORRECT R 2 2 LOST
      OK unsampled=1,5,6 resample=4
      """)
  })
}

// The last build with no check of either typo wrote these. It took rose from three points to one,
// which dropped a resample request and a valid sample, and finished alta with 11170 for an area.
const mistyped_data = embed "../../test/mistyped-data/"

const after_saved_typos = """
  > FINISHED 0
  OK count=2
  number=1 course=rose date=2027-01-07 depth_mm=1500.0 water_mm=474.5 density_kg_m3=316 valid=1 lost=0
  number=2 course=alta date=2027-01-07 depth_mm=1550.0 water_mm=263.2 density_kg_m3=170 valid=2 lost=0
  > RECOUNT R 3 1
  COMPLETE depth_mm=1500.0 water_mm=474.5 density_kg_m3=316 valid=1 lost=0
  > RECOUNT R 1 3
  OK unsampled=- resample=2
  > RECOUNT R 3 2
  ERR sampled
  > SAMPLE A 2 1600 1510 2830 2250 11170
  COMPLETE depth_mm=1550.0 water_mm=263.2 density_kg_m3=170 valid=2 lost=0 point_water_mm=51.9
  > CORRECT A 2 1 1600 1510 2830 2250 1117
  COMPLETE depth_mm=1550.0 water_mm=496.9 density_kg_m3=321 valid=2 lost=0 point_water_mm=519.2
  > CORRECT A 2 2 1600 1510 2830 2250 11170
  ERR area
  """

test "a saved recount and a saved area stand, and can be sent again, but not made again" {
  with_server(saved: mistyped_data, () => expect_session(after_saved_typos))
}
