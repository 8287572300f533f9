// A survey from its opening to the office's row.
import server/scenarios
import ../main { with_server }
import ./helpers { send }

with scenarios

test "a second crew joins a survey, if it agrees on the number of points" {
  with_server(() => {
    expect send("ann", "OPEN rose 2027-01-07 3") == "OK unsampled=1,2,3 resample=-"
    expect send("bo", "OPEN rose 2027-01-07 3") == "OK unsampled=1,2,3 resample=-"
    expect send("bo", "OPEN rose 2027-01-07 2").starts_with("ERR conflict ")
    expect send("bo", "OPEN rose 2027-02-07 2") == "OK unsampled=1,2 resample=-"
  })
}

test "two open surveys of one course, on different dates, keep their own points" {
  with_server(() => {
    for date in ["2027-01-07", "2028-01-07"] { _ = send("ann", "OPEN rose {date} 2") }
    _ = send("ann", "SAMPLE rose 2027-01-07 1 1500 1420 2780 2250 1117")
    _ = send("bo", "SAMPLE rose 2028-01-07 2 9000 100 2300 2250 1117")
    expect send("office", "STATUS rose 2027-01-07") == "OK unsampled=2 resample=-"
    expect send("office", "STATUS rose 2028-01-07") == "OK unsampled=1 resample=2"

    expect send("bo", "SAMPLE rose 2028-01-07 1 1401 1300 2700 1500 3000")
      == "OK unsampled=- resample=2 point_water_mm=400.0"
    _ = send("bo", "LOST rose 2028-01-07 2")
    expect send("office", "STATUS rose 2027-01-07") == "OK unsampled=2 resample=-"

    _ = send("ann", "LOST rose 2027-01-07 2")
    expect send("office", "FINISHED 0").lines() == [
      "OK count=2",
      "number=1 course=rose date=2028-01-07 depth_mm=1401.0 water_mm=400.0 density_kg_m3=286 valid=1 lost=1",
      "number=2 course=rose date=2027-01-07 depth_mm=1500.0 water_mm=474.5 density_kg_m3=316 valid=1 lost=1",
    ]
  })
}

test "STATUS says what a survey still needs, and then its results" {
  with_server(() => {
    expect send("bo", "STATUS rose 2027-01-07").starts_with("ERR missing ")
    _ = send("ann", "OPEN rose 2027-01-07 2")
    _ = send("ann", "SAMPLE rose 2027-01-07 2 9000 100 2300 2250 1117")
    expect send("bo", "STATUS rose 2027-01-07") == "OK unsampled=1 resample=2"
    _ = send("ann", "SAMPLE rose 2027-01-07 1 1500 1420 2780 2250 1117")
    last_reply = send("ann", "LOST rose 2027-01-07 2")
    expect send("bo", "STATUS rose 2027-01-07") == last_reply
  })
}

test "a course completes with its last valid sample, and its short cores aren't averaged" {
  with_server(() => {
    _ = send("ann", "OPEN rose 2027-01-07 2")
    _ = send("ann", "SAMPLE rose 2027-01-07 2 9000 100 2300 2250 1117")
    expect send("ann", "SAMPLE rose 2027-01-07 1 1500 1420 2780 2250 1117")
      == "OK unsampled=- resample=2 point_water_mm=474.5"

    // This crew has another tube.
    both = "COMPLETE depth_mm=1450.5 water_mm=437.3 density_kg_m3=301 valid=2 lost=0"
    expect send("bo", "SAMPLE rose 2027-01-07 2 1401 1300 2700 1500 3000")
      == "{both} point_water_mm=400.0"
    expect send("ann", "OPEN rose 2027-01-07 2") == both
  })
}

test "a course with no snow has no density" {
  with_server(() => {
    _ = send("ann", "OPEN rose 2027-05-01 1")
    expect send("ann", "SAMPLE rose 2027-05-01 1 0 0 2250 2250 1117")
      == "COMPLETE depth_mm=0.0 water_mm=0.0 density_kg_m3=- valid=1 lost=0 point_water_mm=0.0"
  })
}

test "marking a point lost ends its resample, and leaves it out of the averages" {
  with_server(() => {
    _ = send("ann", "OPEN rose 2027-01-07 2")
    _ = send("ann", "SAMPLE rose 2027-01-07 1 1500 1420 2780 2250 1117")
    _ = send("ann", "SAMPLE rose 2027-01-07 2 9000 100 2300 2250 1117")
    expect send("ann", "LOST rose 2027-01-07 1").starts_with("ERR settled ")
    expect send("ann", "LOST rose 2027-01-07 2")
      == "COMPLETE depth_mm=1500.0 water_mm=474.5 density_kg_m3=316 valid=1 lost=1"
  })
}

test "a lost point stays lost, and a course with no valid point has no averages" {
  with_server(() => {
    expect send("ann", "LOST rose 2027-01-07 1").starts_with("ERR missing ")
    _ = send("ann", "OPEN rose 2027-01-07 2")
    for _ in 0..2 {
      expect send("ann", "LOST rose 2027-01-07 1") == "OK unsampled=2 resample=-"
    }

    expect send("bo", "SAMPLE rose 2027-01-07 1 0 0 2250 2250 1117").starts_with("ERR settled ")
    expect send("ann", "LOST rose 2027-01-07 3").starts_with("ERR point ")
    expect send("ann", "LOST rose 2027-01-07").starts_with("ERR arguments ")
    expect send("ann", "LOST rose 2027-01-07 2")
      == "COMPLETE depth_mm=- water_mm=- density_kg_m3=- valid=0 lost=2"
  })
}

test "the office gets each finished course once, in the order that they finished" {
  with_server(() => {
    for name in ["alta", "rose", "utah"] { _ = send("ann", "OPEN {name} 2027-01-07 1") }
    _ = send("ann", "SAMPLE utah 2027-01-07 1 9000 100 2300 2250 1117")
    expect send("office", "FINISHED 0") == "OK count=0"

    for _ in 0..2 {
      _ = send("ann", "SAMPLE rose 2027-01-07 1 1500 1420 2780 2250 1117")
    }

    _ = send("ann", "LOST alta 2027-01-07 1")
    rose = "number=1 course=rose date=2027-01-07 depth_mm=1500.0 water_mm=474.5 density_kg_m3=316 valid=1 lost=0"
    alta =
      "number=2 course=alta date=2027-01-07 depth_mm=- water_mm=- density_kg_m3=- valid=0 lost=1"
    expect send("office", "FINISHED 0") == "OK count=2\n{rose}\n{alta}"
    expect send("office", "FINISHED 1") == "OK count=1\n{alta}"
    expect send("office", "FINISHED 2") == "OK count=0"
    for cursor in ["3", "-1", "x"] {
      expect send("office", "FINISHED {cursor}").starts_with("ERR cursor ")
    }
  })
}
