// Parses a line into a request. README.md lists the commands.
must not panic

import time
import ./reading { Grams, Measurements, Millimetres, SquareMillimetres }
import ./rejection { Rejection }
import ./survey { CourseName, Observation, PointCount, PointNumber, SurveyId }

pub type Request =
  | report(Report)
  | status(SurveyId)
  | points(SurveyId)
  | history(SurveyId, PointNumber)
  | finished(after: Size)

// Something that a crew tells the server about a survey.
pub data Report { id: SurveyId, action: Action }

// A version is none if it isn't a number. That's refused only once the point has been found.
pub type Action =
  | open(PointCount)
  | sample(PointNumber, Measurements)
  | mark_lost(PointNumber)
  | correct(point: PointNumber, version: Int?, observation: Observation)
  | recount(from: PointCount, to: PointCount)

pub fn parse(line: [u8]) -> Request fails Rejection {
  text = line.utf8() else fail Rejection.unknown
  match text.words().list()[..] {
    ["OPEN", course, date, count] =>
      :report(Report { id: parse_id(course, date), action: :open(parse_count(count)) })
    ["SAMPLE", course, date, point, depth, core, weight, tare, area] => {
      (id, number) = (parse_id(course, date), parse_point(point))
      measured = parse_measurements(depth, core, weight, tare, area)
      :report(Report { id, action: :sample(number, measured) })
    }
    ["LOST", course, date, point] =>
      :report(Report { id: parse_id(course, date), action: :mark_lost(parse_point(point)) })
    ["CORRECT", course, date, point, version, depth, core, weight, tare, area] => {
      (id, number) = (parse_id(course, date), parse_point(point))
      measured = parse_measurements(depth, core, weight, tare, area)
      :report(Report { id, action: :correct(number, version.parse_digits(10), :sample(measured)) })
    }
    ["CORRECT", course, date, point, version, "LOST"] => {
      (id, number) = (parse_id(course, date), parse_point(point))
      :report(Report { id, action: :correct(number, version.parse_digits(10), :lost) })
    }
    ["RECOUNT", course, date, from, to] => {
      id = parse_id(course, date)
      :report(Report { id, action: :recount(parse_count(from), parse_count(to)) })
    }
    ["STATUS", course, date] => :status(parse_id(course, date))
    ["POINTS", course, date] => :points(parse_id(course, date))
    ["HISTORY", course, date, point] => :history(parse_id(course, date), parse_point(point))
    ["FINISHED", after] => :finished(parse_cursor(after))
    ["OPEN" | "SAMPLE" | "LOST" | "CORRECT" | "RECOUNT", ..] => fail Rejection.arguments
    ["STATUS" | "POINTS" | "HISTORY" | "FINISHED", ..] => fail Rejection.arguments
    else => fail Rejection.unknown
  }
}

fn parse_id(course: Str, date: Str) -> SurveyId {
  SurveyId {
    course: CourseName.of(course) else fail Rejection.course,
    date: time.Date.parse(date) else fail Rejection.date,
  }
}

fn parse_count(word: Str) -> PointCount {
  PointCount.of(parse_number(word, :points)) else fail Rejection.points
}

fn parse_point(word: Str) -> PointNumber {
  PointNumber.of(parse_number(word, :point)) else fail Rejection.point
}

fn parse_measurements(depth: Str, core: Str, weight: Str, tare: Str, area: Str) -> Measurements {
  Measurements {
    depth: parse_length(depth),
    core: parse_length(core),
    weight: parse_weight(weight),
    tare: parse_weight(tare),
    cutter_area: parse_area(area),
  }
}

fn parse_length(word: Str) -> Millimetres {
  Millimetres.of(parse_number(word, :length)) else fail Rejection.length
}

fn parse_weight(word: Str) -> Grams {
  Grams.of(parse_number(word, :weight)) else fail Rejection.weight
}

fn parse_area(word: Str) -> SquareMillimetres {
  SquareMillimetres.of(parse_number(word, :area)) else fail Rejection.area
}

fn parse_cursor(word: Str) -> Size {
  Size.of(parse_number(word, :cursor)) else fail Rejection.cursor
}

fn parse_number(word: Str, otherwise: Rejection) -> Int {
  word.parse_digits(10) else fail otherwise
}
