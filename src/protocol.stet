// Parses a line into a request. README.md lists the commands.
must not panic

import time
import ./rejection { Rejection }
import ./state { Report }
import ./survey { CourseName, PointCount, SurveyId }

pub type Request = report(Report)

pub fn parse(line: [u8]) -> Request fails Rejection {
  text = line.utf8() else fail Rejection.unknown
  match text.words().list()[..] {
    ["OPEN", course, date, count] =>
      :report(Report { id: parse_id(course, date), action: :open(parse_count(count)) })
    ["OPEN", ..] => fail Rejection.arguments
    else => fail Rejection.unknown
  }
}

fn parse_id(course: Str, date: Str) -> SurveyId {
  SurveyId {
    course: CourseName.of(course) else fail Rejection.course,
    date: time.Date.parse(date) else fail Rejection.date,
  }
}

fn parse_count(word: Str) -> PointCount {
  PointCount.of(parse_number(word, :points)) else fail Rejection.points
}

fn parse_number(word: Str, otherwise: Rejection) -> Int {
  word.parse_digits(10) else fail otherwise
}
