// A survey is one day's sampling of one course. Other modules can't write its points, so the rules
// here cover every command.
must not panic

import time
import server/store

pub const max_points = 1_000

pub type PointCount = Int where 1 <= it <= max_points

// Only lower case is allowed, so that two crews can't split a course by how they spell it.
pub type CourseName = Text where is_course_name(it)

fn is_course_name(text: Str) -> Bool {
  1 <= text.size <= 64 and text.bytes.all(c => c is 'a'..='z' | '0'..='9' | '-')
}

pub data SurveyId { course: CourseName, date: time.Date }
pub SurveyId is Ordered

pub type Point = unsampled

pub type Survey { pub readonly points: List<Point> } where 1 <= points.size <= max_points

pub Survey is store.Row, Equal

pub fn Survey.new(count: PointCount) -> Survey {
  claim result.points.size == count and result.points.all(point => point is :unsampled)

  Survey { points: List.filled(count, Point.unsampled) }
}

// What a survey still needs, by the numbers of its points, which count from 1.
pub type Progress = open(unsampled: List<Int>)

pub fn Survey.progress(self) -> Progress { :open(@numbers_where(point => point is :unsampled)) }

fn Survey.numbers_where(self, test: fn(Point) -> Bool) -> List<Int> {
  var numbers = List<Int>()
  for index, point in @points {
    if test(point) { numbers.push(index + 1) }
  }

  numbers
}
