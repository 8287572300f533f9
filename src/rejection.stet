// Why a request was refused. The client gets "ERR", the case's name and its advice.
pub table Rejection | advice: Str {
  unknown           | "that isn't a command"
  incomplete        | "the last line has no newline, so it wasn't run"
  arguments         | "that command takes a different number of arguments"
  course            | "a course's name is 1 to 64 of a-z, 0-9 and -"
  date              | "a date is written as 2027-01-31"
  points            | "a course has 1 to 1000 points"
  point             | "that survey has no such point"
  length            | "a depth or a core is 0 to 100000 whole millimetres"
  weight            | "a weight or a tare is 0 to 1000000 whole grams"
  area              | "a cutter's area is 1 to 10000 whole square millimetres"
  cursor            | "give 0, or the number of a finished course"
  missing           | "that survey hasn't been opened"
  settled           | "that point already has a valid sample, or is lost"
  version           | "give the version to replace, which POINTS shows, and which is 1 or more"
  stale             | "that point has changed since, so read it back before you correct it"
  conflict          | "that survey has a different number of points, or has had that recount"
  sampled           | "that would drop valid samples or resample requests, so mark those points lost first"
  overlong          | "the core is longer than the snow is deep"
  underweight       | "the weight is less than the tare"
  overweight        | "that's more water than the snow is deep"
  light             | "that's too light for snow so deep, so check the weight and the tare"
  full              | "the server has no room, so nothing was recorded"
  down              | "it may not have been recorded, so send it again"
}
