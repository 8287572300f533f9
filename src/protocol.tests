fn rejection_of(line: [u8]) -> Str {
  _ = parse(line) catch reason { return reason.name }
  "accepted"
}

test "a line that isn't a command is unknown" {
  expect rejection_of(each("", " ", "open rose 2027-01-07 3", "GET / HTTP/1.1")) == "unknown"
  expect rejection_of([0xff]) == "unknown"
}

test "OPEN says which argument is wrong" {
  for (line, expected) in [
    ("OPEN mt-rose-2 2027-01-07 1", "accepted"),
    (" OPEN  rose\t2028-02-29 1000 ", "accepted"),
    ("OPEN rose 2027-01-07", "arguments"),
    ("OPEN rose 2027-01-07 3 4", "arguments"),
    ("OPEN Rose 2027-01-07 3", "course"),
    ("OPEN rosé 2027-01-07 3", "course"),
    ("OPEN rose 2027-02-29 3", "date"),
    ("OPEN rose 2027-1-7 3", "date"),
    ("OPEN rose 2027-01-07 0", "points"),
    ("OPEN rose 2027-01-07 1001", "points"),
    ("OPEN rose 2027-01-07 +3", "points"),
    ("OPEN rose 2027-01-07 18446744073709551617", "points"),
  ] {
    expect rejection_of(line) == expected
  }

  expect rejection_of("OPEN {"a".repeat(64)} 2027-01-07 3") == "accepted"
  expect rejection_of("OPEN {"a".repeat(65)} 2027-01-07 3") == "course"
}
