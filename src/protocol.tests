fn rejection_of(line: [u8]) -> Str {
  _ = parse(line) catch reason { return reason.name }
  "accepted"
}

test "a line that isn't a command is unknown" {
  expect rejection_of(each("", " ", "open rose 2027-01-07 3", "GET / HTTP/1.1")) == "unknown"
  expect rejection_of([0xff]) == "unknown"
}

test "OPEN says which argument is wrong" {
  for (line, expected) in [
    ("OPEN mt-rose-2 2027-01-07 1", "accepted"),
    (" OPEN  rose\t2028-02-29 1000 ", "accepted"),
    ("OPEN rose 2027-01-07", "arguments"),
    ("OPEN rose 2027-01-07 3 4", "arguments"),
    ("OPEN Rose 2027-01-07 3", "course"),
    ("OPEN rosé 2027-01-07 3", "course"),
    ("OPEN rose 2027-02-29 3", "date"),
    ("OPEN rose 2027-1-7 3", "date"),
    ("OPEN rose 2027-01-07 0", "points"),
    ("OPEN rose 2027-01-07 1001", "points"),
    ("OPEN rose 2027-01-07 +3", "points"),
    ("OPEN rose 2027-01-07 18446744073709551617", "points"),
  ] {
    expect rejection_of(line) == expected
  }

  expect rejection_of("OPEN {"a".repeat(64)} 2027-01-07 3") == "accepted"
  expect rejection_of("OPEN {"a".repeat(65)} 2027-01-07 3") == "course"
}

test "SAMPLE says which argument is wrong" {
  for (numbers, expected) in [
    ("1 1500 1420 2780 2250 1117", "accepted"),
    ("1000 100000 100000 1000000 1000000 100000", "accepted"),
    ("1 0 0 0 0 1", "accepted"),
    ("1 1500 1420 2780 2250", "arguments"),
    ("0 1500 1420 2780 2250 1117", "point"),
    ("1001 1500 1420 2780 2250 1117", "point"),
    ("1 150.0 1420 2780 2250 1117", "length"),
    ("1 100001 1420 2780 2250 1117", "length"),
    ("1 1500 -1 2780 2250 1117", "length"),
    ("1 1500 1420 1000001 2250 1117", "weight"),
    ("1 1500 1420 2780 x 1117", "weight"),
    ("1 1500 1420 2780 2250 0", "area"),
    ("1 1500 1420 2780 2250 100001", "area"),
  ] {
    expect rejection_of("SAMPLE rose 2027-01-07 {numbers}") == expected
  }
}

test "POINTS and HISTORY say which argument is wrong" {
  for (line, expected) in [
    ("POINTS rose 2027-01-07", "accepted"),
    ("POINTS rose 2027-01-07 1", "arguments"),
    ("POINTS Rose 2027-01-07", "course"),
    ("HISTORY rose 2027-01-07 1000", "accepted"),
    ("HISTORY rose 2027-01-07", "arguments"),
    ("HISTORY rose 2027-02-29 1", "date"),
    ("HISTORY rose 2027-01-07 0", "point"),
  ] {
    expect rejection_of(line) == expected
  }
}

test "RECOUNT says which argument is wrong" {
  for (rest, expected) in [
    ("rose 2027-01-07 1 1000", "accepted"),
    ("rose 2027-01-07 1000 1", "accepted"),
    ("rose 2027-01-07 3", "arguments"),
    ("rose 2027-01-07 3 4 5", "arguments"),
    ("Rose 2027-01-07 0 0", "course"),
    ("rose 2027-02-29 0 0", "date"),
    ("rose 2027-01-07 0 2", "points"),
    ("rose 2027-01-07 1001 2", "points"),
    ("rose 2027-01-07 2 0", "points"),
    ("rose 2027-01-07 2 1001", "points"),
    ("rose 2027-01-07 2 x", "points"),
  ] {
    expect rejection_of("RECOUNT {rest}") == expected
  }
}

test "CORRECT says which argument is wrong, but leaves its version for later" {
  for (rest, expected) in [
    ("1 1 1500 1420 2780 2250 1117", "accepted"),
    ("1 1 LOST", "accepted"),
    ("1 x LOST", "accepted"),
    ("1 1 GONE", "arguments"),
    ("1 1 lost", "arguments"),
    ("1 LOST", "arguments"),
    ("1 1500 1420 2780 2250 1117", "arguments"),
    ("0 1 LOST", "point"),
    ("1 x 100001 1420 2780 2250 1117", "length"),
    ("1 1 1500 1420 2780 x 1117", "weight"),
    ("1 1 1500 1420 2780 2250 0", "area"),
  ] {
    expect rejection_of("CORRECT rose 2027-01-07 {rest}") == expected
  }
}
