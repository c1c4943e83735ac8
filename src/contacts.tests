import ./refusal { Refusal }

test "the next contact is the first that hasn't begun" {
  schedule = [Contact { start: 10, end: 20 }, Contact { start: 30, end: 40 }]
  expect next(schedule, 9) == schedule[0]
  expect next(schedule, 10) == schedule[1]
  expect next(schedule, 30) is none
}

test "a schedule has to be in order, with no overlaps" {
  first = "1970-01-01T00:00:10Z 1970-01-01T00:00:20Z"
  expect parse(first) == [Contact { start: 10, end: 20 }]

  (second, problem) = each(
    (
      "1970-01-01T00:00:20Z 1970-01-01T00:00:30Z",
      "the contact starts before the previous one has ended",
    ),
    ("1970-01-01T00:00:40Z 1970-01-01T00:00:30Z", "the contact ends before it starts"),
    ("1970-01-01T00:00:40Z", "expected START END"),
    ("noon night", "expected a time such as 2027-03-01T10:00:00Z"),
  )
  expect parse("{first}\n{second}") fails Refusal { message, .. } and message == "line 2: {problem}"
}
