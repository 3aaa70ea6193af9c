test "a text can have 2,000 characters, however many bytes they take" {
  (longest, too_long) = ("é".repeat(2_000), "e".repeat(2_001))
  expect Note.of(longest) is not none and FixText.of(longest) is not none
  expect Note.of(too_long) is none and FixText.of(too_long) is none
}

test "a fix needs a description" { expect FixText.of(each("", " \n")) is none }

test "a fix that was saved without its day is dated by its factory's time zone" {
  details = Details { name: "Bajío", place: "León", time_zone: "America/Mexico_City" }
  fix = Fix { author_id: "ann", text: "Done.", sent_at: Moment.epoch() }
  expect "{fix.sent_on(Factory { details })}" == "1969-12-31"
}
