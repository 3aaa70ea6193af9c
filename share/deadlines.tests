import ./schedule { day }

// A day of 2027, such as "03-01".
fn on(text: Str) -> Date { day("2027-{text}") }

fn waiting(sent: Str) -> SentFix { SentFix { sent_on: on(sent) } }

fn returned(sent: Str, back: Str) -> SentFix {
  SentFix { sent_on: on(sent), returned_on: on(back) }
}

// A major finding from March 1, which is due on March 31 unless something moves it.
fn major(fixes: [SentFix], extensions: [MoreTime] = []) -> Deadline {
  deadline(on("03-01"), :major, fixes, extensions)
}

fn due(text: Str, overdue_from: Str?) -> Deadline {
  Deadline { day: on(text), overdue_from: overdue_from.map(it => on(it)) }
}

test "a fix is due 90, 30 or 14 days after the visit, and is overdue from the next day" {
  expect Rating.all.map(rating => deadline(on("03-01"), rating, [], []))
    == [due("05-30", "05-31"), due("03-31", "04-01"), due("03-15", "03-16")]
  expect ["03-31", "04-01", "04-10"].map(today => major([]).days_overdue(on(today))) == [0, 1, 10]
}

test "a fix that's in time holds its finding for as long as it waits, and a late one doesn't" {
  expect major([waiting("03-31")]) == due("03-31", none)
  expect major([each(waiting("04-01"), returned("04-01", "04-12"))]) == due("03-31", "04-01")
}

test "returning a first fix that's in time leaves at least 14 days" {
  expect major([returned("03-02", each("03-02", "03-17"))]) == due("03-31", "04-01")
  expect major([returned("03-02", "03-18")]) == due("04-01", "04-02")
  expect major([returned("03-31", "05-10")]) == due("05-24", "05-25")
}

test "returning a later fix gives no more time, and doesn't count the wait as overdue" {
  first = returned("03-31", "05-10")
  expect major([first, waiting("05-24")]) == due("05-24", none)
  expect major([first, returned("05-20", each("05-24", "05-25"))]) == due("05-24", "05-25")

  second = returned("05-24", "05-28")
  expect major([first, second]) == due("05-24", "05-28")
  expect major([first, second]).days_overdue(on("05-28")) == 1
  third = each(waiting("05-28"), returned("05-28", "06-05"))
  expect major([first, second, third]) == due("05-24", "05-28")
}

test "an extension stands if it's later" {
  expect major([], [MoreTime { until: on("06-30") }]) == due("06-30", "07-01")
  expect major([], [MoreTime { until: on("03-20") }]) == due("03-31", "04-01")
}

test "an extension puts a late fix in time while it waits, but not once it has been returned" {
  more = MoreTime { until: on("04-15") }
  expect major([waiting("04-10")], [more]) == due("04-15", none)
  expect major([returned("04-10", "04-12")], [more]) == due("04-26", "04-27")
  expect major([returned("04-10", "04-12")], [MoreTime { ..more, is_after_return: true }])
    == due("04-15", "04-16")
}

test "a deadline is near for its last 7 days and on the day, unless a fix is waiting" {
  expect ["03-23", "03-24", "03-31", "04-01"].map(today => major([]).is_near(on(today)))
    == [false, true, true, false]
  expect not major([waiting("03-02")]).is_near(on("03-24"))
}
