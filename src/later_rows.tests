test "the last check is the latest one, wherever its row is" {
  var dates: List<Text> = ["2020-12-31", "2020-02-01"]
  dates.insert(each(0..=2), "2021-01-01")
  rows = dates.map(date => "{date},007,1\n").join("")
  expect last_check(rows) == Date { year: 2021, month: 1, day: 1 }
  expect last_check("") is none
}

fn last_check(rows: Str) -> Date? {
  checks = "date,member,amount\n{rows}"
  files = Files { members: "", billing: "", board: "", history: "", checks }
  last_date(:check, read_sent(:checks, files))
}
