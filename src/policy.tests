import ./samples { job_in }

fn admits(rule: Str, department: Str, location: Str, level: Int) -> Bool {
  json.decode<Rule>(rule).admits(job_in(department, location, level))
}

const narrow =
  `{"name":"r","departments":["Sales","Légal"],"locations":["Oslo"],"min_level":2,"max_level":4}`

test "a job has to meet every condition" {
  expect admits(narrow, each("sales", "LÉGAL"), "Oslo", each(2, 3, 4))
  expect not admits(narrow, "Support", "Oslo", 3)
  expect not admits(narrow, "Sales", "Lima", 3)
  expect not admits(narrow, "Sales", "Oslo", each(1, 5))
}

test "a rule with no conditions admits everyone" (level: Int) {
  expect admits(`{"name":"all"}`, "Sales", "Oslo", level)
}
