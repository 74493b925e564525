import ./group { Held }

fn held_in(hold: Str) -> Standing {
  held = Held { hold, old_job: none, handover_until: Moment.epoch() }
  Standing { rules: ["all"], status: :held(held) }
}

test "trimming lists just those who are still held, and leaves nothing of an empty group" {
  var standings = Standings.new()
  for (person, hold) in [("ann", "first"), ("bo", "first"), ("cy", "second")] {
    standings.set("crm", person, held_in(hold))
  }

  for person in ["ann", "cy"] { standings.set("crm", person, none) }
  standings.trim_holds("crm", standings.of_group("crm"))
  expect standings.holds.all().to_list() == [(("crm", "first"), ["bo"])]

  standings.set("crm", "bo", none)
  standings.trim_holds("crm", Map())
  expect standings.holds.size() + standings.headcounts.size() == 0
}
