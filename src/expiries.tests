import ./membership { Exception }

// Work that grows with the expiries already cleared, or with their groups, runs out of time here.
test "many expiries are recorded in time and in order, however they're spread" {
  set_time_limit(60s)
  (groups, others) = each((1, 50_000), (100, 500), (12_000, 0))
  gap = each(0us, 100us)
  is_handover = each(false, true)

  began = Moment.epoch() + 1h
  due = List.filled_by(12_000, n => (began + gap * n, "g{n % groups}", "p{n}"))
  var state = State {}
  state.history.finish_opening()
  staying = Map.of_pairs(List.filled_by(others, n => {
    ("other{n}", Standing { rules: ["all"], status: :matched })
  }))

  for n in 0..groups { _ = state.standings.save("g{n}", Map(), staying) }

  for (until, name, person) in due {
    if is_handover {
      state.standings.set(name, person, Standing { rules: ["all"], status: :handover(until) })
    } else {
      state.exceptions.put((name, person), Exception { reason: "audit", granted_by: "ada", until })
    }
  }

  expire(edit state, began + 1h)
  recorded = state.history.page(0, due.size + 1, none, none)
  expect recorded.all(it => it.change is :left and it.cause is :expiry)
  expect recorded.map(it => (it.at, copy it.group, copy it.person)) == due.sorted()
}
