part of departures

proof fn departure_follows(before: State, after: State, person: Text, now: Moment) {
  require identical(after.policies, before.policies),
    identical(after.older_groups, before.older_groups)
  require every each: Text {
    after.people.row(each) == if each == person { none } else { before.people.row(each) }
  }

  require every name: Text { is_departure(before, after, name, person, now) }
  require every key: (Text, Text) {
    (key.1 == person and before.policies.row(key.0) is not none)
      or after.standings.row(key) == before.standings.row(key)
  }

  claim if store_agrees(before) { store_agrees(after) }
  claim if before.standings.is_in_step() { store_keeps_threshold(before, after, now) }
  claim if before.standings.is_in_step() {
    every name: Text { is_out_or_must_wait(before, after, name, person) }
  }

  if before.standings.is_in_step() {
    prove every name: Text { saved_group_keeps_threshold(before, after, name, now) } by {
      if before.standings.row((name, person))?.status is some(:matched)
          and after.standings.row((name, person)) is none {
        threshold.kept_if_one_leaves(before, after, name, person, now)
      } else {
        threshold.kept_if_matched_stay(before, after, name, now)
      }
    }

    prove every name: Text { is_out_or_must_wait(before, after, name, person) } by {
      waits_only_if_over(before, after, name, person, now)
    }
  }
}

proof fn waits_only_if_over(before: State, after: State, name: Text, person: Text, now: Moment) {
  require before.standings.is_in_step(), is_departure(before, after, name, person, now)
  claim is_out_or_must_wait(before, after, name, person)

  if after.standings.row((name, person)) is some(standing) {
    prove every was: Group {
      if before.has_group(name, was) { must_wait(was, person, standing) }
    } by {
      if was.standings.get(person) is some(own) and own.hold() is none {
        before.standings.counts(name, was.standings)
        threshold.counts_without(was.standings, person)
      }
    }
  }
}
