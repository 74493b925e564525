part of directory

// Whether the person is out of the group, unless they were held or its headcount says to hold them.
spec fn is_departure(before: State, after: State, name: Text, person: Text, now: Moment) -> Bool {
  standing = after.standings.row((name, person))
  policy = before.policies.row(name) else return true
  was = before.live_standing((name, person), now) else return standing is none
  if was.hold() is not none { return standing == was }
  headcount = before.standings.headcount(name)
  if headcount.allows_one_more(policy.max_removal_percent, Int(was.status is :matched)) {
    standing is none
  } else {
    standing is some(kept) and kept.hold() is not none and kept.ends_at() == was.ends_at()
  }
}

proof fn departure_follows(before: State, after: State, person: Text, now: Moment) {
  require identical(after.policies, before.policies),
    identical(after.older_groups, before.older_groups)
  require every each: Text {
    after.people.row(each) == if each == person { none } else { before.people.row(each) }
  }

  require every name: Text { is_departure(before, after, name, person, now) }
  require every key: (Text, Text) {
    (key.1 == person and before.policies.row(key.0) is not none)
      or after.standings.row(key) == before.standings.row(key)
  }

  claim if before.is_settled() { after.is_settled() }
  claim if before.standings.is_in_step() { holds_first(before, after, now) }
  claim if before.standings.is_in_step() {
    every name: Text { is_out_or_must_wait(before, after, name, person) }
  }

  if before.standings.is_in_step() {
    prove every name: Text { spares(before, after, name, now) } by {
      if before.standings.row((name, person))?.status is some(:matched)
          and after.standings.row((name, person)) is none {
        threshold.spares_if_one_leaves(before, after, name, person, now)
      } else {
        threshold.spares_if_matched_stay(before, after, name, now)
      }
    }

    prove every name: Text { is_out_or_must_wait(before, after, name, person) } by {
      waits_only_if_over(before, after, name, person, now)
    }
  }
}

proof fn waits_only_if_over(before: State, after: State, name: Text, person: Text, now: Moment) {
  require before.standings.is_in_step(), is_departure(before, after, name, person, now)
  claim is_out_or_must_wait(before, after, name, person)

  if after.standings.row((name, person)) is some(standing) {
    prove every was: Group {
      if before.has_group(name, was) { must_wait(was, person, standing) }
    } by {
      if was.standings.get(person) is some(own) and own.hold() is none {
        before.standings.counts(name, was.standings)
        threshold.counts_without(was.standings, person)
      }
    }
  }
}

proof fn confirmation_follows(before: State, after: State, name: Text, hold: Text, now: Moment) {
  require identical(after.policies, before.policies),
    identical(after.older_groups, before.older_groups)
  require identical(after.people, before.people)
  require every key: (Text, Text) { is_confirmation(before, after, key, name, hold, now) }
  claim holds_first(before, after, now)
  claim if before.is_settled() { after.is_settled() }

  prove every each: Text { spares(before, after, each, now) } by {
    threshold.spares_if_matched_stay(before, after, each, now)
  }
}
