part of state

// What a review leaves passes the check on a save, though that sees expired handovers too.
pub proof fn review_skips_no_hold(saved: Group, live: Group, after: Group, review: Review) {
  require live.is_live_part_of(saved, review.now)
  require after.is_settled(review.roster)
  require live.is_spared(after, review.roster)
  claim skips_no_hold(saved, after, review.now)

  prove saved.standings.count(
    (person, was) => was.is_live(review.now) and stays(after.standings.get(person))
  ) == live.standings.count((person, _) => stays(after.standings.get(person)))
  prove saved.standings.count(
    (person, was) => was.is_live(review.now) and leaves(was, after.standings.get(person))
  ) == live.standings.count((person, was) => leaves(was, after.standings.get(person)))
  prove every person, _ in live.standings {
    stays(after.standings.get(person)) == after.policy.admits(review.roster.get(person))
  }

  prove every person, was in live.standings {
    leaves(was, after.standings.get(person))
      == group.loses_support(was, after.policy, review.roster.get(person))
  }

  prove live.standings.count((person, _) => stays(after.standings.get(person)))
    == live.standings.count((person, _) => after.policy.admits(review.roster.get(person)))
  prove live.standings.count((person, was) => leaves(was, after.standings.get(person)))
    == live.standings.count(
      (person, was) => group.loses_support(was, after.policy, review.roster.get(person))
    )
  prove is_within_threshold(saved, after, review.now)
    == not live.would_lose_too_many(after.policy, review.roster)
}

proof fn clearing_hides_no_removal(saved: Group, cleared: Group, at: Moment, now: Moment) {
  require at <= now, cleared.is_live_part_of(saved, at)
  require every person, was in saved.standings {
    if was.is_live(at) { cleared.standings.get(person) == was }
  }

  claim stands_in_for(cleared, saved, now)

  prove every next: Group {
    is_within_threshold(saved, next, now) == is_within_threshold(cleared, next, now)
  } by {
    clearing_keeps_threshold(saved, cleared, next, at, now)
  }
}

proof fn clearing_keeps_threshold(
  saved: Group,
  cleared: Group,
  next: Group,
  at: Moment,
  now: Moment,
) {
  require at <= now, cleared.is_live_part_of(saved, at)
  claim is_within_threshold(saved, next, now) == is_within_threshold(cleared, next, now)

  prove saved.standings.count(
    (person, was) => was.is_live(now) and stays(next.standings.get(person))
  )
    == cleared.standings.count(
      (person, was) => was.is_live(now) and stays(next.standings.get(person))
    )
  prove saved.standings.count(
    (person, was) => was.is_live(now) and leaves(was, next.standings.get(person))
  )
    == cleared.standings.count(
      (person, was) => was.is_live(now) and leaves(was, next.standings.get(person))
    )
}
