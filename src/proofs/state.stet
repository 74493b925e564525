part of state

// What a review leaves passes the check on a save, though that sees expired handovers too.
pub proof fn review_skips_no_hold(saved: Group, live: Group, after: Group, review: Review) {
  require live.is_live_part_of(saved, review.now)
  require after.is_settled(review.roster)
  require live.is_spared(after, review.roster)
  claim skips_no_hold(saved, after, review.now)

  prove saved.standings.count(
    (person, was) => was.is_live(review.now) and stays(after.standings.get(person))
  ) == live.standings.count((person, _) => stays(after.standings.get(person)))
  prove saved.standings.count(
    (person, was) => was.is_live(review.now) and leaves(was, after.standings.get(person))
  ) == live.standings.count((person, was) => leaves(was, after.standings.get(person)))
  prove every person, _ in live.standings {
    stays(after.standings.get(person)) == after.policy.admits(review.roster.get(person))
  }

  prove every person, was in live.standings {
    leaves(was, after.standings.get(person))
      == group.loses_support(was, after.policy, review.roster.get(person))
  }

  prove live.standings.count((person, _) => stays(after.standings.get(person)))
    == live.standings.count((person, _) => after.policy.admits(review.roster.get(person)))
  prove live.standings.count((person, was) => leaves(was, after.standings.get(person)))
    == live.standings.count(
      (person, was) => group.loses_support(was, after.policy, review.roster.get(person))
    )
  prove is_within_threshold(saved, after, review.now)
    == not live.would_lose_too_many(after.policy, review.roster)
}

proof fn clearing_hides_no_removal(saved: Group, cleared: Group, at: Moment, now: Moment) {
  require at <= now, cleared.is_live_part_of(saved, at)
  require every person, was in saved.standings {
    if was.is_live(at) { cleared.standings.get(person) == was }
  }

  claim stands_in_for(cleared, saved, now)

  prove every next: Group {
    is_within_threshold(saved, next, now) == is_within_threshold(cleared, next, now)
  } by {
    clearing_keeps_threshold(saved, cleared, next, at, now)
  }
}

proof fn clearing_keeps_threshold(
  saved: Group,
  cleared: Group,
  next: Group,
  at: Moment,
  now: Moment,
) {
  require at <= now, cleared.is_live_part_of(saved, at)
  claim is_within_threshold(saved, next, now) == is_within_threshold(cleared, next, now)

  spec staying =
    saved.standings.count((person, was) => was.is_live(now) and stays(next.standings.get(person)))
  spec still_staying =
    cleared.standings.count((person, was) => was.is_live(now) and stays(next.standings.get(person)))
  spec leaving = saved.standings.count(
    (person, was) => was.is_live(now) and leaves(was, next.standings.get(person))
  )
  spec still_leaving = cleared.standings.count(
    (person, was) => was.is_live(now) and leaves(was, next.standings.get(person))
  )

  // Neither count includes a handover that has run out.
  prove staying == still_staying
  prove leaving == still_leaving
  threshold_by_counts(saved, next, now, leaving, staying, saved.policy.max_removal_percent)
  threshold_by_counts(cleared, next, now, leaving, staying, saved.policy.max_removal_percent)
}

proof fn threshold_by_counts(
  before: Group,
  after: Group,
  now: Moment,
  leaving: Int,
  staying: Int,
  percent: Int,
) {
  require percent == before.policy.max_removal_percent
  require staying == before.standings.count(
    (person, was) => was.is_live(now) and stays(after.standings.get(person))
  )
  require leaving == before.standings.count(
    (person, was) => was.is_live(now) and leaves(was, after.standings.get(person))
  )
  claim is_within_threshold(before, after, now)
    == (leaving * 100 <= percent * (leaving + staying)
      and leaving * 100 <= after.policy.max_removal_percent * (leaving + staying))
}
