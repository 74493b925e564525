part of state

// What a review leaves passes the check on a save, though that sees expired handovers too.
pub proof fn review_skips_no_hold(saved: Group, live: Group, after: Group, review: Review) {
  require live.is_live_part_of(saved, review.now)
  require after.is_settled(review.roster)
  require live.is_spared(after, review.roster)
  claim skips_no_hold(saved, after, review.now)

  prove saved.standings.count(
    (person, was) => was.is_live(review.now) and stays(after.standings.get(person))
  ) == live.standings.count((person, _) => stays(after.standings.get(person)))
  prove saved.standings.count(
    (person, was) => was.is_live(review.now) and leaves(was, after.standings.get(person))
  ) == live.standings.count((person, was) => leaves(was, after.standings.get(person)))
  prove every person, _ in live.standings {
    stays(after.standings.get(person)) == after.policy.admits(review.roster.get(person))
  }

  prove every person, was in live.standings {
    leaves(was, after.standings.get(person))
      == group.loses_support(was, after.policy, review.roster.get(person))
  }

  prove live.standings.count((person, _) => stays(after.standings.get(person)))
    == live.standings.count((person, _) => after.policy.admits(review.roster.get(person)))
  prove live.standings.count((person, was) => leaves(was, after.standings.get(person)))
    == live.standings.count(
      (person, was) => group.loses_support(was, after.policy, review.roster.get(person))
    )
  prove is_within_threshold(saved, after, review.now)
    == not live.would_lose_too_many(after.policy, review.roster)
}
