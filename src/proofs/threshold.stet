part of threshold

// What a review leaves is within the threshold, or lets nobody go.
pub proof fn review_skips_no_hold(live: Group, after: Group, review: Review) {
  require after.is_settled(review.roster)
  require live.is_spared(after, review.roster)
  claim skips_no_hold(live, after)

  prove every person, _ in live.standings {
    stays(after.standings.get(person)) == after.policy.admits(review.roster.get(person))
  }

  prove every person, was in live.standings {
    leaves(was, after.standings.get(person))
      == group.loses_support(was, after.policy, review.roster.get(person))
  }

  prove live.standings.count((person, _) => stays(after.standings.get(person)))
    == live.standings.count((person, _) => after.policy.admits(review.roster.get(person)))
  prove live.standings.count((person, was) => leaves(was, after.standings.get(person)))
    == live.standings.count(
      (person, was) => group.loses_support(was, after.policy, review.roster.get(person))
    )
  prove is_within_threshold(live, after)
    == not live.would_lose_too_many(after.policy, review.roster)
}
