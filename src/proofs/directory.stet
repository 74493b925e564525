part of directory

// A group that agreed with the roster has nobody else to change when one person is taken off it.
proof fn review_is_departure(saved: Group, after: Group, person: Str, review: Review) {
  require follows(saved.as_of(review.now), after, review.roster), not review.roster.has(person)
  require every other: Text {
    other == person or saved.reflects(other, review.roster.get(other))
  }

  claim differs_only_for(person, saved.as_of(review.now), after)
  claim is_out_or_must_wait(person, saved.as_of(review.now), after)

  (live, roster) = (saved.as_of(review.now), review.roster)
  prove every other: Text { other == person or live.reflects(other, roster.get(other)) }
  prove live.standings.count((each, _) => live.policy.admits(roster.get(each)))
    == live.standings.count((each, was) => each != person and was.status is :matched)
  prove live.standings.count((each, was) => group.loses_support(was, live.policy, roster.get(each)))
    == live.standings.count((each, was) => each == person or was.hold() is not none)
}
