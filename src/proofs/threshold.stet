part of threshold

// What a review leaves is within the threshold, or lets nobody go.
pub proof fn review_keeps_threshold(live: Group, after: Group, review: Review) {
  require every person: Text {
    group.person_agrees(after.standings.get(person), after.policy, review.roster.get(person))
  }

  require if live.would_lose_too_many(after.policy, review.roster) {
    every person, was in live.standings { not group.is_let_go(was, after.standings.get(person)) }
  }

  require every person, was in live.standings {
    if was.ends_at() is some(end)
        and review.roster.get(person) is some(job)
        and not after.policy.admits(job) {
      group.is_handed_over(was, after.standings.get(person), end)
    }
  }

  claim group_keeps_threshold(live, after)

  prove every person, _ in live.standings {
    stays(after.standings.get(person)) == after.policy.admits(review.roster.get(person))
  }

  prove every person, was in live.standings {
    leaves(was, after.standings.get(person))
      == group.loses_support(was, after.policy, review.roster.get(person))
  }

  // So the outcome shows the same people staying and leaving as the review counted.
  prove live.standings.count((person, _) => stays(after.standings.get(person)))
    == live.standings.count((person, _) => after.policy.admits(review.roster.get(person)))
  prove live.standings.count((person, was) => leaves(was, after.standings.get(person)))
    == live.standings.count(
      (person, was) => group.loses_support(was, after.policy, review.roster.get(person))
    )
}

// It's enough to check one copy of the group, since any other has the same members.
pub proof fn kept_if_one_copy_keeps(
  before: State,
  after: State,
  name: Text,
  live: Group,
  saved: Group,
  now: Moment,
) {
  claim if has_members(before, name, live, now)
      and after.has_group(name, saved)
      and group_keeps_threshold(live, saved) {
    saved_group_keeps_threshold(before, after, name, now)
  }

  if has_members(before, name, live, now)
      and after.has_group(name, saved)
      and group_keeps_threshold(live, saved) {
    prove every was: Group {
      every group: Group {
        if has_members(before, name, was, now) and after.has_group(name, group) {
          group_keeps_threshold(was, group)
        }
      }
    } by {
      same_members_keep_threshold(live, saved, was, group)
    }
  }
}

proof fn same_members_keep_threshold(live: Group, saved: Group, was: Group, group: Group) {
  require live.policy == was.policy, saved.policy == group.policy
  require every person: Text { live.standings.get(person) == was.standings.get(person) }
  require every person: Text { saved.standings.get(person) == group.standings.get(person) }
  require group_keeps_threshold(live, saved)
  claim group_keeps_threshold(was, group)

  permutation_of_equal_maps(live.standings, was.standings)
  prove was.standings.count((person, _) => stays(group.standings.get(person)))
    == was.standings.count((person, _) => stays(saved.standings.get(person)))
  prove was.standings.count((person, _) => stays(saved.standings.get(person)))
    == live.standings.count((person, _) => stays(saved.standings.get(person)))
  prove was.standings.count((person, it) => leaves(it, group.standings.get(person)))
    == was.standings.count((person, it) => leaves(it, saved.standings.get(person)))
  prove was.standings.count((person, it) => leaves(it, saved.standings.get(person)))
    == live.standings.count((person, it) => leaves(it, saved.standings.get(person)))
}

// A change that keeps the policy, and lets go of nobody whom a rule admits, is within the
// threshold.
pub proof fn kept_if_matched_stay(before: State, after: State, name: Text, now: Moment) {
  require after.policies.row(name) == before.policies.row(name)
  require every person: Text {
    if before.standings.row((name, person))?.status is some(:matched) {
      after.standings.row((name, person)) is some(kept) and kept.ends_at() is none
    }
  }

  claim saved_group_keeps_threshold(before, after, name, now)
}

// So is one that takes out one of them, if the headcount allows it.
pub proof fn kept_if_one_leaves(
  before: State,
  after: State,
  name: Text,
  person: Text,
  now: Moment,
) {
  require before.standings.is_in_step()
  require after.policies.row(name) == before.policies.row(name)
  require before.standings.row((name, person))?.status is some(:matched)
  require after.standings.row((name, person)) is none
  require every other: Text {
    other == person or after.standings.row((name, other)) == before.standings.row((name, other))
  }

  require if before.policies.row(name) is some(policy) {
    before.standings.headcount(name).allows_one_more(policy.max_removal_percent, was_matched: true)
  }

  claim saved_group_keeps_threshold(before, after, name, now)

  prove every was: Group {
    every group: Group {
      if has_members(before, name, was, now) and after.has_group(name, group) {
        group_keeps_threshold(was, group)
      }
    }
  } by {
    before.standings.counts(name, was.standings)
    one_leaver_keeps_threshold(was, group, person, before.standings.headcount(name))
  }
}

proof fn one_leaver_keeps_threshold(was: Group, group: Group, person: Text, headcount: Headcount) {
  require group.policy == was.policy
  require was.standings.get(person)?.status is some(:matched), not group.standings.has(person)
  require every other, it in was.standings { other == person or group.standings.get(other) == it }
  require was.standings.count((_, it) => it.status is :matched) == headcount.matched
  require was.standings.count((_, it) => it.hold() is not none) <= headcount.held
  require headcount.allows_one_more(was.policy.max_removal_percent, was_matched: true)
  claim group_keeps_threshold(was, group)

  counts_without(was.standings, person)
  spec staying = was.standings.count((each, _) => stays(group.standings.get(each)))
  spec leaving = was.standings.count((each, it) => leaves(it, group.standings.get(each)))
  prove staying == was.standings.count((each, it) => each != person and it.status is :matched)
  prove leaving == was.standings.count((each, it) => each == person or it.hold() is not none)
  fewer_are_within(leaving, headcount.held + 1, staying, was.policy.max_removal_percent)
}

proof fn fewer_are_within(leaving: Int, most: Int, staying: Int, percent: Int) {
  require 0 <= percent <= 100, leaving <= most, most * 100 <= percent * (most + staying)
  claim leaving * 100 <= percent * (leaving + staying)
}

// How a departure's two counts follow from a headcount.
pub proof fn counts_without(members: Map<Text, Standing>, person: Text) {
  require members.get(person) is some(own) and own.hold() is none
  claim members.count((each, it) => each != person and it.status is :matched)
    == members.count((_, it) => it.status is :matched)
      - Int(members.get(person)?.status is some(:matched))
  claim members.count((each, it) => each == person or it.hold() is not none)
    == members.count((_, it) => it.hold() is not none) + 1

  if members.entry_list().find_where(entry => entry.key == person) is some(at) {
    count_differs_at(
      members.entry_list(),
      at,
      it => it.key == person or it.value.hold() is not none,
      it => it.value.hold() is not none,
    )
  }
}
