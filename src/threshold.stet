// The threshold, as a rule about any change. It's judged by the outcome alone, so it also covers
// routes that are added later. It doesn't share src/group.stet's counting, or one slip would change
// both.
import ./group { Group, Headcount, Review, Standing }
import ./state { State }

part proofs/threshold

pub type Who = anyone | administrator | nobody

// What a change did to those members of one group whose rows it edited.
data Edits {
  more_staying: Int = 0,  // than were matched
  more_leaving: Int = 0,  // than were held
  lets_go: Bool = false,
  lets_go_matched: Bool = false,
  lets_go_held: Bool = false,
}

fn Edits.add(edit self, was: Standing, standing: Standing?, now: Moment) {
  (was_matched, was_held) = (was.status is :matched, was.hold() is not none)
  @more_staying += Int(was.is_live(now) and stays(standing)) - Int(was_matched)
  @more_leaving += Int(was.is_live(now) and leaves(was, standing)) - Int(was_held)
  if was.is_live(now) and is_let_go(was, standing) {
    @lets_go = true
    if was_matched { @lets_go_matched = true }
    if was_held { @lets_go_held = true }
  }
}

// This runs at every save, so it reads only the rows that were edited.
pub fn who_may_save(before: State, after: State, now: Moment) -> Who {
  leaves_strays = not after.policies.all_changes(before.policies, (name, _, policy) => {
    policy is not none or after.standings.rows.count_under(name) == 0
  })

  if leaves_strays { return :nobody }

  var groups = Map<Text, Edits>()
  _ = after.standings.rows.all_changes(before.standings.rows, ((name, _), was, standing) => {
    if was is some(earlier) {
      groups.get_or_insert(name, Edits {}).add(earlier, standing, now)
    }

    true
  })

  var who = Who.anyone
  for name, edits in groups {
    if not edits.lets_go { continue }
    percent = min(
      before.policies.read(name, policy => policy.max_removal_percent) else return :nobody,
      after.policies.read(name, policy => policy.max_removal_percent) else return :nobody,
    )
    headcount = before.standings.headcount(name)
    staying = headcount.matched + edits.more_staying
    leaving = headcount.held + edits.more_leaving
    is_over = leaving * 100 > percent * (leaving + staying)
    if is_over and edits.lets_go_matched { return :nobody }
    if is_over or edits.lets_go_held { who = :administrator }
  }

  who
}

// Whether a member is removed, or is given a new time at which their access ends.
fn is_let_go(was: Standing, standing: Standing?) -> Bool {
  kept = standing else return true
  kept.ends_at() is not none and kept.ends_at() != was.ends_at()
}

fn stays(standing: Standing?) -> Bool { standing?.status is some(:matched) }

// A handover that runs on counts as neither staying nor leaving.
fn leaves(was: Standing, standing: Standing?) -> Bool {
  match standing?.status {
    some(:matched) => false
    some(:handover(until)) => was.ends_at() != until
    none | some(:held(_) | :held_handover(_, _)) => true
  }
}

// The rest is the same rule for proofs, which count whole groups. Keep it apart from
// `who_may_save`. src/threshold.tests checks that the two agree.

// Whether no group has lost more than its threshold without a hold, or been deleted with members.
pub spec fn store_keeps_threshold(before: State, after: State, now: Moment) -> Bool {
  every name: Text { saved_group_keeps_threshold(before, after, name, now) }
}

// The same of the one group that's saved under this name.
pub spec fn saved_group_keeps_threshold(
  before: State,
  after: State,
  name: Text,
  now: Moment,
) -> Bool {
  every was: Group {
    if has_members(before, name, was, now) {
      (after.policies.row(name) is not none or was.standings.is_empty()) and every group: Group {
        if after.has_group(name, group) { group_keeps_threshold(was, group) }
      }
    }
  }
}

// Whether this is the saved group, without the handovers that have run out.
pub spec fn has_members(state: State, name: Text, group: Group, now: Moment) -> Bool {
  state.policies.row(name) == group.policy and every person: Text {
    state.live_standing((name, person), now) == group.standings.get(person)
  }
}

// Whether those leaving are within the threshold, or else nobody whom a rule admitted is let go. An
// administrator may confirm a hold or end a handover, so this says nothing of the other members.
pub spec fn group_keeps_threshold(before: Group, after: Group) -> Bool {
  opaque
  is_within_threshold(before, after) or every person, was in before.standings {
    not (was.status is :matched and is_let_go(was, after.standings.get(person)))
  }
}

spec fn is_within_threshold(before: Group, after: Group) -> Bool {
  staying = before.standings.count((person, _) => stays(after.standings.get(person)))
  leaving = before.standings.count((person, was) => leaves(was, after.standings.get(person)))
  leaving * 100 <= before.policy.max_removal_percent * (leaving + staying)
    and leaving * 100 <= after.policy.max_removal_percent * (leaving + staying)
}
