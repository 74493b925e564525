// The changes that routes make to the stored groups, and what they report.
import json { Json }
import server/saved_state { Tx }
import ./group { Group, Held, Review }
import ./policy { Policy }
import ./staff { Roster }
import ./state { State }

// What one change did to one group. Each list is of people's ids, in order.
pub data Changes is Json {
  group: Text,
  joined: List<Text> = [],
  left: List<Text> = [],
  handed_over: List<Text> = [],
  restored: List<Text> = [],  // They were on their way out, and that's been undone.
  held: List<Text> = [],
  hold: Text? = none,  // the id that confirms the removals in `held`
}

pub fn find_group(state: State, name: Str, now: Moment) -> Group? {
  state.groups.read(name, group => group.as_of(now))
}

pub data RosterReport is Json {
  people: Int,
  hired: Int,
  transferred: Int,
  departed: Int,
  groups: List<Changes>,  // only those that had any
}

pub fn submit_roster(edit state: State, edit tx: Tx, roster: Roster) -> RosterReport {
  previous = state.people.all().to_map()
  for id, _ in previous {
    if not roster.has(id) { state.people.remove(id) }
  }

  for id, job in roster {
    if previous.get(id) != job { state.people.put(id, job) }
  }

  review = Review { previous, roster, now: tx.now, hold: tx.new_id() }
  is_repeat = roster == previous
  var groups = List<Changes>()
  for name in state.groups.all().keys() {
    group = find_group(state, name, tx.now) else panic("a listed group is there")
    reviewed = group.reviewed(group.policy, review)

    // Saving also clears any handovers that have just run out. A new roster has to do that, since
    // they may not agree with it, but a repeated one leaves the rows as they are.
    if is_repeat and reviewed == group { continue }
    changes = save(edit state, name, group, reviewed, tx.now)
    if changes != (Changes { group: name }) { groups.push(changes) }
  }

  RosterReport {
    people: roster.size,
    hired: roster.count((id, _) => not previous.has(id)),
    transferred: roster.count((id, job) => previous.get(id) is some(was) and was != job),
    departed: previous.count((id, _) => not roster.has(id)),
    groups,
  }
}

// Creates or changes a group, and applies its rules to the latest roster.
pub fn define_group(edit state: State, edit tx: Tx, name: Str, policy: Policy) -> Changes {
  roster = state.people.all().to_map()
  review = Review { previous: roster, roster, now: tx.now, hold: tx.new_id() }
  group = find_group(state, name, tx.now) else Group.new(policy)
  save(edit state, name, group, group.reviewed(policy, review), tx.now)
}

// Returns none unless the group has such a hold.
pub fn confirm_hold(edit state: State, name: Str, hold: Str, now: Moment) -> Changes? {
  group = try find_group(state, name, now)
  if not group.standings.any((_, standing) => standing.hold() == hold) { return none }
  save(edit state, name, group, group.confirmed(hold, state.people.all().to_map(), now), now)
}

fn save(edit state: State, name: Str, before: Group, take after: Group, now: Moment) -> Changes {
  changes = changes_to(state, name, before, after, now)
  is_saved = state.groups.read(name, saved => saved == after) else false
  if not is_saved { state.groups.put(name, after) }
  changes
}

fn changes_to(state: State, name: Str, before: Group, after: Group, now: Moment) -> Changes {
  var changes = Changes { group: name }
  for person in changed_people(before, after) {
    match (before.standings.get(person)?.status, after.standings.get(person)?.status) {
      (none, _) | (_, none) if state.has_exception(name, person, now) => {}  // They're in anyway.
      (none, _) => changes.joined.push(person)
      (_, none) => changes.left.push(person)
      (some(:matched), some(:matched)) => {}  // Only their rules differ.
      (_, some(:matched)) | (some(:held_handover(_, _)), some(:handover(_))) =>
        changes.restored.push(person)
      (_, some(:handover(_))) => changes.handed_over.push(person)
      (_, some(:held(Held { hold, .. }) | :held_handover(_, hold))) => {
        changes.held.push(person)
        changes.hold = hold
      }
    }
  }

  changes
}

fn changed_people(before: Group, after: Group) -> List<Text> {
  var people = List<Text>()
  for person, standing in before.standings {
    if after.standings.get(person) != standing { people.push(person) }
  }

  for person, _ in after.standings {
    if not before.standings.has(person) { people.push(person) }
  }

  people.sort()
  people
}
