// The changes that routes make to the stored groups, and what they report.
import json { Json }
import ./group { Group }
import ./policy { Policy }
import ./staff { Roster }
import ./state { State }

// What one change did to one group. Each list is of people's ids, in order.
pub data Changes is Json { group: Text, joined: List<Text> = [], left: List<Text> = [] }

// Returns the changes to each group that had any.
pub fn submit_roster(edit state: State, roster: Roster) -> List<Changes> {
  for id in state.people.all().keys() {
    if not roster.has(id) { state.people.remove(id) }
  }

  for id, job in roster {
    if state.people.get(id) != job { state.people.put(id, job) }
  }

  var report = List<Changes>()
  for name in state.groups.all().keys() {
    group = state.groups.get(name) else panic("a listed group is there")
    changes = save(edit state, name, group, group.reviewed(group.policy, roster))
    if changes != (Changes { group: name }) { report.push(changes) }
  }

  report
}

// Creates or changes a group, and applies its rules to the latest roster.
pub fn define_group(edit state: State, name: Str, policy: Policy) -> Changes {
  group = state.groups.get(name) else Group.new(policy)
  save(edit state, name, group, group.reviewed(policy, state.people.all().to_map()))
}

fn save(edit state: State, name: Str, before: Group, take after: Group) -> Changes {
  var changes = Changes { group: name }
  for person in changed_people(before, after) {
    if not before.standings.has(person) { changes.joined.push(person) }
    if not after.standings.has(person) { changes.left.push(person) }
  }

  if after != before or not state.groups.has(name) { state.groups.put(name, after) }
  changes
}

fn changed_people(before: Group, after: Group) -> List<Text> {
  var people = List<Text>()
  for person, standing in before.standings {
    if after.standings.get(person) != standing { people.push(person) }
  }

  for person, _ in after.standings {
    if not before.standings.has(person) { people.push(person) }
  }

  people.sort()
  people
}
