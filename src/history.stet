// The history of every membership. Only this module can edit it, and it only ever adds to the end.
import json { Json }
import server/store
import ./membership { Support }

pub type Change = joined | changed | left

pub type Cause =
  | roster
  | edit
  | confirm
  | grant
  | revoke
  | end_handover
  | expiry
  | opening
  | departure

pub data Entry is Json {
  seq: Int,
  at: Moment,
  group: Text,
  person: Text,
  change: Change,
  supports: List<Support>,  // all that they have afterwards
  cause: Cause,
  by: Text? = none,
}

// What the entries of one request, expiry or opening have in common.
pub data Event { at: Moment, cause: Cause, by: Text? = none }

// What an event did to one person in a group.
pub data Effect { person: Text, change: Change, supports: List<Support> }

// Returns none if their supports are as they were.
pub fn effect_on(person: Str, before: List<Support>, take after: List<Support>) -> Effect? {
  claim (result is none) == (before == old after)
  claim if result is some(effect) {
    effect.person == person
      and effect.supports == old after
      and (effect.change is :joined) == before.is_empty()
      and (effect.change is :left) == effect.supports.is_empty()
  }

  if before == after { return none }
  change: Change = match (before.is_empty(), after.is_empty()) {
    (true, _) => :joined
    (_, true) => :left
    else => :changed
  }

  Effect { person, change, supports: after }
}

// Consecutive entries of one event in one group. They share a row because a million rows, with
// their index keys, need more memory than one request has.
pub data Run { first_seq: Int, event: Event, group: Text, effects: List<Effect> }

// A page of one person's entries reads a whole run for each.
const max_run_size = 64

fn Run.entry(self, index: Int) -> Entry {
  Event { at, cause, by } = @event
  Effect { person, change, supports } = @effects[index]
  Entry { seq: @first_seq + index, at, group: @group, person, change, supports, cause, by }
}

pub type History {
  runs: store.Table<Int, Run, store.OnDisk, RunIndexes> = store.Table(),  // by their last seq
  // The keys of the runs that one event put a person in, by that person and the last of those keys.
  // An index would need a key for every entry, which doubles a large roster's time and memory.
  runs_by_person: store.Table<(Text, Int), List<Int>, store.OnDisk> = store.Table(),
  pub readonly last_seq: Int = 0,
  pub readonly last_at: Moment? = none,
  pub readonly opened_at: Moment? = none,  // It's none if the history is as old as the data.
  pub readonly is_open: Bool = false,      // whether all of the opening's entries have been saved
}

pub History is store.Tables

pub fn History.new() -> History { History {} }

pub fn History.begin_opening(edit self, now: Moment) { @opened_at = now }
pub fn History.finish_opening(edit self) { @is_open = true }

// Returns `time`, or the latest that the history has reached if the clock has been set back since.
pub fn History.at_least(self, time: Moment) -> Moment {
  max(time, max(@last_at else time, @opened_at else time))
}

pub data RunIndexes { group: store.Index<Text> }

pub RunIndexes is store.Indexes<Int, Run> {
  fn add_keys(edit self, _last_seq: Int, run: Run) { @group.add(run.group) }
}

// Adds an entry for each effect in each of the groups, in that order.
pub fn History.record(edit self, event: Event, take groups: List<(Text, List<Effect>)>) {
  var added = Map<Text, List<Int>>()
  for (group, effects) in take groups {
    for chunk in effects.chunks(max_run_size) {
      @add_run(event, group, chunk)
      for effect in chunk { added.get_or_insert(effect.person, []).push(@last_seq) }
    }
  }

  for person, keys in added { @runs_by_person.insert((person, keys[keys.size - 1]), keys) }
}

fn History.add_run(edit self, event: Event, group: Str, effects: [Effect]) {
  // No saved run is changed or removed, and the only new one is past the last entry.
  claim every key: Int {
    identical(@runs.row(key), (old @runs).row(key))
      or ((old @runs).row(key) is none and key == old @last_seq + effects.size)
  }

  // Its entries follow on without a gap, and are no earlier than the last.
  claim @runs.row(@last_seq) is some(added)
    and added.first_seq == old @last_seq + 1
    and @last_seq == old @last_seq + added.effects.size
    and @last_at == added.event.at
    and if (old @last_at) is some(previous) { previous <= added.event.at }

  at = @at_least(event.at)
  run = Run { first_seq: @last_seq + 1, event: Event { ..event, at }, group, effects }
  @runs.insert(@last_seq + effects.size, run)
  @last_seq += effects.size
  @last_at = at
}

pub fn History.page(self, after: Int, limit: Int, group: Str?, person: Str?) -> List<Entry> {
  var entries = List<Entry>(), done = after
  while entries.size < limit {
    done = @next_run(done, group, person) else break
    run = @runs.get(done) else panic("a run that was found is there")
    for index, effect in run.effects {
      if after < run.first_seq + index and (person is none or person == effect.person) {
        entries.push(run.entry(index))
      }
    }
  }

  entries.truncate(limit)
  entries
}

// Returns the key of the first run that ends after `after` and meets both filters.
fn History.next_run(self, after: Int, group: Str?, person: Str?) -> Int? {
  match (group, person) {
    (none, none) => @runs.all().after(after).limit(1).keys().first()
    (some(name), none) => @next_of_group(after, name)
    (none, some(id)) => @next_of_person(after, id)
    (some(name), some(id)) => {
      // Each filter skips ahead to the other's next run, until they agree.
      var skipped = after
      loop {
        theirs = try @next_of_person(skipped, id)
        groups = try @next_of_group(theirs - 1, name)
        if groups == theirs { return theirs }
        skipped = groups - 1
      }
    }
  }
}

fn History.next_of_group(self, after: Int, group: Str) -> Int? {
  @runs.all_with_key(it => it.group, group).after(after).limit(1).keys().first()
}

fn History.next_of_person(self, after: Int, person: Str) -> Int? {
  rows = @runs_by_person.all().under(person).after((person, after)).limit(1).values()
  (try rows.first()).first_where(key => after < key)
}

pub fn History.has_group(self, group: Str) -> Bool { @next_of_group(0, group) is not none }

// Returns each member's supports, after the group's entries up to and including this time.
pub fn History.replay(self, group: Str, through: Moment) -> Map<Text, List<Support>> {
  var members = Map<Text, List<Support>>()
  for row in @runs.all_with_key(it => it.group, group) {
    run = row.value()
    if through < run.event.at { break }
    for effect in run.effects {
      if effect.change is :left {
        members.swap_remove(effect.person)
      } else {
        members[effect.person] = effect.supports
      }
    }
  }

  members
}
