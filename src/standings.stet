// The saved standings. Each has a row of its own, so that a change to one person costs the same in
// any group, and no group is too large to save. Only this module can edit them, and it keeps each
// group's headcount and holds in step.
import server/store
import ./group { Headcount, Standing }

part proofs/standings

pub type Standings {
  // By group and person.
  pub readonly rows: store.Table<(Text, Text), Standing, store.InMemory, Indexes> = store.Table(),
  // Indexes could stand in for these two, but a key for every row that's held would more than
  // double a large roster's time.
  headcounts: store.Table<Text, Headcount> = store.Table(),  // by group
  // Who is in each hold, by group and hold. Someone who leaves one stays listed until it's trimmed,
  // since rewriting a long list would slow down a call about one person.
  holds: store.Table<(Text, Text), List<Text>> = store.Table(),
}

pub Standings is store.Tables

type Rows = store.Table<(Text, Text), Standing, store.InMemory, Indexes>
type Holds = store.Table<(Text, Text), List<Text>>

pub fn Standings.new() -> Standings { Standings {} }

pub data Indexes { expiry: store.Due }

pub Indexes is store.Indexes<(Text, Text), Standing> {
  fn add_keys(edit self, _key: (Text, Text), standing: Standing) { @expiry.add(standing.ends_at()) }
}

pub fn Standings.get(self, name: Str, person: Str) -> Standing? { @rows.get((name, person)) }

pub spec fn Standings.row(self, key: (Text, Text)) -> Standing? { @rows.row(key) }

// Reads all of a group's, by person.
pub fn Standings.of_group(self, name: Str) -> Map<Text, Standing> {
  claim every person: Text { result.get(person) == @row((name, person)) }

  rows = @rows.all().under(name).to_list()
  spec walked = rows
  var found = Map<Text, Standing>()
  for at, ((_, person), standing) in take rows {
    invariant every each, it in found { @row((name, each)) == it }
    invariant every i in 0..at { found.has(walked[i].0.1) }

    found[person] = standing
  }

  found
}

// Reads just those who are in this hold.
pub fn Standings.in_hold(self, name: Str, hold: Str) -> Map<Text, Standing> {
  claim every person, standing in result {
    @row((name, person)) == standing and standing.hold() == hold
  }

  claim if @is_in_step() {
    every person: Text {
      if @row((name, person))?.hold() == hold { result.has(person) }
    }
  }

  var found = Map<Text, Standing>()
  listed = @holds.get((name, hold)) else []
  for at, person in listed {
    invariant every each in listed[..at] {
      if @row((name, each))?.hold() == hold { found.has(each) }
    }

    if @get(name, person) is some(standing) and standing.hold() == hold { found[person] = standing }
  }

  found
}

pub fn Standings.headcount(self, name: Str) -> Headcount { @headcounts.get(name) else Headcount {} }

// Saves the standings that differ between `before`, which is how they're saved now, and `after`.
// Both may leave out the rest of the group. Returns those people, in order.
pub fn Standings.save(
  edit self,
  name: Str,
  before: Map<Text, Standing>,
  after: Map<Text, Standing>,
) -> List<Text> {
  proved require every person: Text {
    before.get(person) == after.get(person) or before.get(person) == @row((name, person))
  }

  claim every key: (Text, Text) {
    @row(key)
      == if key.0 == name and before.get(key.1) != after.get(key.1) {
        after.get(key.1)
      } else {
        (old self).row(key)
      }
  }

  claim every other: Text {
    other == name or @headcount(other) == (old self).headcount(other)
  }

  claim if (old self).is_in_step() { @is_in_step() }

  people = changed_people(before, after)
  var headcount = @headcount(name), newly_held = Map<Text, List<Text>>()
  for at, person in people {
    invariant every key: (Text, Text) {
      @row(key)
        == if key.0 == name and people[..at].has(key.1) {
          after.get(key.1)
        } else {
          (old self).row(key)
        }
    }

    invariant if (old self).is_in_step() {
      every each: Text {
        has_headcount(
          @rows,
          each,
          if each == name { headcount } else { (old self).headcount(each) },
        )
      }
    }

    invariant every each: Text {
      if @row((name, each))?.hold() is some(hold) {
        (old self).row((name, each))?.hold() == hold
          or (newly_held.get(hold) is some(added) and added.has(each))
      }
    }

    was = before.get(person)
    standing = after.get(person)
    headcount.replace(was, standing)
    if standing?.hold() is some(hold) and was?.hold() != hold {
      newly_held.get_or_insert(hold, []).push(person)
    }

    put_row(edit @rows, (name, person), standing)
  }

  add_to_holds(edit @holds, name, newly_held)
  if headcount == (Headcount {}) {
    @headcounts.remove(name)
  } else {
    @headcounts.put(name, headcount)
  }

  people
}

// Returns those whose standing differs, in order.
fn changed_people(before: Map<Text, Standing>, after: Map<Text, Standing>) -> List<Text> {
  claim every person: Text {
    result.has(person) == (before.get(person) != after.get(person))
  }

  claim result.all_distinct(person => person)

  var people = List<Text>()
  for person, standing in before {
    invariant every each: Text {
      people.has(each)
        == (before.has(each) and not _rest.has(each) and before.get(each) != after.get(each))
    }

    if after.get(person) != standing { people.push(person) }
  }

  for person, _ in after {
    invariant every each: Text {
      people.has(each)
        == ((before.has(each) or not _rest.has(each)) and before.get(each) != after.get(each))
    }

    if not before.has(person) { people.push(person) }
  }

  people.sort()
  people
}

fn put_row(edit rows: Rows, key: (Text, Text), standing: read Standing?) {
  claim every each: (Text, Text) {
    rows.row(each) == if each == key { standing } else { (old rows).row(each) }
  }

  claim every name: Text { is_recounted(old rows, rows, key, name, is_matched) } by {
    recount(old rows, rows, key, name, is_matched)
  }

  claim every name: Text { is_recounted(old rows, rows, key, name, is_held) } by {
    recount(old rows, rows, key, name, is_held)
  }

  if standing is some(kept) { rows.put(key, kept) } else { rows.remove(key) }
}

fn add_to_holds(edit holds: Holds, name: Str, newly_held: Map<Text, List<Text>>) {
  claim every key: (Text, Text) {
    every person: Text {
      if lists(old holds, key, person) { lists(holds, key, person) }
    }
  }

  claim every hold, added in newly_held {
    every person in added { lists(holds, (name, hold), person) }
  }

  for hold, added in newly_held {
    holds.put((name, hold), (holds.get((name, hold)) else []) + added)
  }
}

pub fn Standings.set(edit self, name: Str, person: Str, standing: Standing?) {
  claim every key: (Text, Text) {
    @row(key) == if key == (name, person) { standing } else { (old self).row(key) }
  }

  claim every other: Text {
    other == name or @headcount(other) == (old self).headcount(other)
  }

  claim if (old self).is_in_step() { @is_in_step() }

  var before = Map<Text, Standing>(), after = Map<Text, Standing>()
  if @get(name, person) is some(was) { before[person] = was }
  if standing is some(kept) { after[person] = kept }
  _ = @save(name, before, after)
}

// Trims the lists of all of a group's holds. `standings` is the whole group, as it's saved.
pub fn Standings.trim_holds(edit self, name: Str, standings: Map<Text, Standing>) {
  claim identical(@rows, old @rows)
  claim if (old self).is_in_step()
      and every person: Text { standings.get(person) == @row((name, person)) } {
    @is_in_step()
  }

  for (_, hold) in @holds.all().under(name).keys() { @trim_hold(name, hold, standings) }
}

// Trims one hold's list. `standings` has everyone who is still in it.
pub fn Standings.trim_hold(edit self, name: Str, hold: Str, standings: Map<Text, Standing>) {
  claim identical(@rows, old @rows)
  claim if (old self).is_in_step() and every person: Text {
    if @row((name, person))?.hold() == hold { standings.get(person)?.hold() == hold }
  } {
    @is_in_step()
  }

  listed = @holds.get((name, hold)) else return
  people = listed.filter(person => standings.get(person)?.hold() == hold)
  if people.is_empty() {
    @holds.remove((name, hold))
  } else if people.size < listed.size {
    @holds.put((name, hold), people)
  }
}

// Whether each group's headcount is that of its rows, and everyone who is held is listed.
pub spec fn Standings.is_in_step(self) -> Bool {
  opaque
  (every name: Text { has_headcount(@rows, name, @headcount(name)) }) and every key: (Text, Text) {
    if @row(key)?.hold() is some(hold) { lists(@holds, (key.0, hold), key.1) }
  }
}

spec fn has_headcount(rows: Rows, name: Text, headcount: Headcount) -> Bool {
  headcount.matched == count(rows, name, is_matched)
    and headcount.held == count(rows, name, is_held)
}

spec fn count(rows: Rows, name: Text, is_such: fn(Standing) -> Bool) -> Int {
  rows.contents().filter((key, it) => key.0 == name and is_such(it)).size()
}

spec fn is_matched(standing: Standing) -> Bool { standing.status is :matched }
spec fn is_held(standing: Standing) -> Bool { standing.hold() is not none }

spec fn lists(holds: Holds, key: (Text, Text), person: Text) -> Bool {
  holds.row(key) is some(listed) and listed.has(person)
}
