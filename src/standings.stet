// The saved standings. Each has a row of its own, so that a change to one person costs the same in
// any group, and no group is too large to save. Only this module can edit them, and it keeps each
// group's headcount and holds in step.
import server/store
import ./group { Headcount, Standing }

pub type Standings {
  // By group and person.
  pub readonly rows: store.Table<(Text, Text), Standing, store.InMemory, Indexes> = store.Table(),
  // Indexes could stand in for these two, but a key for every row that's held would more than
  // double a large roster's time.
  headcounts: store.Table<Text, Headcount> = store.Table(),  // by group
  // Who is in each hold, by group and hold. Someone who leaves one stays listed until it's trimmed,
  // since rewriting a long list would slow down a call about one person.
  holds: store.Table<(Text, Text), List<Text>> = store.Table(),
}

pub Standings is store.Tables

pub fn Standings.new() -> Standings { Standings {} }

pub data Indexes { expiry: store.Due }

pub Indexes is store.Indexes<(Text, Text), Standing> {
  fn add_keys(edit self, _key: (Text, Text), standing: Standing) { @expiry.add(standing.ends_at()) }
}

pub fn Standings.get(self, name: Str, person: Str) -> Standing? { @rows.get((name, person)) }

pub spec fn Standings.row(self, key: (Text, Text)) -> Standing? { @rows.row(key) }

// Reads all of a group's, by person.
pub fn Standings.of_group(self, name: Str) -> Map<Text, Standing> {
  claim every person: Text { result.get(person) == @row((name, person)) }

  var found = Map<Text, Standing>()
  for ((_, person), standing) in take @rows.all().under(name).to_list() { found[person] = standing }
  found
}

// Reads just those who are in this hold.
pub fn Standings.in_hold(self, name: Str, hold: Str) -> Map<Text, Standing> {
  claim every person, standing in result {
    @row((name, person)) == standing and standing.hold() == hold
  }

  claim if @is_in_step() {
    every person: Text {
      if @row((name, person))?.hold() == hold { result.has(person) }
    }
  }

  var found = Map<Text, Standing>()
  for person in @holds.get((name, hold)) else [] {
    if @get(name, person) is some(standing) and standing.hold() == hold { found[person] = standing }
  }

  found
}

pub fn Standings.headcount(self, name: Str) -> Headcount { @headcounts.get(name) else Headcount {} }

// Gives each of these people the standing that they have in `standings`, which may be none.
pub fn Standings.save(edit self, name: Str, people: [Text], standings: Map<Text, Standing>) {
  claim every key: (Text, Text) {
    @row(key)
      == if key.0 == name and people.has(key.1) {
        standings.get(key.1)
      } else {
        (old self).row(key)
      }
  }

  claim if (old self).is_in_step() { @is_in_step() }

  var headcount = @headcount(name), newly_held = Map<Text, List<Text>>()
  for person in people {
    was = @get(name, person)
    standing = standings.get(person)
    headcount.replace(was, standing)
    if standing?.hold() is some(hold) and was?.hold() != hold {
      newly_held.get_or_insert(hold, []).push(person)
    }

    if standing is some(kept) {
      @rows.put((name, person), kept)
    } else {
      @rows.remove((name, person))
    }
  }

  for hold, added in newly_held {
    @holds.put((name, hold), (@holds.get((name, hold)) else []) + added)
  }

  if headcount == (Headcount {}) {
    @headcounts.remove(name)
  } else {
    @headcounts.put(name, headcount)
  }
}

pub fn Standings.set(edit self, name: Str, person: Str, standing: Standing?) {
  claim every key: (Text, Text) {
    @row(key) == if key == (name, person) { standing } else { (old self).row(key) }
  }

  claim if (old self).is_in_step() { @is_in_step() }

  var standings = Map<Text, Standing>()
  if standing is some(kept) { standings[person] = kept }
  @save(name, [person], standings)
}

// Trims the lists of all of a group's holds. `standings` is the whole group, as it's saved.
pub fn Standings.trim_holds(edit self, name: Str, standings: Map<Text, Standing>) {
  claim identical(@rows, old @rows)
  claim if (old self).is_in_step()
      and every person: Text { standings.get(person) == @row((name, person)) } {
    @is_in_step()
  }

  for (_, hold) in @holds.all().under(name).keys() { @trim_hold(name, hold, standings) }
}

// Trims one hold's list. `standings` has everyone who is still in it.
pub fn Standings.trim_hold(edit self, name: Str, hold: Str, standings: Map<Text, Standing>) {
  claim identical(@rows, old @rows)
  claim if (old self).is_in_step() and every person: Text {
    if @row((name, person))?.hold() == hold { standings.get(person)?.hold() == hold }
  } {
    @is_in_step()
  }

  listed = @holds.get((name, hold)) else return
  people = listed.filter(person => standings.get(person)?.hold() == hold)
  if people.is_empty() {
    @holds.remove((name, hold))
  } else if people.size < listed.size {
    @holds.put((name, hold), people)
  }
}

// Whether each group's headcount is that of its rows, and everyone who is held is listed.
pub spec fn Standings.is_in_step(self) -> Bool {
  (every name: Text { @has_headcount(name, @headcount(name)) }) and every key: (Text, Text) {
    if @row(key)?.hold() is some(hold) {
      @holds.row((key.0, hold)) is some(listed) and listed.has(key.1)
    }
  }
}

spec fn Standings.has_headcount(self, name: Text, headcount: Headcount) -> Bool {
  rows = @rows.contents()
  headcount.matched == rows.filter((key, it) => key.0 == name and it.status is :matched).size()
    and headcount.held == rows.filter((key, it) => key.0 == name and it.hold() is not none).size()
}
