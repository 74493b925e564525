// The saved standings. Each has a row of its own, so that a change to one person costs the same in
// any group, and no group is too large to save. Only this module can edit them, and it keeps each
// group's headcount in step.
import server/store
import ./group { Headcount, Standing }

pub type Standings {
  // By group and person.
  pub readonly rows: store.Table<(Text, Text), Standing, store.InMemory, Indexes> = store.Table(),
  // An index could count these, but a key for every row would more than double a large roster's
  // time.
  headcounts: store.Table<Text, Headcount> = store.Table(),  // by group
}

pub Standings is store.Tables

pub fn Standings.new() -> Standings { Standings {} }

pub data Indexes { expiry: store.Due }

pub Indexes is store.Indexes<(Text, Text), Standing> {
  fn add_keys(edit self, _key: (Text, Text), standing: Standing) { @expiry.add(standing.ends_at()) }
}

pub fn Standings.get(self, name: Str, person: Str) -> Standing? { @rows.get((name, person)) }

pub spec fn Standings.row(self, key: (Text, Text)) -> Standing? { @rows.row(key) }

// Reads all of a group's, by person.
pub fn Standings.of_group(self, name: Str) -> Map<Text, Standing> {
  claim every person: Text { result.get(person) == @row((name, person)) }

  var found = Map<Text, Standing>()
  for ((_, person), standing) in take @rows.all().under(name).to_list() { found[person] = standing }
  found
}

pub fn Standings.headcount(self, name: Str) -> Headcount { @headcounts.get(name) else Headcount {} }

// Gives each of these people the standing that they have in `standings`, which may be none.
pub fn Standings.save(edit self, name: Str, people: [Text], standings: Map<Text, Standing>) {
  claim every key: (Text, Text) {
    @row(key)
      == if key.0 == name and people.has(key.1) {
        standings.get(key.1)
      } else {
        (old self).row(key)
      }
  }

  claim if (old self).is_in_step() { @is_in_step() }

  var headcount = @headcount(name)
  for person in people {
    standing = standings.get(person)
    headcount.replace(@get(name, person), standing)
    if standing is some(kept) {
      @rows.put((name, person), kept)
    } else {
      @rows.remove((name, person))
    }
  }

  if headcount == (Headcount {}) {
    @headcounts.remove(name)
  } else {
    @headcounts.put(name, headcount)
  }
}

pub fn Standings.set(edit self, name: Str, person: Str, standing: Standing?) {
  claim every key: (Text, Text) {
    @row(key) == if key == (name, person) { standing } else { (old self).row(key) }
  }

  claim if (old self).is_in_step() { @is_in_step() }

  var standings = Map<Text, Standing>()
  if standing is some(kept) { standings[person] = kept }
  @save(name, [person], standings)
}

// Whether each group's headcount is that of its rows.
pub spec fn Standings.is_in_step(self) -> Bool {
  every name: Text { @has_headcount(name, @headcount(name)) }
}

spec fn Standings.has_headcount(self, name: Text, headcount: Headcount) -> Bool {
  rows = @rows.contents()
  headcount.matched == rows.filter((key, it) => key.0 == name and it.status is :matched).size()
    and headcount.held == rows.filter((key, it) => key.0 == name and it.hold() is not none).size()
}
