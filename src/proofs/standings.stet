part of standings

// A group's headcount is what counting its members gives. `members` may leave out some handovers.
pub proof fn Standings.counts(self, name: Text, members: Map<Text, Standing>) {
  require @is_in_step()
  require every person, standing in members { @row((name, person)) == standing }
  require every person: Text {
    if @row((name, person))?.status is some(:matched) { members.has(person) }
  }

  claim members.count((_, it) => it.status is :matched) == @headcount(name).matched
  claim members.count((_, it) => it.hold() is not none) <= @headcount(name).held
  claim if every person: Text { @row((name, person)) == members.get(person) } {
    members.count((_, it) => it.hold() is not none) == @headcount(name).held
  }

  prove has_headcount(@rows, name, @headcount(name))

  count_members(@rows, name, members, is_matched)
  count_members(@rows, name, members, is_held)
}

proof fn count_members(
  rows: Rows,
  name: Text,
  members: Map<Text, Standing>,
  is_such: fn(Standing) -> Bool,
) {
  require every person, standing in members { rows.row((name, person)) == standing }
  claim members.count((_, it) => is_such(it)) <= count(rows, name, is_such)
  claim if every person: Text {
    if rows.row((name, person)) is some(it) and is_such(it) { members.has(person) }
  } {
    members.count((_, it) => is_such(it)) == count(rows, name, is_such)
  }

  spec such = rows.contents().filter((key, it) => key.0 == name and is_such(it))
  spec entries = members.entry_list().filter(entry => is_such(entry.value))
  prove every person: Text {
    if such.has((name, person)) and members.has(person) {
      entries.map(entry => entry.key).has(person)
    }
  }

  size_of_keys(such, name, entries.map(entry => entry.key))
}

proof fn size_of_keys(rows: SpecMap<(Text, Text), Standing>, name: Text, people: [Text]) {
  require people.all_distinct(person => person)
  require every person in people { rows.has((name, person)) }
  claim people.size <= rows.size()
  claim if every key: (Text, Text) {
    if rows.has(key) { key.0 == name and people.has(key.1) }
  } {
    people.size == rows.size()
  }

  if people.last() is some(last) {
    size_of_keys(rows.without((name, last)), name, people[..people.size - 1])
  }
}

// Whether a group's count has moved by just the row at `key`.
spec fn is_recounted(
  before: Rows,
  after: Rows,
  key: (Text, Text),
  name: Text,
  is_such: fn(Standing) -> Bool,
) -> Bool {
  count(after, name, is_such) - Int(key.0 == name and after.row(key) is some(it) and is_such(it))
    == count(before, name, is_such)
      - Int(key.0 == name and before.row(key) is some(was) and is_such(was))
}

proof fn recount(
  before: Rows,
  after: Rows,
  key: (Text, Text),
  name: Text,
  is_such: fn(Standing) -> Bool,
) {
  require every other: (Text, Text) { other == key or after.row(other) == before.row(other) }
  claim is_recounted(before, after, key, name, is_such)

  same_size(
    before.contents().filter((each, it) => each.0 == name and is_such(it)).without(key),
    after.contents().filter((each, it) => each.0 == name and is_such(it)).without(key),
  )
}

proof fn same_size(a: SpecMap<(Text, Text), Standing>, b: SpecMap<(Text, Text), Standing>) {
  require every key: (Text, Text) { a.has(key) == b.has(key) }
  claim a.size() == b.size()
  decreases a.size()

  if a.keys().first() is some(key) { same_size(a.without(key), b.without(key)) }
}
