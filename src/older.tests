// Saves data as older releases did, in types of its own, so that today's code has no say in it.
import json { Json }
import unicode
import server/rules
import server/saved_state
import server/saved_state_disk
import server/scenarios
import server/store
import ./history { Effect, Event, History }
import ./main
import ./membership { Exception, HandoverSupport, RuleSupport, Support }
import ./policy { HandoverHours, Percent, RuleNames }
import ./scenes
import ./staff { Name }

// What an older release leaves behind.
pub data OlderData is Json {
  // Each is a word such as "cy:İZMİR:48", which has their location and then "rule", "held", the
  // hours left of their handover, or "-" if they aren't a member.
  people: Text = "",
  groups: List<Text> = ["crm"],  // Each has a rule for İzmir, and the same members.
  exceptions: List<Text> = [],   // These people have one in crm, for an hour.
  history: OlderHistory = :missing,
}

// An `interrupted` one was stopped after its opening had recorded the first group.
pub type OlderHistory = missing | interrupted | complete

// Runs a scene two hours after the data was saved, with today's release not yet started.
pub fn with_older_data(older: OlderData, scene: fn()) {
  scenarios.run(either_release, autostart: false, settings: scenes.tokens, () => {
    expect scenarios.run_command("OLDER='{json.encode(older)}'").exit_code == 0
    scenarios.wait(2h)
    scene()
  })
}

// Runs today's release, unless OLDER has data to save.
fn either_release() -> u8 {
  older = Env.get("OLDER") else return main.main()
  save(json.decode<OlderData>(older)) catch _ { return 1 }
  0
}

// These releases told i from ı and İ.
type Label { key: Text }

Label is Shown {
  fn text(self) -> Text { @key }
}

Label is FromText {
  fn read(text: Str) -> Label? { label(text) }
}

fn label(text: Str) -> Label { Label { key: unicode.name_key(text) } }

data Job { department: Label, location: Label, level: Int }
type Choices = List<Label> where it.size > 0

data Rule {
  name: Name,
  departments: Choices? = none,
  locations: Choices? = none,
  min_level: Int? = none,
  max_level: Int? = none,
}

data Policy { rules: List<Rule>, handover_hours: HandoverHours, max_removal_percent: Percent }
data Held { hold: Text, old_job: Job?, handover_until: Moment }

type Status =
  | matched
  | handover(until: Moment)
  | held(Held)
  | held_handover(until: Moment, hold: Text)

data Handover { rules: RuleNames, until: Moment }
data Standing { rules: RuleNames, status: Status, set_aside: Handover? = none }
data Group { policy: Policy, standings: Map<Text, Standing> = Map() }

type Tables {
  people: store.Table<Text, Job> = store.Table(),
  groups: store.Table<Text, Group> = store.Table(),
  exceptions: store.Table<(Text, Text), Exception> = store.Table(),
}

type TablesWithHistory {
  people: store.Table<Text, Job> = store.Table(),
  groups: store.Table<Text, Group> = store.Table(),
  exceptions: store.Table<(Text, Text), Exception> = store.Table(),
  history: History = History.new(),
}

Tables is store.Tables
TablesWithHistory is store.Tables

Tables is saved_state.Stored {
  fn rules(_before: Tables, _after: Tables, edit _tx: saved_state.Tx) {}
}

TablesWithHistory is saved_state.Stored {
  fn rules(_before: TablesWithHistory, _after: TablesWithHistory, edit _tx: saved_state.Tx) {}
}

const database = saved_state.Database<Tables>.new()
const database_with_history = saved_state.Database<TablesWithHistory>.new()

fn seller_in(location: Str) -> Job {
  Job { department: label("Sales"), location: label(location), level: 1 }
}

// The people, each group's row, and the entries by which its members joined.
data Staff { jobs: Map<Text, Job> = Map(), group: Group, joins: List<Effect> = [] }

fn read_staff(people: Str, now: Moment) -> Staff {
  rule = Rule { name: "office", locations: [label("İzmir")] }
  policy = Policy { rules: [rule], handover_hours: 48, max_removal_percent: 50 }
  var staff = Staff { group: Group { policy } }
  for word in people.words() {
    [person, location, kind] = word.split(':').list() else panic("a person has three parts")
    staff.jobs[person] = seller_in(location)
    if kind == "-" { continue }

    names: RuleNames = ["office"]
    until = now + 1h * (kind.to_int() else 48)
    (status, support): (Status, Support) = match kind {
      "rule" => (:matched, :rule(RuleSupport { rules: names }))
      "held" => (
        :held(Held { hold: "h", old_job: seller_in("İzmir"), handover_until: until }),
        :rule(RuleSupport { rules: names, hold: "h" }),
      )
      else => (:handover(until), :handover(HandoverSupport { rules: names, until }))
    }

    staff.group.standings[person] = Standing { rules: names, status }
    staff.joins.push(Effect { person, change: :joined, supports: [support] })
  }

  staff
}

fn save(older: OlderData) {
  now = Moment.from_ms(Clock.now().ms())
  staff = read_staff(older.people, now)
  exception = Exception { reason: "audit", granted_by: "admin", until: now + 1h }
  with saved_state.Store = saved_state_disk.open(database) {
    database.change(rules.no_caller(), (tables, _) => {
      for person, job in staff.jobs { tables.people.put(person, job) }
      for name in older.groups { tables.groups.put(name, staff.group) }
      for person in older.exceptions { tables.exceptions.put(("crm", person), exception) }
    })
  }

  if older.history is :missing { return }
  joins = older.groups.map(name => (name, staff.joins))
  with saved_state.Store = saved_state_disk.open(database_with_history) {
    database_with_history.change(rules.no_caller(), (tables, _) => {
      if older.history is :complete {
        tables.history.record(Event { at: now, cause: :roster, by: "nightly" }, joins)
        tables.history.finish_opening()
      } else {
        tables.history.begin_opening(now)
        tables.history.record(Event { at: now, cause: :opening }, joins[..1])
      }
    })
  }
}
