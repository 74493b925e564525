// Saves data as older releases did, in types of its own, so that today's code has no say in it.
import settings
import unicode
import server/rules
import server/saved_state
import server/saved_state_disk
import server/store
import ./history { Event, History }
import ./main
import ./membership { Exception, HandoverSupport, RuleSupport, Support }
import ./policy { HandoverHours, Percent, RuleNames }
import ./staff { Name }

// It told i from ı and İ.
type Label { key: Text }

Label is Shown {
  fn text(self) -> Text { @key }
}

Label is FromText {
  fn read(text: Str) -> Label? { label(text) }
}

fn label(text: Str) -> Label { Label { key: unicode.name_key(text) } }

data Job { department: Label, location: Label, level: Int }
type Choices = List<Label> where it.size > 0

data Rule {
  name: Name,
  departments: Choices? = none,
  locations: Choices? = none,
  min_level: Int? = none,
  max_level: Int? = none,
}

data Policy { rules: List<Rule>, handover_hours: HandoverHours, max_removal_percent: Percent }
data Held { hold: Text, old_job: Job?, handover_until: Moment }

type Status =
  | matched
  | handover(until: Moment)
  | held(Held)
  | held_handover(until: Moment, hold: Text)

data Handover { rules: RuleNames, until: Moment }
data Standing { rules: RuleNames, status: Status, set_aside: Handover? = none }
data Group { policy: Policy, standings: Map<Text, Standing> = Map() }

type State {
  people: store.Table<Text, Job> = store.Table(),
  groups: store.Table<Text, Group> = store.Table(),
  history: History = History.new(),
}

State is store.Tables

State is saved_state.Stored {
  fn rules(_before: State, _after: State, edit _tx: saved_state.Tx) {}
}

const database = saved_state.Database<State>.new()

fn job_in(location: Str) -> Job {
  Job { department: label("Sales"), location: label(location), level: 1 }
}

// Crm has a rule for İzmir. Each person is a word such as "cy:İZMİR:48", which has their location
// and then "rule", "held", the hours left of their handover, or "-" if they aren't a member.
fn save(edit state: State, people: Str, has_history: Bool, now: Moment) {
  rule = Rule { name: "office", locations: [label("İzmir")] }
  var crm = Group { policy: Policy { rules: [rule], handover_hours: 48, max_removal_percent: 50 } }
  var effects = List<history.Effect>()
  for word in people.words() {
    [person, location, kind] = word.split(':').list() else panic("a person has three parts")
    state.people.put(person, job_in(location))
    if kind == "-" { continue }

    names: RuleNames = ["office"]
    until = now + 1h * (kind.to_int() else 48)
    (status, support): (Status, Support) = match kind {
      "rule" => (:matched, :rule(RuleSupport { rules: names }))
      "held" => (
        :held(Held { hold: "h", old_job: job_in("İzmir"), handover_until: until }),
        :rule(RuleSupport { rules: names, hold: "h" }),
      )
      else => (:handover(until), :handover(HandoverSupport { rules: names, until }))
    }

    crm.standings[person] = Standing { rules: names, status }
    effects.push(history.Effect { person, change: :joined, supports: [support] })
  }

  state.groups.put("crm", crm)
  if has_history {
    state.history.record(Event { at: now, cause: :roster, by: "nightly" }, [("crm", effects)])
    state.history.finish_opening()
  }
}

fn save_from_settings(people: Str) {
  has_history = not settings.has("NO_HISTORY")
  with saved_state.Store = saved_state_disk.open(database) {
    database.change(rules.no_caller(), (state, tx) => save(edit state, people, has_history, tx.now))
  }
}

// Runs today's release, unless OLDER lists people to save.
pub fn either_release() -> u8 {
  people = Env.get("OLDER") else return main.main()
  save_from_settings(people) catch _ { return 1 }
  0
}
