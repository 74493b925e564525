// What a change reports about the groups that it touched.
import json { Json }
import /src/group { Held, Standing }
import /src/state { State }

// What one change did to one group. Each list is of people's ids, in order.
pub data Changes is Json {
  group: Text,
  joined: List<Text> = [],
  left: List<Text> = [],
  handed_over: List<Text> = [],
  restored: List<Text> = [],  // They were on their way out, and that's been undone.
  held: List<Text> = [],
  hold: Text? = none,  // the id that confirms the removals in `held`
}

pub data RosterReport is Json {
  people: Int,
  hired: Int,
  transferred: Int,
  departed: Int,
  groups: List<Changes>,  // only those that had any
}

// Reports how the standings of these people differ between `before` and `after`.
pub fn Changes.of(
  state: State,
  name: Str,
  people: [Text],
  before: Map<Text, Standing>,
  after: Map<Text, Standing>,
  now: Moment,
) -> Changes {
  var changes = Changes { group: name }
  for person in people {
    changes.add(state, person, before.get(person), after.get(person), now)
  }

  changes
}

pub fn Changes.add(
  edit self,
  state: State,
  person: Str,
  was: read Standing?,
  standing: read Standing?,
  now: Moment,
) {
  status = if was is some(saved) and saved.is_live(now) { some(saved.status) } else { none }
  match (status, standing?.status) {
    (none, none) => {}  // Their handover had run out.
    (none, _) | (_, none) if state.has_exception(@group, person, now) => {}  // They're in anyway.
    (none, _) => @joined.push(person)
    (_, none) => @left.push(person)
    (some(:matched), some(:matched)) => {}  // Only their rules differ.
    (_, some(:matched)) | (some(:held_handover(_, _)), some(:handover(_))) => @restored.push(person)
    (_, some(:handover(_))) => @handed_over.push(person)
    (_, some(:held(Held { hold, .. }) | :held_handover(_, hold))) => {
      @held.push(person)
      @hold = hold
    }
  }
}
