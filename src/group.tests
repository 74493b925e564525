import ./policy { Rule }
import ./samples { job_in }

type Level = Int where 1 <= it <= 3
type Days = Int where 0 <= it <= 3

// The group has one rule for each of these levels.
data Settings { levels: List<Level>, handover: Days, holds_removals: Bool }

fn Settings.policy(self) -> Policy {
  Policy {
    rules: Set.of(@levels).map(n => Rule { name: "level{n}", min_level: n, max_level: n }),
    handover_hours: 24 * @handover,
    max_removal_percent: if @holds_removals { 0 } else { 100 },
  }
}

fn ann_at(level: Level) -> Roster { Map.of_pairs([("ann", job_in("Sales", level: level))]) }

type Event = move_to(Level) | edit_policy(Settings) | confirm | next_day

// This only knows what Ann was promised, and not how a group keeps track of it.
test "a transfer is a member for the whole period, whatever happens to the rules" (
  first: Settings,
  events: List<Event>,
) {
  var settings = Settings { ..first, levels: [1] }, level: Level = 1
  var roster = Roster(), group = Group { policy: settings.policy() }
  var now = Moment.epoch(), promised_until = now, moved_from = level
  for at, event in [Event.move_to(1), :move_to(2)] + events {
    previous = roster
    match event {
      :move_to(next) => {
        (was_admitted, is_admitted) = (settings.levels.has(level), settings.levels.has(next))
        is_held = group.standings.get("ann")?.hold() is not none
        if was_admitted and not is_admitted {
          promised_until = max(promised_until, now + 24h * settings.handover)
          moved_from = level
        } else if not was_admitted and (is_admitted or (is_held and next == moved_from)) {
          // She's back under a rule, or the move was undone while it was held.
          promised_until = now
        }

        level = next
        roster = ann_at(level)
      }
      :edit_policy(edited) => settings = edited
      :confirm => if group.standings.get("ann") is some(was) and was.hold() is not none {
        left = was.confirmed(roster.get("ann"), now)
        group.standings = if left is some(kept) { Map.of_pairs([("ann", kept)]) } else { Map() }
      }
      :next_day => now += 24h
    }

    review = Review { previous, roster, now, hold: "hold{at}" }
    group = group.as_of(now).reviewed(settings.policy(), review)
    if now < promised_until { expect group.standings.has("ann") }
  }
}
