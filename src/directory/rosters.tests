import json
import server/saved_state
import /src/group { Group }
import /src/policy { Policy }
import /src/samples { job_in }
import /src/scenes
import ./edits { define_group }

// This calls the functions directly, so the job that clears expired handovers never runs.
test "a new roster clears a handover that has run out, but the same roster saves nothing" {
  (seller, lawyer) = (job_in("Sales"), job_in("Legal"))
  policy = json.decode<Policy>(scenes.policy_with(scenes.sales_rule))
  var state = State {}, tx = saved_state.fake_tx("admin", Moment.epoch())
  _ = define_group(edit state, edit tx, "crm", policy)
  _ = submit_roster(edit state, edit tx, Map.of_pairs([("ann", seller)]))
  _ = submit_roster(edit state, edit tx, Map.of_pairs([("ann", lawyer)]))
  saved = state.group("crm")

  tx = saved_state.fake_tx("admin", Moment.epoch() + 49h)
  _ = submit_roster(edit state, edit tx, Map.of_pairs([("ann", lawyer)]))
  expect state.group("crm") == saved

  // If her handover stayed saved after she left, setting the clock back would let her in again.
  expect submit_roster(edit state, edit tx, Roster()).groups.is_empty()
  expect state.group("crm") == (Group { policy })
}
