// Each test breaks a rule in `State.rules` on purpose, so that it's noticed if the rule is
// weakened.
import json
import ./group { Review }
import ./policy { Percent, Policy, Rule }

const today = Moment.epoch()

fn some_job() -> Job {
  json.decode<Job>(`{"department":"sales","location":"oslo","level":1}`)
}

fn for_all_staff(percent: Percent) -> Group {
  Group.new(Policy {
    rules: [Rule { name: "all" }],
    handover_hours: 0,
    max_removal_percent: percent,
  })
}

fn with_staff(before: Group, people: Str) -> Group {
  roster = Map.of(people.words().list(), person => (copy person, some_job()))
  before.reviewed(before.policy, Review { previous: roster, roster, now: today, hold: "hold" })
}

// The group may lose half of its members. Bo, Cy and Di are held, and Ed has an exception.
fn is_allowed(role: Int, change: fn(edit State), now: Moment = today) -> Bool {
  var before = State {}
  before.groups.put("crm", with_staff(with_staff(for_all_staff(50), "ann bo cy di"), "ann"))
  before.exceptions.put(("crm", "ed"), Exception {
    reason: "audit",
    granted_by: "admin",
    until: today + 1h,
  })

  var after = copy before, tx = saved_state.fake_tx("someone", now, role)
  change(edit after)
  saved_state.run_rules(before, after, edit tx)
  tx.broken_rule is none
}

fn needs_admin(change: fn(edit State)) -> Bool {
  is_allowed(access.admin, change) and not is_allowed(access.submitter, change)
}

test "a reader never changes the roster" {
  role = each(access.reader, access.submitter)
  job = some_job()
  expect is_allowed(role, state => state.people.put("ann", job)) == (role == access.submitter)
}

test "only an administrator changes a policy" {
  looser = with_staff(for_all_staff(100), "ann bo cy di")
  expect needs_admin(state => state.groups.put("crm", looser))
}

test "only an administrator removes even one held member" {
  without_di = with_staff(for_all_staff(50), "ann bo cy")
  expect needs_admin(state => state.groups.put("crm", without_di))
}

test "removals beyond the threshold need confirming" {
  full = with_staff(for_all_staff(50), "ann bo cy di")
  expect needs_no_confirmation(full, with_staff(for_all_staff(50), "ann bo"), today)
  expect not needs_no_confirmation(full, with_staff(for_all_staff(50), "ann"), today)
}

test "only an administrator changes an exception before it expires" {
  expect needs_admin(state => state.exceptions.remove(("crm", "ed")))
  expect needs_admin(state => {
    _ = state.exceptions.update(("crm", "ed"), it => { it.until += 1h })
  })

  expect is_allowed(access.reader, state => state.exceptions.remove(("crm", "ed")), today + 1h)
}
