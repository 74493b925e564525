// Each test breaks a rule in `State.rules` on purpose, so that it's noticed if the rule is
// weakened.
import ./group { Review }
import ./samples { for_all_staff, group_of, job_in, today }
import ./threshold { Who }

fn with_staff(before: Group, people: Str) -> Group {
  roster = Map.of(people.words().list(), person => (copy person, job_in("Sales")))
  before.reviewed(before.policy, Review { previous: roster, roster, now: today, hold: "hold" })
}

// Replaces the group, or deletes it, without any of the checks that a route makes.
fn State.put_crm(edit self, group: Group?) {
  _ = @standings.save("crm", @standings.of_group("crm"), Map())
  @policies.remove("crm")
  kept = group else return
  @policies.put("crm", kept.policy)
  _ = @standings.save("crm", Map(), kept.standings)
}

// The group may lose half of its members. Bo, Cy and Di are held, and Ed has an exception.
fn is_allowed(role: Int, change: fn(edit State), now: Moment = today) -> Bool {
  var before = State {}
  before.put_crm(with_staff(with_staff(for_all_staff(50), "ann bo cy di"), "ann"))
  before.exceptions.put(("crm", "ed"), Exception {
    reason: "audit",
    granted_by: "admin",
    until: today + 1h,
  })

  var after = copy before, tx = saved_state.fake_tx("someone", now, role)
  change(edit after)
  saved_state.run_rules(before, after, edit tx)
  tx.broken_rule is none
}

fn needs_admin(change: fn(edit State)) -> Bool {
  is_allowed(access.admin, change) and not is_allowed(access.submitter, change)
}

test "a reader never changes the roster" {
  role = each(access.reader, access.submitter)
  job = job_in("Sales")
  expect is_allowed(role, state => state.people.put("ann", job)) == (role == access.submitter)
}

test "only an administrator changes a policy" {
  looser = with_staff(for_all_staff(100), "ann bo cy di")
  expect needs_admin(state => state.put_crm(looser))
}

test "only an administrator removes even one held member" {
  without_di = with_staff(for_all_staff(50), "ann bo cy")
  expect needs_admin(state => state.put_crm(without_di))
}

test "removals beyond the threshold need confirming" {
  full = with_staff(for_all_staff(50), "ann bo cy di")
  expect least_role_to_save(full, with_staff(for_all_staff(50), "ann bo")) == :anyone
  expect least_role_to_save(full, with_staff(for_all_staff(50), "ann")) == :nobody
}

// Finds out by running the rules as each role.
fn least_role_to_save(was: Group, group: Group?) -> Who {
  var before = State {}
  before.put_crm(was)
  var after = copy before
  after.put_crm(group)
  for (role, who) in [(access.submitter, Who.anyone), (access.admin, :administrator)] {
    var tx = saved_state.fake_tx("someone", today, role)
    saved_state.run_rules(before, after, edit tx)
    if tx.broken_rule is none { return who }
  }

  :nobody
}

fn least_role_to_change(before: Str, after: Str) -> Who {
  least_role_to_save(group_of(before), group_of(after))
}

test least_role_to_change {
  "mmmm", "mm--"   => :anyone
  "mmmm", "m---"   => :nobody
  "mmmm", "mwww"   => :anyone
  // Starting a handover counts as a removal.
  "mmmm", "mmh-"   => :anyone
  "mmmm", "mhhh"   => :nobody
  // Joiners and running handovers don't make a removal look small, and those who wait add to it.
  "mmm--", "m--mm" => :nobody
  "mmmhh", "m--hh" => :nobody
  "mmw", "m-w"     => :nobody
  "mmH", "m-H"     => :nobody
  // Ending a handover early counts too, but not clearing one that has run out.
  "mh", "m-"       => :anyone
  "mhh", "m--"     => :administrator
  "mmxx", "m---"   => :anyone
  // The only other way out of a hold is back to what they had.
  "mmmw", "mmm-"   => :administrator
  "mmmw", "mmmh"   => :administrator
  "mmmw", "mmmH"   => :administrator
  "mmmH", "mmm-"   => :administrator
  "mmmw", "mmmm"   => :anyone
  "mmmH", "mmmh"   => :anyone
}

test "neither a new threshold nor deleting the group gets around the threshold" {
  expect least_role_to_save(group_of("mmmm"), group_of("m---", percent: 100)) == :nobody
  expect least_role_to_save(group_of("mmmm"), group_of("mm--", percent: 25)) == :nobody
  expect least_role_to_save(group_of(each("m", "w", "h")), none) == :nobody
  expect least_role_to_save(group_of("x"), none) == :administrator
  expect not is_allowed(access.admin, state => state.policies.remove("crm"))
}

test "only an administrator changes an exception before it expires" {
  expect needs_admin(state => state.exceptions.remove(("crm", "ed")))
  expect needs_admin(state => {
    _ = state.exceptions.update(("crm", "ed"), it => { it.until += 1h })
  })

  expect is_allowed(access.reader, state => state.exceptions.remove(("crm", "ed")), today + 1h)
}
