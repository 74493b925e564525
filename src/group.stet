// A group, and who its rules have put in it. Only this module changes either, so that the two can't
// drift apart.
import server/store
import ./policy { Policy, RuleNames }
import ./staff { Job, Roster }

// Why the roster has someone in a group. `rules` are those that admit them, or that last did.
pub data Standing { rules: RuleNames, status: Status }

pub type Status = matched | handover(until: Moment)

pub fn Standing.ends_at(self) -> Moment? {
  match @status {
    :matched => none
    :handover(until) => until
  }
}

pub fn Standing.is_live(self, now: Moment) -> Bool { now < (@ends_at() else return true) }

pub type Group {
  pub readonly policy: Policy,
  pub readonly standings: Map<Text, Standing> = Map(),  // by person
}

pub Group is store.Row

pub fn Group.new(take policy: Policy) -> Group { Group { policy } }

// What a group is reviewed against. When only its policy changes, the two rosters are the same.
pub data Review { previous: read Roster, roster: read Roster, now: Moment }

// Returns the group as it is under `policy`, which may be a new one, and the review's roster.
pub fn Group.reviewed(self, policy: Policy, review: Review) -> Group {
  matches = policy.matches(review.roster)
  handover_until = review.now + policy.handover()

  var standings = Map<Text, Standing>()
  for person, rules in matches { standings[person] = Standing { rules, status: :matched } }
  for person, standing in @standings {
    if matches.has(person) { continue }
    if review.unmatched(person, standing.status, handover_until) is some(status) {
      standings[person] = Standing { rules: standing.rules, status }
    }
  }

  Group { policy, standings }
}

// Returns the new status of a member whom no rule admits, or none if they lose their standing.
fn Review.unmatched(self, person: Str, status: Status, handover_until: Moment) -> Status? {
  match status {
    :matched => handover_for(@previous.get(person), @roster.get(person), handover_until, @now)
    :handover(until) => if @roster.has(person) { :handover(until) } else { none }
  }
}

// Only a change of job earns a handover. Leaving the company doesn't, and nor does a rule's edit.
fn handover_for(old_job: Job?, job: Job?, until: Moment, now: Moment) -> Status? {
  if job is not none and job != old_job and now < until { :handover(until) } else { none }
}

// Returns the group without the handovers that have run out.
pub fn Group.as_of(self, now: Moment) -> Group {
  Group { policy: @policy, standings: @standings.filter((_, standing) => standing.is_live(now)) }
}

pub fn Group.next_expiry(self) -> Moment? {
  @standings.filter_map((_, standing) => standing.ends_at()).min()
}

// Returns false if the person isn't in a handover.
pub fn Group.end_handover(edit self, person: Str) -> Bool {
  standing = @standings.get(person) else return false
  if standing.ends_at() is none { return false }
  @standings.swap_remove(person)
  true
}
