// A group, and who its rules have put in it. Only this module changes either, so that the two can't
// drift apart.
import server/store
import ./policy { Percent, Policy, RuleNames }
import ./staff { Job, Roster }

// Why the roster has someone in a group. `rules` are those that admit them, or that last did.
pub data Standing { rules: RuleNames, status: Status }

pub type Status =
  | matched
  | handover(until: Moment)
  // No rule admits them any more, but the old rules' support lasts until the hold is confirmed.
  | held(Held)
  // They left the roster during a handover. Confirming the hold would end it early.
  | held_handover(until: Moment, hold: Text)

// `old_job` and `handover_until` decide, at confirmation, whether any handover is still owed.
pub data Held { hold: Text, old_job: Job?, handover_until: Moment }

pub fn Standing.ends_at(self) -> Moment? {
  match @status {
    :matched | :held(_) => none
    :handover(until) | :held_handover(until, _) => until
  }
}

pub fn Standing.hold(self) -> Text? {
  match @status {
    :matched | :handover(_) => none
    :held(held) => held.hold
    :held_handover(_, hold) => hold
  }
}

pub fn Standing.is_live(self, now: Moment) -> Bool { now < (@ends_at() else return true) }

pub type Group {
  pub readonly policy: Policy,
  pub readonly standings: Map<Text, Standing> = Map(),  // by person
}

pub Group is store.Row

pub fn Group.new(take policy: Policy) -> Group { Group { policy } }

// What a group is reviewed against. When only its policy changes, the two rosters are the same.
// `hold` is a new id, for any removals that have to wait.
pub data Review { previous: read Roster, roster: read Roster, now: Moment, hold: Text }

// Returns the group as it is under `policy`, which may be a new one, and the review's roster.
pub fn Group.reviewed(self, policy: Policy, review: Review) -> Group {
  matches = policy.matches(review.roster)
  percent = min(@policy.max_removal_percent, policy.max_removal_percent)
  terms = Terms {
    must_wait: @loses_over(percent, matches, review.roster),
    handover_until: review.now + policy.handover(),
  }

  var standings = Map<Text, Standing>()
  for person, rules in matches { standings[person] = Standing { rules, status: :matched } }
  for person, standing in @standings {
    if matches.has(person) { continue }
    if review.unmatched(person, standing.status, terms) is some(status) {
      standings[person] = Standing { rules: standing.rules, status }
    }
  }

  Group { policy, standings }
}

// Joiners and running handovers count on neither side, so they can't make a removal look small.
fn Group.loses_over(self, percent: Percent, matches: Map<Text, RuleNames>, roster: Roster) -> Bool {
  staying = @standings.count((person, _) => matches.has(person))
  leaving = @standings.count((person, standing) => {
    not matches.has(person) and (standing.ends_at() is none or not roster.has(person))
  })

  leaving * 100 > percent * (leaving + staying)
}

// How one review treats the members whom no rule admits.
data Terms { must_wait: Bool, handover_until: Moment }

// Returns the new status of a member whom no rule admits, or none if they lose their standing.
fn Review.unmatched(self, person: Str, status: Status, terms: Terms) -> Status? {
  Terms { must_wait, handover_until } = terms
  (old_job, job) = (@previous.get(person), @roster.get(person))
  match status {
    :matched if must_wait => :held(Held { hold: @hold, old_job, handover_until })
    :matched => handover_for(old_job, job, handover_until, @now)
    :handover(until) | :held_handover(until, _) if job is not none => :handover(until)
    :handover(until) if must_wait => :held_handover(until, @hold)
    :handover(_) => none
    :held(_) | :held_handover(_, _) => status
  }
}

// Returns the group once the removals in `hold` have taken effect.
pub fn Group.confirmed(self, hold: Str, roster: Roster, now: Moment) -> Group {
  var standings = Map<Text, Standing>()
  for person, standing in @standings {
    if standing.hold() != hold {
      standings[person] = standing
    } else if standing.status is :held(held)
        and handover_for(held.old_job, roster.get(person), held.handover_until, now)
          is some(status) {
      standings[person] = Standing { rules: standing.rules, status }
    }
  }

  Group { policy: @policy, standings }
}

// Only a change of job earns a handover. Leaving the company doesn't, and nor does a rule's edit.
fn handover_for(old_job: Job?, job: Job?, until: Moment, now: Moment) -> Status? {
  if job is not none and job != old_job and now < until { :handover(until) } else { none }
}

// Returns the group without the handovers that have run out.
pub fn Group.as_of(self, now: Moment) -> Group {
  Group { policy: @policy, standings: @standings.filter((_, standing) => standing.is_live(now)) }
}

pub fn Group.next_expiry(self) -> Moment? {
  @standings.filter_map((_, standing) => standing.ends_at()).min()
}

// Returns false if the person isn't in a handover.
pub fn Group.end_handover(edit self, person: Str) -> Bool {
  standing = @standings.get(person) else return false
  if standing.ends_at() is none { return false }
  @standings.swap_remove(person)
  true
}
