// Who a group's rules have put in it, and how that changes.
import ./policy { Percent, Policy, RuleNames }
import ./staff { Job, Roster }

// Why the roster has someone in a group. `rules` are those that admit them, or that last did.
pub data Standing {
  rules: RuleNames,
  status: Status,
  // The handover that they had when an edit admitted them again. They go back to what's left of it
  // if they lose that rule.
  set_aside: Handover? = none,
}

pub data Handover { rules: RuleNames, until: Moment }

pub type Status =
  | matched
  | handover(until: Moment)
  // No rule admits them any more, but the old rules' support lasts until the hold is confirmed.
  | held(Held)
  // They left the roster during a handover. Confirming the hold would end it early.
  | held_handover(until: Moment, hold: Text)

// `old_job` and `handover_until` decide, at confirmation, whether any handover is still owed.
pub data Held { hold: Text, old_job: Job?, handover_until: Moment }

pub fn Standing.ends_at(self) -> Moment? {
  match @status {
    :matched | :held(_) => none
    :handover(until) | :held_handover(until, _) => until
  }
}

pub fn Standing.hold(self) -> Text? {
  match @status {
    :matched | :handover(_) => none
    :held(held) => held.hold
    :held_handover(_, hold) => hold
  }
}

pub fn Standing.is_live(self, now: Moment) -> Bool { now < (@ends_at() else return true) }

// A whole group, as it's worked out. The store keeps each standing in a row of its own.
pub data Group {
  policy: Policy,
  standings: Map<Text, Standing> = Map(),  // by person
}

// How many of a group's members a rule admits, and how many are waiting in a hold.
pub data Headcount { matched: Int = 0, held: Int = 0 }

pub fn Headcount.replace(edit self, was: read Standing?, standing: read Standing?) {
  @matched += Int(standing?.status is some(:matched)) - Int(was?.status is some(:matched))
  @held += Int(standing?.hold() is not none) - Int(was?.hold() is not none)
}

// Whether one more member may leave without a hold.
pub spec fn Headcount.allows_one_more(self, percent: Int, was_matched: Bool) -> Bool {
  (leaving, staying) = (@held + 1, @matched - Int(was_matched))
  leaving * 100 <= percent * (leaving + staying)
}

// What a group is reviewed against. For an edit, which transfers nobody, the two
// rosters are the same. `hold` is a new id, for any removals that have to wait.
pub data Review { previous: read Roster, roster: read Roster, now: Moment, hold: Text }

// Returns the group as it is under `policy`, which may be a new one, and the review's roster.
pub fn Group.reviewed(self, policy: Policy, review: Review) -> Group {
  claim result.policy == policy

  // --- Who is in ---

  // Everyone whom a rule admits is in, under that rule's name.
  claim every person, job in review.roster {
    every rule in policy.rules {
      if rule.admits(job) {
        result.standings.get(person) is some(standing)
          and standing.status is :matched
          and standing.rules.has(rule.name)
      }
    }
  }

  // Nobody else joins, or is shown as meeting a rule.
  claim every person, standing in result.standings {
    if standing.status is :matched {
      review.roster.get(person) is some(job) and standing.rules == policy.rules_admitting(job)
    } else {
      @standings.get(person) is some(was)
        and (was.rules == standing.rules
          or (standing.status is :handover(_) and was.set_aside?.rules == standing.rules))
    }
  }

  // Everyone agrees with the roster afterwards, so only a hold keeps someone who has left the
  // company. Nobody who already agreed is changed, so a second review changes nothing.
  claim every person: Text {
    person_agrees(result.standings.get(person), policy, review.roster.get(person))
  }

  claim every person: Text {
    if policy == @policy
        and person_agrees(@standings.get(person), policy, review.roster.get(person)) {
      result.standings.get(person) == @standings.get(person)
    }
  }

  // --- The threshold ---

  // If too many are leaving, none of them is let go. Otherwise nobody new is held.
  spec is_too_many = @would_lose_too_many(policy, review.roster)
  claim every person, was in @standings {
    if is_too_many { not is_let_go(was, result.standings.get(person)) }
  }

  claim every person, standing in result.standings {
    if standing.hold() is some(hold) and @standings.get(person) != standing {
      is_too_many and hold == review.hold
    }
  }

  // No review carries out a held removal, or moves it to another hold.
  claim every person, was in @standings {
    if was.hold() is not none {
      result.standings.get(person) is some(standing)
        and (standing == was or is_reprieve(was, standing))
    }
  }

  // --- Losing the last rule ---

  spec handover_end = review.now + 1h * policy.handover_hours

  // Unless it's held, losing the last rule takes effect at once. Only a transfer earns a handover,
  // and it's for exactly the group's period.
  claim every person, was in @standings {
    if was.status is :matched and not policy.admits(review.roster.get(person)) and not is_too_many {
      if review.roster.has(person) {
        earned_until = if review.is_transfer(person) { handover_end } else { review.now }
        is_released(was, result.standings.get(person), earned_until, review.now)
      } else {
        not result.standings.has(person)
      }
    }
  }

  // If it's held, the hold records their old job and their handover's end. A rule's edit earns
  // none.
  claim every person, was in @standings {
    if was.status is :matched and not policy.admits(review.roster.get(person)) and is_too_many {
      result.standings.get(person)?.status is some(:held(held))
        and held.old_job == review.previous.get(person)
        and held.handover_until
          == if review.roster.get(person) == held.old_job { review.now } else { handover_end }
    }
  }

  // A transfer keeps their access for the handover period.
  claim every person, was in @standings {
    if was.status is :matched
        and review.now < handover_end
        and review.roster.get(person) is some(job)
        and review.previous.get(person) != job {
      result.standings.get(person) is some(standing)
        and handover_end <= (standing.ends_at() else handover_end)
    }
  }

  // --- Handovers that were already due ---

  // A handover runs on for as long as they're on the roster and no rule admits them.
  claim every person, was in @standings {
    if was.ends_at() is some(end)
        and review.roster.get(person) is some(job)
        and not policy.admits(job) {
      is_handed_over(was, result.standings.get(person), end)
    }
  }

  // No review moves the end of a handover.
  claim every person, standing in result.standings {
    if @standings.get(person) is some(was) and was.ends_at() is some(end) {
      standing.status is :matched or standing.ends_at() == end
    }
  }

  // Whoever was due a handover is still due all of it, unless they've left or a new job has brought
  // them back under a rule. So no series of edits cuts one short.
  claim every person, was in @standings {
    if review.roster.get(person) is some(job)
        and review.now < was.due_until(job, review.now)
        and (was.status is :matched or not (review.is_transfer(person) and policy.admits(job))) {
      result.standings.get(person) is some(standing)
        and was.due_until(job, review.now) <= standing.due_until(job, review.now)
    }
  }

  // Only an edit sets a handover aside, and it's the one that they were due.
  claim every person, standing in result.standings {
    if standing.set_aside is some(aside) {
      @standings.get(person) is some(was)
        and (was.set_aside == aside
          or (not review.is_transfer(person)
            and review.roster.get(person) is some(job)
            and review.now < aside.until
            and aside.until == was.due_until(job, review.now)
            and aside.rules == was.rules))
    }
  }

  matches = policy.matches(review.roster)
  percent = min(@policy.max_removal_percent, policy.max_removal_percent)
  terms = Terms {
    must_wait: @loses_over(percent, matches, review.roster),
    handover_until: review.now + policy.handover(),
  }

  var standings = Map<Text, Standing>()
  for person, rules in matches {
    set_aside = review.set_aside(person, @standings.get(person))
    standings[person] = Standing { rules, status: :matched, set_aside }
  }

  for person, standing in @standings {
    invariant every each, was in @standings {
      if not matches.has(each) {
        standings.get(each)
          == if _rest.has(each) { none } else { review.unmatched(each, was, terms) }
      }
    }

    if matches.has(person) { continue }
    if review.unmatched(person, standing, terms) is some(next) { standings[person] = next }
  }

  // The rest is proof. First, what became of each person.
  prove every person, rules in matches {
    set_aside = review.set_aside(person, @standings.get(person))
    standings.get(person) == (Standing { rules, status: :matched, set_aside })
  }

  prove every person, _ in standings { matches.has(person) or @standings.has(person) }
  prove every person, was in @standings {
    matches.has(person) or standings.get(person) == review.unmatched(person, was, terms)
  }

  // `loses_over` counted the same people as the threshold does.
  prove @standings.count((person, _) => matches.has(person))
    == @standings.count((person, _) => policy.admits(review.roster.get(person)))
  prove @standings.count((person, was) => is_leaving(person, was, matches, review.roster))
    == @standings.count((person, was) => loses_support(was, policy, review.roster.get(person)))
  prove terms.must_wait == is_too_many

  Group { policy, standings }
}

// The threshold, as README.md gives it. An edit has to be within both the old one and the new.
pub spec fn Group.would_lose_too_many(self, policy: Policy, roster: Roster) -> Bool {
  staying = @standings.count((person, _) => policy.admits(roster.get(person)))
  leaving = @standings.count((person, was) => loses_support(was, policy, roster.get(person)))
  leaving * 100 > @policy.max_removal_percent * (leaving + staying)
    or leaving * 100 > policy.max_removal_percent * (leaving + staying)
}

pub spec fn loses_support(was: Standing, policy: Policy, job: Job?) -> Bool {
  match was.status {
    :matched | :held(_) => not policy.admits(job)
    :handover(_) | :held_handover(_, _) => job is none
  }
}

spec fn Review.is_transfer(self, person: Text) -> Bool {
  @roster.get(person) is some(job) and @previous.get(person) != job
}

pub spec fn is_let_go(was: Standing, standing: Standing?) -> Bool {
  kept = standing else return true
  kept.ends_at() is not none and kept.ends_at() != was.ends_at()
}

pub spec fn is_handed_over(was: Standing, standing: Standing?, end: Moment) -> Bool {
  standing is some(kept) and kept.rules == was.rules and kept.status == :handover(end)
}

// Whether someone on the roster who has lost their last rule is left with just the longer of two
// handovers: the one that this earned, and any that was set aside.
spec fn is_released(was: Standing, standing: Standing?, earned_until: Moment, now: Moment) -> Bool {
  if was.set_aside is some(aside) and now < aside.until and earned_until < aside.until {
    standing == (Standing { rules: aside.rules, status: :handover(aside.until) })
  } else if now < earned_until {
    standing == (Standing { rules: was.rules, status: :handover(earned_until) })
  } else {
    standing is none
  }
}

// The end of the last handover that's running, waiting in a hold or set aside, or else `now`.
spec fn Standing.due_until(self, job: Job, now: Moment) -> Moment {
  waiting = if @status is :held(held) and held.old_job != job { held.handover_until } else { now }
  max(max(@ends_at() else now, waiting), @set_aside?.until else now)
}

// Whether a rule admits them again, or they're back in the handover that they had.
spec fn is_reprieve(was: Standing, standing: Standing) -> Bool {
  standing.status is :matched or (standing.status is :handover(until) and was.ends_at() == until)
}

// Whether one person's standing in a group agrees with the roster. Their job is none if they aren't
// on it, and then only a hold keeps them. src/state.stet says the same of a group and of the store.
pub spec fn person_agrees(standing: Standing?, policy: Policy, current_job: Job?) -> Bool {
  own = standing else return not policy.admits(current_job)
  job = current_job else return own.hold() is not none
  rules = policy.rules_admitting(job)
  if rules.size > 0 {
    own.status is :matched and own.rules == rules
  } else {
    own.status is :handover(_) | :held(_)
  }
}

// Joiners and running handovers count on neither side, so they can't make a removal look small.
fn Group.loses_over(self, percent: Percent, matches: Map<Text, RuleNames>, roster: Roster) -> Bool {
  staying = @standings.count((person, _) => matches.has(person))
  leaving = @standings.count((person, was) => is_leaving(person, was, matches, roster))
  is_over(percent, leaving, staying)
}

fn is_over(percent: Percent, leaving: Int, staying: Int) -> Bool {
  leaving * 100 > percent * (leaving + staying)
}

fn is_leaving(person: Str, was: Standing, matches: Map<Text, RuleNames>, roster: Roster) -> Bool {
  not matches.has(person) and (was.ends_at() is none or not roster.has(person))
}

// How one review treats the members whom no rule admits.
data Terms { must_wait: Bool, handover_until: Moment }

// Returns the handover to set aside for someone whom a rule admits. If it's a new job that has
// brought them back, then they've moved back or a roster has been corrected, which ends a handover.
fn Review.set_aside(self, person: Str, standing: read Standing?) -> Handover? {
  was = try standing
  if was.status is :matched or @previous.get(person) != @roster.get(person) { return was.set_aside }
  was.handover_due(@roster.get(person), @now)
}

// Returns what becomes of a member whom no rule admits, or none if they lose their standing.
fn Review.unmatched(self, person: Str, was: Standing, terms: Terms) -> Standing? {
  (old_job, job) = (@previous.get(person), @roster.get(person))
  match was.status {
    :matched => {
      // If the rule changed and their job didn't, a later move mustn't earn them a handover.
      handover_until = if job == old_job { @now } else { terms.handover_until }
      held = Standing { ..was, status: :held(Held { hold: @hold, old_job, handover_until }) }
      if terms.must_wait { held } else { held.released(job, @now) }
    }
    :handover(until) | :held_handover(until, _) if job is not none => Standing {
      ..was,
      status: :handover(until),
    }
    :handover(until) if terms.must_wait => Standing { ..was, status: :held_handover(until, @hold) }
    :handover(_) => none
    :held(_) | :held_handover(_, _) => was
  }
}

// Returns what becomes of a member who's taken off the roster, while everyone else stays as they
// are.
pub fn Standing.departed(
  self,
  percent: Percent,
  headcount: Headcount,
  hold: Str,
  now: Moment,
) -> Standing? {
  if not @is_live(now) { return none }
  staying = headcount.matched - Int(@status is :matched)
  must_wait = is_over(percent, headcount.held + 1, staying)
  match @status {
    :held(_) | :held_handover(_, _) => self
    _ if not must_wait => none
    :handover(until) => Standing { ..self, status: :held_handover(until, hold) }
    // With no old job to compare, this can't become a transfer if they're rehired.
    :matched => Standing {
      ..self,
      status: :held(Held { hold, old_job: none, handover_until: now }),
    }
  }
}

// Returns what's left to a member once their hold is confirmed. Their job is none if they aren't on
// the roster.
pub fn Standing.confirmed(self, job: Job?, now: Moment) -> Standing? {
  // Those on the roster get what's left of any handover, and the rest get nothing.
  claim is_confirmed(self, result, job, now)
  claim result?.hold() is none
  claim every policy: Policy {
    if @hold() is not none and person_agrees(self, policy, job) {
      person_agrees(result, policy, job)
    }
  }

  if @status is :held(_) { @released(job, now) } else { none }
}

pub spec fn is_confirmed(was: Standing, standing: Standing?, job: Job?, now: Moment) -> Bool {
  if was.status is :held(held) and job is not none {
    is_released(was, standing, if held.old_job != job { held.handover_until } else { now }, now)
  } else {
    standing is none
  }
}

// Returns what's left to someone once their removal takes effect.
fn Standing.released(self, job: Job?, now: Moment) -> Standing? {
  handover = try @handover_due(job, now)
  Standing { rules: handover.rules, status: :handover(handover.until) }
}

// Only a change of job earns a handover. Leaving the company doesn't, and nor does a rule's edit.
fn Standing.handover_due(self, job: Job?, now: Moment) -> Handover? {
  if job is none { return none }
  until = match @status {
    :handover(end) | :held_handover(end, _) => end
    :held(held) if job != held.old_job => held.handover_until
    :matched | :held(_) => now
  }

  if @set_aside is some(aside) and max(now, until) < aside.until { return aside }
  if now < until { Handover { rules: @rules, until } } else { none }
}

// Returns the group without the handovers that have run out.
pub fn Group.as_of(self, now: Moment) -> Group {
  claim result.policy == @policy
  claim every person: Text {
    was = @standings.get(person)
    result.standings.get(person)
      == if was?.ends_at() is some(end) and end <= now { none } else { was }
  }

  Group { policy: @policy, standings: @standings.filter((_, standing) => standing.is_live(now)) }
}
