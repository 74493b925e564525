// Who is in a group, and why. A membership isn't stored: it's the supports that a person has at the
// moment of asking, so it ends on time even if the job that clears expired rows is late.
import json { Json }
import ./group { Standing }

pub type Reason = Text where not it.is_blank(), "can't be blank"
pub data Exception is Json { reason: Reason, granted_by: Text, until: Moment }

pub fn Exception.is_live(self, now: Moment) -> Bool { now < @until }

pub type Support = rule(RuleSupport) | handover(HandoverSupport) | exception(Exception)

// A support with a `hold` would have ended, but that waits for an administrator.
pub data RuleSupport { rules: List<Text>, hold: Text? = none }
pub data HandoverSupport { rules: List<Text>, until: Moment, hold: Text? = none }
pub Support is Json { tag = :member("kind") }

pub fn Support.is_live(self, now: Moment) -> Bool {
  match self {
    :rule(_) => true
    :handover(handover) => now < handover.until
    :exception(exception) => exception.is_live(now)
  }
}

// Someone is a member exactly if this isn't empty.
pub fn supports(standing: Standing?, exception: Exception?, now: Moment) -> List<Support> {
  claim result.is_empty()
    == (match standing?.status {
      none => true
      some(:handover(until) | :held_handover(until, _)) => until <= now
      some(:matched | :held(_)) => false
    } and if exception is some(granted) { granted.until <= now })

  // Someone with both a standing and an exception is shown both.
  claim result.size
    == (if standing is some(own) and own.is_live(now) { 1 } else { 0 })
      + (if exception is some(granted) and now < granted.until { 1 } else { 0 })
  claim if result.size == 2 {
    result[0] is not :exception(_) and result[1] is :exception(_)
  }

  // Each support names its source and any hold, and none has run out.
  claim every support in result {
    match support {
      :rule(rule) => standing is some(own)
        and rule.rules == own.rules
        and rule.hold == own.hold()
        and own.ends_at() is none
      :handover(handover) => standing is some(own)
        and handover.rules == own.rules
        and handover.hold == own.hold()
        and own.ends_at() == handover.until
        and now < handover.until
      :exception(granted) => exception == granted and now < granted.until
    }
  }

  var found = List<Support>()
  if standing is some(own) and own.is_live(now) { found.push(support_from(own)) }
  if exception is some(granted) and granted.is_live(now) { found.push(:exception(granted)) }
  found
}

fn support_from(standing: Standing) -> Support {
  rules = standing.rules
  match standing.status {
    :matched => :rule(RuleSupport { rules })
    :handover(until) => :handover(HandoverSupport { rules, until })
    :held(held) => :rule(RuleSupport { rules, hold: held.hold })
    :held_handover(until, hold) => :handover(HandoverSupport { rules, until, hold })
  }
}
