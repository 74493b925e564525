// Who is in a group, and why. A membership isn't stored: it's the supports that a person has.
import json { Json }
import ./group { Standing }

pub type Support = rule(RuleSupport)
pub data RuleSupport { rules: List<Text> }
pub Support is Json { tag = :member("kind") }

// Someone is a member exactly if this isn't empty.
pub fn supports(standing: Standing?) -> List<Support> {
  var found = List<Support>()
  if standing is some(own) { found.push(:rule(RuleSupport { rules: own.rules })) }
  found
}
