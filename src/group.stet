// A group, and who its rules have put in it. Only this module changes either, so that the two can't
// drift apart.
import server/store
import ./policy { Policy, RuleNames }
import ./staff { Roster }

// Why the roster has someone in a group.
pub data Standing { rules: RuleNames }

pub type Group {
  pub readonly policy: Policy,
  pub readonly standings: Map<Text, Standing> = Map(),  // by person
}

pub Group is store.Row

pub fn Group.new(take policy: Policy) -> Group { Group { policy } }

// Returns the group as it is under `policy`, which may be a new one, and `roster`.
pub fn Group.reviewed(self, policy: Policy, roster: Roster) -> Group {
  var standings = Map<Text, Standing>()
  for person, rules in policy.matches(roster) { standings[person] = Standing { rules } }
  Group { policy, standings }
}
