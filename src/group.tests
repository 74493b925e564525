// Returns any group at all, for the tests of what may be saved.
pub fn forged(take policy: Policy, take standings: Map<Text, Standing>) -> Group {
  Group { policy, standings }
}
