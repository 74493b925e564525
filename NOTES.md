# Notes

## Open questions about the spec
None.

## Rules that must always hold
1. Everyone whose job meets a group's rule is in that group.
2. Every membership names the rule, exception or handover that supports it, and ends when the last one does.
3. Submitting the same roster twice changes nothing, unless someone it lists was taken off in between, who is then hired again.
4. Removals beyond a group's threshold never take effect until an administrator confirms them.
5. Someone who changes jobs keeps their old access for the handover period, and someone who leaves doesn't.
6. No roster ends an exception, and no exception outlasts its expiry.
7. Only an administrator changes a group's rules or its exceptions.
8. Replaying the history from its start gives exactly every group's present members and their supports.
9. An entry that anyone has read never changes or disappears, and none appears before it later.
10. A request that's refused makes no change or entry of its own, and one that changes nobody's supports adds no entry either.
11. Taking one person off the roster changes nobody else's job or supports.
12. Writing a department or a location in another case never changes anyone's memberships.
13. A roster within README.md's limits is never refused for its size.
14. A call about one person, or one expiry, doesn't get much slower as the groups that it touches grow.

## Other rules
These are the ones that neither SPEC.md nor README.md gives.

### Rosters and rules
- Whoever a roster omits has left the company. One bad or repeated entry refuses all of it. The last roster to be saved wins, and two that overlap may be saved in either order.
- The ids of people, groups and rules are compared exactly. Each is 1 to 100 ASCII letters, digits or `._-@+'`, and doesn't begin with a dot.
- Departments and locations also ignore surrounding spaces, and the dot of an i even under another accent. They're kept and shown with their case folded, so "Straße" is "strasse", and may have 200 characters in that form.
- A condition that's null, an empty list or misspelled is refused, and so are levels in the wrong order.

### Handovers
- A move earns no handover if another of the group's rules admits the new job, even if that rule is edited away the next day.
- A handover lasts up to a year, from the roster that took the rule away, even if that removal was held. Neither a second transfer, an edit of the period nor a hold moves its end. Leaving the company ends it, subject to the threshold, and so does a roster that brings them back under a rule.
- Someone whom an edit or a departure put in a hold earns no new handover by then being listed in another job, but keeps any that they were already due. A hold that the first release saved doesn't record its cause, so there they still get what's left of one.
- When an edit, or the first start on older data, admits someone who has a handover or is waiting in a hold for one, that handover is set aside. If they lose the rule again, they get what's left of it, subject to the threshold.
- A held move between two spellings of one name isn't a move, so it earns no handover.

### Holds
- Transfers count toward the threshold, and so do people who have an exception.
- A hold stays even if a later roster brings it under the threshold. Nobody is added to it: later removals get a new id, and an id with nobody left in it gets 404.

### Exceptions
- An exception can be given to someone who was never on the roster. A member who isn't on it is listed with `on_roster: false`.
- An exception has to expire in the future, and before the year 10000 in UTC.
- An exception can't keep someone out of a group. Whoever has one is a member either way, so they aren't reported as joining or leaving.

### The history
- In its parameters, an empty value is bad, and so is a `group` or a `person` that couldn't be an id. The member list ignores any parameter but `at`.
- A TIME isn't in the future if the history already has an entry that late. `before_history` comes ahead of 404, since a group may have been deleted before the history began.
- A write's entries are shown once it's saved, so the members at a TIME can still change while a write that began by then is running.
- After the clock is set back, entries take the last entry's `at` until the clock catches up, even an expiry whose `until` is earlier. Access still goes by the clock.
- If an expiry is due and can't be saved, a read of the history gets a 5xx. The present member lists still answer.

### Older data
- The first start deals with any expiries that are due before it admits anyone. If it's interrupted, the next start finishes the opening, with the first one's time.
- Data with no group, person or exception in it counts as fresh, so it never gets `before_history`.
