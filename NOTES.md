# Notes

## Open questions about the spec
None.

## Rules that must always hold
1. Everyone whose job meets a group's rule is in that group.
2. Every membership names the rule, exception or handover that supports it, and ends when the last one does.
3. Submitting the same roster twice changes nothing, unless someone it lists was taken off in between, who is then hired again.
4. Removals beyond a group's threshold never take effect until an administrator confirms them.
5. Someone who changes jobs keeps their old access for the handover period, and someone who leaves doesn't.
6. No roster ends an exception, and no exception outlasts its expiry.
7. Only an administrator changes a group's rules or its exceptions.
8. Replaying the history from its start gives exactly every group's present members and their supports.
9. An entry that anyone has read never changes or disappears, and none appears before it later.
10. A request that's refused, or that changes nobody's supports, adds no entry of its own.
11. Taking one person off the roster changes nobody else's job or supports.
12. A call to take someone off that's refused changes nothing.
13. Writing a department or a location in another case never changes anyone's memberships.
14. A roster within README.md's limits is never refused for its size.
15. A call about one person, or one expiry, doesn't get much slower as the groups that it touches grow.

## Other rules
- A rule's support lasts while its removal is held. The membership names that rule, and the hold that keeps it.
- Leaving the company doesn't end an exception, and one can be given to a contractor who was never on the roster. Such a member is listed with `on_roster: false`.
- Transfers count toward the threshold, and so do people who have an exception.
- Each roster, and each call that takes someone off, is judged alone, unless removals are already held. So a group can shrink by its threshold every time.
- A departure doesn't get past a threshold, whoever calls. Where it's over, or they're already held, they keep that group until an administrator confirms it. The owner has settled this.
- Someone who's taken off while they're already held stays in that hold, so the report and the history have nothing for that group.
- If a roster lists someone who was taken off and is still held, they keep any handover that they were due before. They earn no new one, even in a different job.
- Someone whom a rule's edit put in a hold earns no handover by then changing jobs. A hold that the first release saved doesn't record its cause, so there they still get what's left of one.
- A move earns no handover if another of the group's rules admits the new job. If that rule is edited away the next day, they're out at once.
- An exception can't keep someone out of a group.
- A roster lists everyone, so whoever it omits has left the company. The last one to be saved wins, and two that overlap may be saved in either order. One bad or repeated entry refuses all of it.
- The ids of people, groups and rules are compared exactly. Each is 1 to 100 ASCII letters, digits or `._-@+'`, and doesn't begin with a dot.
- Departments and locations ignore case and surrounding spaces, and the dot of an i even under another accent. They're kept and shown with their case folded, so "Straße" is "strasse", and may have 200 characters in that form.
- A condition that's null, an empty list or misspelled is refused, and so are levels in the wrong order.
- Any change of department, location or level is a change of job. Losing a rule because it was edited earns no handover.
- A handover lasts up to a year. A second transfer, or an edit of the period, doesn't move its end. Leaving the company ends it, subject to the threshold, and so does a roster that brings them back under a rule.
- An edit that admits someone who has a handover, or is waiting in a hold for one, sets it aside. It isn't shown and can't be ended meanwhile. If they lose the rule again, they get what's left of it, subject to the threshold.
- A handover is counted from the roster that took the rule away, even if that removal was held. Confirming gives only what's left of it.
- A hold never expires, and stays even if a later roster brings it under the threshold. A handover that had already begun still ends on time.
- Nobody is added to an existing hold. Later removals get a new id, and an id with nobody left in it gets 404.
- An edit that changes both the rules and the threshold is judged by the lower threshold.
- An exception has to expire in the future, and before the year 10000 in UTC.
- Someone who has an exception isn't reported as joining or leaving, since they're a member either way.
- In the history's parameters, an empty value is bad, and so is a `group` or a `person` that couldn't be an id. The member list ignores any parameter but `at`.
- A TIME isn't in the future if the history already has an entry that late. `before_history` comes ahead of 404, since a group may have been deleted before the history began.
- Older data with no group, person or exception in it counts as fresh, so it never gets `before_history`.
- If the first start on older data is interrupted, the next one finishes the opening, with the first one's time.
- Someone whom the first start admits, now that i, I, İ and ı are one letter, is treated as if an edit had admitted them, after any expiries that were due. A held move between two such spellings is no longer a move, so it earns no handover.
- A write's entries have the time at which it began, and are shown once it's saved. So the members at a TIME can still change while a write that began by then is running.
- After the clock is set back, entries take the last entry's `at` until the clock catches up, even an expiry whose `until` is earlier. Access still goes by the clock.
- If an expiry is due and can't be saved, a read of the history gets a 5xx. The present member lists still answer.
