# Notes

## Open questions about the spec
- **What supports a member whose removal is held?** A membership ends with its last support, yet a large removal has to wait. We let the rule's support last until the removal is confirmed: the membership names that rule, and the hold that keeps it.
- **Does leaving the company end an exception?** The spec keeps exceptions "until they expire", so it doesn't, and one can be given to a contractor who was never on the roster. Such a member is listed with `on_roster: false`.
- **Do transfers count toward the threshold?** We count them, and people who have an exception too. Otherwise a wrong roster would empty a group, unconfirmed, on the day that the handovers ran out.
- **Should small removals add up over several nights?** Each roster is judged alone, unless removals are already held. So a group can shrink by its threshold every night.
- **Does someone who changes jobs get a handover, if a rule's edit had already put them in a hold?** No. The edit is what cost them the rule, and without the hold they'd have been out before they moved. A hold that the first release saved doesn't record its cause, so there they still get what's left of one.
- **Does a move earn a handover if another of the group's rules admits the new job?** No, since no access is lost. So if that rule is edited away the next day, they're out at once, where the edit first and the move second would have given them a handover. The alternative is to set one aside at every such move.
- **Can an exception keep someone out of a group?** The spec only has exceptions that support a membership, so no.

## Rules that must always hold
1. Everyone whose job meets a group's rule is in that group.
2. Every membership names the rule, exception or handover that supports it, and ends when the last one does.
3. Submitting the same roster twice changes nothing.
4. Removals beyond a group's threshold never take effect until an administrator confirms them.
5. Someone who changes jobs keeps their old access for the handover period, and someone who leaves doesn't.
6. No roster ends an exception, and no exception outlasts its expiry.
7. Only an administrator changes a group's rules or its exceptions.

## Other rules
- A roster lists everyone, so whoever it omits has left the company. The last one to be saved wins, and two that overlap may be saved in either order. One bad or repeated entry refuses all of it.
- The ids of people, groups and rules are compared exactly. Each is 1 to 100 ASCII letters, digits or `._-@+'`, and doesn't begin with a dot.
- Departments and locations ignore case and surrounding spaces. They're kept and shown with their case folded, so "Straße" is "strasse", and may have 200 characters in that form.
- A condition that's null, an empty list or misspelled is refused, and so are levels in the wrong order.
- Any change of department, location or level is a change of job. Losing a rule because it was edited earns no handover, even if the person changes jobs while that removal is held.
- A handover lasts up to a year. A second transfer, or an edit of the period, doesn't move its end. Leaving the company ends it, subject to the threshold, and so does a roster that brings them back under a rule.
- An edit that admits someone who has a handover, or is waiting in a hold for one, sets it aside. It isn't shown and can't be ended meanwhile. If they lose the rule again, they get what's left of it, subject to the threshold.
- A handover is counted from the roster that took the rule away, even if that removal was held. Confirming gives only what's left of it.
- A hold never expires, and stays even if a later roster brings it under the threshold. A handover that had already begun still ends on time.
- Nobody is added to an existing hold. Later removals get a new id, and an id with nobody left in it gets 404.
- An edit that changes both the rules and the threshold is judged by the lower threshold.
- An exception has to expire in the future, and before the year 10000 in UTC.
- Someone who has an exception isn't reported as joining or leaving, since they're a member either way.
