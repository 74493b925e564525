# Reviews

## 2027-01-07, at 5cd49c6

Three bugs, all at large sizes. Each ends in a wait or an error, and none gave a wrong membership or lost data. Times are from `stet build`, on 4 cores.

**Tried on the built server:** odd ids, labels, JSON, times and parameters; strangers, lower roles, bad tokens and repeated calls; 8 random writers and a follower of the history through 15 kills, after which 138,000 entries replayed to the present members and matched 150 pages and 40 past lists; kills during a large roster; a limit on file size; a second server on the same data; data from before the history; and 100,000 people in up to 5,000 groups. A wrong clock and an old hold were tried in scenes.

### Bugs, worst first

**1. A layoff sent as single departures takes minutes, and many of the calls fail.**
- Input: 10 groups, each with one rule that admits all staff and a threshold of 20, and a roster of 100,000. Send `DELETE /roster/:person` for 300 of them at once.
- Right: all 300 are out within seconds. The ticket has HR make "one small call" for each leaver, who loses access "at once", and a roster that omits 300 takes 2.6 s on the same data.
- Seen: 137 calls got 200, over 5 minutes. The other 163 then got 503, and those people were still members.
- With 1,000 groups of 5 rules, each naming 5 of 2,000 departments, one departure took 8 to 11 s, where README.md gives 3 s for 10 groups. Of 40 at once, 6 got 503 after 5 minutes.

**2. After a stop, exceptions that ran out at different times hold up writes and the history for minutes.**
- Input: one group, 100 people, and 50,000 exceptions whose `until`s are 0.1 ms apart. (A script that grants "now plus 30 days" also gives each its own time.) Stop the server until all have passed. Start it, and send `GET /history` and `DELETE /roster/p1` together.
- Right: both answer within seconds. 20,000 exceptions with the same `until` take 0.1 s, and README.md gives 12 to 20 s for a million at one moment.
- Seen: the departure got 500 after 221 s, and the history got 503 after 300 s. With 20,000 exceptions, 1 ms apart, both got 200 after 50 s. The history alone took 0.9 s for 2,500, 4.6 s for 5,000 and 21 s for 10,000. A server that stays up keeps pace.

**3. A roster within the stated limits is refused if one group's members meet many rules, even an empty roster.**
- Input: a group with 12 rules that each admit all staff, with names of 40 characters, and a threshold of 50. Submit 100,000 people with ids of 36 characters and labels of 40 (17 MiB), which gets 200. Then submit the first 10,000 of them, or nobody.
- Right: 200, with the removals held (SPEC.md). README.md allows 100,000 people and 32 MiB, and warns of 413 only past 10 GiB, as with "thousands of rules".
- Seen: 413, "groups: a row can't be larger than 67108864 bytes". It doesn't name the group, and no hold is made, so an administrator has nothing to confirm.
- Four rules are enough if their names and the ids have 100 characters, and the labels 80. With 16 rules of 40 characters, or 7 of 100, even the first roster gets 413.

### For the owner to decide

Each was seen, and all but the last follow README.md or NOTES.md.

- **A dismissed person keeps every small group.** NOTES.md names a threshold of 0 and a group's only member, but at a threshold of 10 it's any group of up to 9. Nobody is notified of a hold, and one was still waiting after 400 days.
- **A dismissed person who's already held keeps the group, and the reply doesn't say so.** A roster moves 6 of 10 members, who are held at a threshold of 50. Taking one of the 6 off answers 200 with `groups: []`, and adds no entry. No call removes just that person: confirming the hold acts on all 6. Taking off one of the other 4 is held too.
- **The roster role can get around a threshold in steps.** At a threshold of 10, single departures removed 91 of 100 members unconfirmed. And a roster that added 90 made-up people to a group of 10 let the next one remove all 10 real members.
- **A dismissal doesn't end an exception, and a lagging export undoes the rest.** A group where they have an exception is left out of the report, and the rehire looks like any other `joined`.
- **A handover that's set aside can't be ended.** The call gets 404, and the handover comes back when the rule's edit is undone.
- **A clock that's briefly ahead does lasting harm.** Two minutes at a year ahead ended a 48-hour handover for good. Once the clock was right, a new member's entry was dated two days ahead. The list at one second ago was then ann and bo, though the members had been bo and cy for an hour.
- **A misplaced `at` gets the present, without warning.** `members?At=2020-…` lists today's members. `members/ann?at=2020-…` and `/people/ann?at=2020-…` show her as a member, years before she joined.

## 2027-01-07, second review, at f2c831f

Two more bugs. One gives wrong memberships for Turkish names, and the other is slow. Neither lost data. The code is as it was above, so those three are still open. Times are from `stet build`, on 4 cores.

**Tried on the built server:** the case and accents of some 14,000 characters in labels; 150 random stores from the first release, upgraded and taken through 18,000 random steps, with the rules, reports and history checked after each; going back to older releases; the data's files cut short, changed or missing; the data folder linked, or replaced while in use; SIGTERM during a roster; memory limits of 0.5 to 4 GB; 60 groups of 100,000; a restart after rewriting 48 very large groups; 300 readers at once; unfinished uploads; idempotency keys; odd token settings; and a million handovers running out on the real clock.

### Bugs, worst first

**1. Case isn't ignored in Turkish names, so people lose a group or never join it, with no error.**
- Input: a group whose rule has the locations `Oslo`, `İzmir` and `Diyarbakır`, with no handover and a threshold of 50. Submit 8 people in Oslo and one in each of the others, who all join. Submit them again in capitals: `OSLO`, `İZMİR` and `DİYARBAKIR`.
- Right: `transferred` 0, and no change. NOTES.md says that "departments and locations ignore case", and these are the same names in their own language's capitals.
- Seen: 200, with `transferred` 2, and both in `left`. The 8 in Oslo stayed. Newcomers in `izmir`, and in `DIYARBAKIR` (which is what Python's `upper()` gives), didn't join.
- Only the dotted and dotless i did this. Every other letter matched its capital.

**2. Taking back the access that a wrong roster gave takes minutes in a large group.**
- Input: one group with the rule `min_level` 1, 72 hours of handover and a threshold of 20. Submit 100,000 people, of whom 3,000 are at level 0. Submit a wrong roster with all at level 1, and then the right one again, which gives the 3,000 a handover. Send `DELETE /groups/crm/handovers/:person` for each, 8 at a time.
- Right: they're out within seconds. README.md offers this route for "when a wrong roster let someone in". The roster that began all 3,000 handovers took 0.3 s, and revoking 3,000 exceptions in the same group took 1.5 s.
- Seen: every call got 204, but they took 8.6 minutes. One call takes 0.17 s, or 0.03 s in a group of 20,000.
- Confirming is slow in bulk too. With 5,000 groups of 20 and a threshold of 10, a roster that omitted 3 from each took 4 s. Confirming its 5,000 holds took 157 s.

### More on the first review's bug 2

Whoever fixes it should try these as well.
- **It needs neither a stop nor different times.** Give each of 10,000 groups one exception, all with the same `until`, and send a departure and `GET /history` 10 ms after it. Both took 25 s, against 0.75 s for 2,000 groups and 59 s for 20,000. The requests have to come just then: 1.5 s after handovers ended in 10,000 groups, there was no wait.
- **A few hundred handovers do it in large groups.** With 5 groups of 100,000, submit 72 rosters that each transfer one person, and stop the server until those 360 handovers have passed. A grant and `GET /history` then took 96 s.

### For the owner to decide

Each was seen, and none is ruled out by README.md or NOTES.md.

- **A corrected roster leaves that night's real leavers with their access, and its reply doesn't say so.** At a threshold of 20, an export cut to 50 of 100 is held. The corrected one omits one real leaver and moves one person. It reports 48 `restored`, `departed` 0 and `held` `[]`, so the hold looks turned down. But those two keep the group until someone confirms it, and only `GET /holds` or their own `supports` show that.
- **A short export ends a handover for good.** An export omitted 5 of 98, which was under the threshold. The corrected roster brought back four of them, but not the one who had just begun a 30-day handover.
- **A write ignores what a caller might add for safety.** `PUT /roster?dry_run=true` removed members for real. `If-Match` and `If-None-Match: *` are ignored too, so a `PUT` that's meant only to create a group replaces one of that name.
- **The history dates a removal before it takes effect.** During a departure that took 2 s, the members at one TIME were 100,000. Afterwards, the members at that same TIME were 99,999. The gap is as long as the write, which was 27 s for a roster with 60 large groups.
