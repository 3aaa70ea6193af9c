# Notes

## Open questions
The brief leaves these open. Each says what the app does until the owner decides.

1. **What is a major finding raised to?** The brief has only minor and major, but says that a repeat counts more heavily. So a repeated major becomes *critical*, which an auditor can't choose by hand.
2. **When was a topic "fixed at either of the previous two visits"?** Fixes are accepted between visits, so we go by the day of acceptance: on or after the day of the visit before last. An old finding that was fixed lately is therefore still watched.
3. **Does a finding that's still open count at the next visit?** Yes, once, at the rating that it has. We read "never counted twice" as never twice in one visit's points, and never as a repeat of itself. If it counted for nothing, a factory that ignored its findings would earn a clean visit.
4. **Should ignoring a finding cost less than fixing it badly?** By the brief it does: a major that's left open stays at 3 points, and one that's fixed and comes back is 6.
5. **How many points, and how long until the next audit?** We chose 1, 3 and 6 points, and 52 weeks less 2 for each point, but at least 4.
6. **Does correcting a visit take in a fix that was accepted later on its day?** No. The auditor saw the problem before the fix was accepted, so mending a typo, even in the day, mustn't make it a repeat.
7. **Which came first, if a fix is accepted on a visit's day before the visit is written up?** We take it that the fix did. So if one auditor sees the problem in the morning, another accepts its fix at noon, and the visit is saved that evening, it's a repeat. The form says so, but the auditor can't overrule it. They could be asked instead.
8. **Should a visit be withdrawable once it's been answered?** It isn't. So if a visit is saved under the wrong factory, and that factory sends one fix, it keeps the other's findings and their points for good. An admin could be allowed to withdraw it, with its fixes.
9. **Is a disabled contact still one of the factory's?** They get no mail and can't sign in, but the factory's page still names them. If they were its only contact, it doesn't warn that nobody there can see its findings. They could be taken out of the factory when they're disabled.

## Rules that always hold

### Who may see and do what
- A **factory contact** belongs to one factory. They see its findings, visits and next audit, and describe its fixes.
- An **auditor** sees every factory. They add factories, invite contacts, record visits, and accept or return fixes.
- An **admin** is an auditor who also invites auditors and gives roles.
- Nobody joins without an invitation, and a visitor sees nothing.
- No factory sees another's findings. Asking for one gets the same answer as asking for a factory that doesn't exist.
- No factory closes its own finding. Only an auditor does, and never by accepting a fix that they wrote.
- Only a factory's own contacts describe its fixes.

### Findings
- Every finding is on one of the fixed topics, and the auditor rates it minor or major.
- A finding is a repeat only if an earlier one on that topic, at that factory, had an accepted fix.
- A new finding is always a repeat if that fix was accepted on or after the day of the visit before last, and never otherwise.
- A repeat is rated one step higher, so it always costs more points.
- A finding that's still open is never counted twice. Seeing it again makes no second finding, and no repeat.
- A finding stays open, and counts at each visit, until a fix for it is accepted.
- A finding has at most one fix waiting, and takes no more once one is accepted.
- Nobody changes a fix that was sent, or a decision that was made.

### The next audit
- It's due 52 weeks after the latest visit, less 2 weeks for each of that visit's points, but at least 4 weeks after it.
- A repeat always brings it forward, unless it's already at 4 weeks.
- A factory's visits are in the order of their days, and none is in the future.
- Accepting a fix doesn't move it, since a visit's points are settled when the visit is saved.

## Other rules
- Whoever is reading, days are the factory's own, by its time zone, or UTC's if it has none. A factory has at most one visit a day.
- Changing its time zone leaves the days that are saved as they are. If the new zone is behind the latest of those, it stays that day at the factory until its clock catches up.
- A visit that's written up late is scored as things stood on its day. A finding whose fix was accepted after that day was still open.
- A fix that's accepted on the day of a visit, before the visit is saved, counts as made by then. Its topic is watched at that visit and the next two.
- One that's accepted after the visit is saved doesn't count at that visit, even if the visit is then corrected, unless the correction moves it to a day after the fix's. To count it there, withdraw the visit and record it again.
- A finding whose fix is waiting for review is still open.
- An open minor finding becomes major if the auditor sees it again and rates it so. No later visit lowers it.
- A problem that keeps coming back is raised one step each time from what the auditor chose, and no further.
- A finding needs a description, and a returned fix needs a note. Each text can have 2,000 characters, and a fix can have four photos of 10 MB.
- An auditor can correct or withdraw the latest visit until a fix is sent for a finding that it raised. A corrected report says so.
- A factory is never deleted. One that's marked as no longer audited keeps its records and can still send fixes, but has no audit due.
- Until someone has accepted, inviting them again sends a new link. It's refused if it names another role or factory.
- A contact who's made an auditor or an admin leaves their factory.
- Contacts are mailed when a visit is recorded, corrected or withdrawn, and when a fix is accepted or returned. The mail has a link, and none of what was written.
