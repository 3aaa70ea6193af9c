# Notes

## Open questions
None.

## Rules that always hold

### Who may see and do what
- A **factory contact** belongs to one factory. They see its findings, visits and next audit, and describe its fixes.
- An **auditor** sees every factory. They add factories, invite contacts, record visits, and accept or return fixes.
- An **admin** is an auditor who also invites auditors, gives roles, and may withdraw a visit that has been answered.
- Nobody joins without an invitation, and a visitor sees nothing.
- No factory sees another's findings, or any withdrawal's reason. Asking for another's findings gets the same answer as asking for a factory that doesn't exist.
- No factory closes its own finding. Only an auditor does, and never by accepting a fix that they wrote.
- Only a factory's own contacts describe its fixes.

### Findings
- Every finding is on one of the fixed topics, and the auditor rates it minor or major.
- A finding is a repeat only if an earlier one on that topic, at that factory, had an accepted fix.
- A new finding is always a repeat if that fix was accepted on or after the day of the visit before last, and never otherwise.
- A repeat is rated one step higher, so it always costs more points. A repeated major is *critical*, which an auditor can't choose by hand.
- A finding that's still open is never counted twice. Seeing it again makes no second finding, and no repeat.
- A finding stays open, and counts once at each visit at the rating that it has, until a fix for it is accepted.
- A finding has at most one fix waiting, and takes no more once one is accepted.
- A fix or a decision is never changed. It's removed only when an admin withdraws the visit that raised its finding, and that always leaves an entry.

### Withdrawals
- After a withdrawal, the factory's findings, points, watched topics and next audit are as if that visit had never been recorded.
- Earlier visits' findings keep every fix and decision, even one made since the withdrawn visit.
- Nobody changes or removes a withdrawal's entry, and only auditors and admins see it.

### The next audit
- A minor finding is 1 point, a major 3 and a critical 6.
- It's due 52 weeks after the latest visit, less 2 weeks for each of that visit's points, but at least 4 weeks after it.
- A repeat always brings it forward, unless it's already at 4 weeks.
- A factory's visits are in the order of their days, and none is in the future.
- Accepting a fix doesn't move it, since a visit's points are settled when the visit is saved.

## Other rules
- Whoever is reading, days are the factory's own, by its time zone, or UTC's if it has none. A factory has at most one visit a day.
- Changing its time zone leaves the days that are saved as they are. If the new zone is behind the latest of those, which may be a withdrawal's, it stays that day at the factory until its clock catches up.
- A visit that's written up late is scored as things stood on its day. A finding whose fix was accepted after that day was still open.
- A topic is watched from the day that its fix was accepted, however old the finding was.
- A fix that's accepted on the day of a visit, before the visit is saved, counts as made by then, and the auditor can't overrule that. Its topic is watched at that visit and the next two.
- One that's accepted after the visit is saved doesn't count at that visit, even if the visit is then corrected, unless the correction moves it to a day after the fix's. To count it there, withdraw the visit and record it again.
- A finding whose fix is waiting for review is still open.
- An open minor finding becomes major if the auditor sees it again and rates it so. No later visit lowers it.
- Ignoring a finding can cost less than a fix that doesn't last. A major that's left open stays at 3 points, and one that's fixed and comes back is 6.
- A problem that keeps coming back is raised one step each time from what the auditor chose, and no further.
- A finding needs a description, and a returned fix needs a note. Each text can have 2,000 characters, and a fix can have four photos of 10 MB.
- An auditor can correct or withdraw the latest visit until a fix is sent for a finding that it raised. A corrected report says so.
- After that, nobody can correct it, and only an admin can withdraw it. Another auditor is told so. The admin gives a reason, which can't be blank and has 2,000 characters at most, and is told how many fixes will go. Each fix that was sent counts, whether it's waiting, returned or accepted.
- A withdrawal removes the report and the findings that the visit raised, with their fixes, decisions and photos. The next visit takes its number, and nothing else of it. A screen that still shows one of the old findings can't answer or close a new one.
- Withdrawing an answered visit leaves an entry on the factory's page: the visit's day, who withdrew it, on which of the factory's days, the reason, and how many fixes went. Withdrawing an unanswered one takes no reason, and leaves no entry.
- A factory is never deleted. One that's marked as no longer audited keeps its records and can still send fixes, but has no audit due.
- A factory's page names only its contacts who aren't disabled, including those who have yet to accept their invitation. If there are none it warns, unless the factory is no longer audited. A disabled contact still belongs to their factory, so enabling them puts everything back.
- Until someone has accepted, inviting them again sends a new link. It's refused if it names another role or factory.
- A contact who's made an auditor or an admin leaves their factory.
- Contacts are mailed when a visit is recorded, corrected or withdrawn, and when a fix is accepted or returned. The mail has a link, and none of what was written.
