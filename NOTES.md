# Notes

## Open questions
None.

## Rules that always hold

### Who may see and do what
- A **factory contact** belongs to one factory. They see its findings, visits and next audit, and describe its fixes.
- An **auditor** sees every factory. They add factories, invite contacts, record visits, and accept or return fixes.
- An **admin** is an auditor who also invites auditors, gives roles, and may withdraw a visit that has been answered.
- Nobody joins without an invitation, and a visitor sees nothing.
- No factory sees another's findings, or any withdrawal's reason. Asking for another's findings gets the same answer as asking for a factory that doesn't exist.
- No factory closes its own finding. Only an auditor does, and never by accepting a fix that they wrote.
- Only a factory's own contacts describe its fixes.
- Only an auditor extends a deadline, and no factory learns of another's.

### Findings
- Every finding is on one of the fixed topics, and the auditor rates it minor or major.
- A finding is a repeat only if an earlier one on that topic, at that factory, had an accepted fix.
- A new finding is always a repeat if that fix was accepted on or after the day of the visit before last, and never otherwise.
- No new visit saves a problem as already fixed, if it was seen after the day that its fix was sent.
- A repeat is rated one step higher, so it always costs more points. A repeated major is *critical*, which an auditor can't choose by hand.
- A finding that's still open is never counted twice. Seeing it again makes no second finding, and no repeat.
- A finding stays open, and counts once at each visit at the rating that it has, until a fix for it is accepted.
- A finding has at most one fix waiting, and takes no more once one is accepted.
- Text that's too long is refused, and never cut short.
- A fix or a decision is never changed. It's removed only when an admin withdraws the visit that raised its finding, and that always leaves an entry.

### Deadlines
- A fix is due 90 days after the visit that raised a minor finding, 30 for a major and 14 for a critical. A repeat goes by its raised rating. Later visits never move a deadline.
- An open finding is overdue from the day after its deadline, but never while a fix that was sent by its deadline waits for the auditor. A late fix ends nothing until it's accepted.
- Being overdue adds no points and makes no repeat.
- An extension is never changed. It goes when a correction or a withdrawal removes its finding, and only then.

### Mail about a fix
- A fix that's saved gets its mail even if the server restarts first, and one that's refused gets none.
- Trouble with mail never stops a fix from being saved, and never changes a deadline, the points or the next audit.
- The mail only goes to an auditor or an admin who isn't disabled, and never has the fix's words or photos.

### Withdrawals
- After a withdrawal, the factory's findings, points, watched topics and next audit are as if that visit had never been recorded.
- Earlier visits' findings keep every fix and decision, even one made since the withdrawn visit.
- Nobody changes or removes a withdrawal's entry, and only auditors and admins see it.

### The next audit
- A minor finding is 1 point, a major 3 and a critical 6.
- The points give a day 52 weeks after the latest visit, less 2 weeks for each of that visit's points, but at least 4 weeks after it.
- A repeat always brings the points' day forward, unless it's already at 4 weeks.
- An overdue finding calls for an audit 8 weeks after it became overdue, or 26 weeks if it's now rated minor. That counts from the latest visit if that's later.
- The audit is due on the earliest of those days and the points' day. So being overdue never puts an audit off, or brings it to less than 8 weeks after the latest visit.
- A factory's visits are in the order of their days, and none is in the future.
- Accepting a fix doesn't move the points' day, since a visit's points are settled when the visit is saved. An acceptance or an extension can move the audit back toward that day.

## Other rules
- Whoever is reading, days are the factory's own, by its time zone, or UTC's if it has none. A factory has at most one visit a day.
- Changing its time zone leaves the days that are saved as they are. If the new zone is behind the latest of those, which may be a withdrawal's or the day that an extension was given, it stays that day at the factory until its clock catches up.
- A fix that was sent before a visit's day, and accepted before that visit is first saved, counts as made by then. Its finding doesn't count at that visit, and a problem on its topic is a repeat. The form and the repeat's page say why.
- Otherwise a visit that's written up late is scored as things stood on its day. A finding whose fix was accepted after that day was still open.
- A visit that's already saved keeps its score, even if it counted a finding whose fix would now count as made. A correction only changes that if it moves the visit to a later day.
- The two visits at which a topic is watched are counted from the day that its fix was accepted, however old the finding was. An earlier visit that counts the fix as made isn't one of the two.
- A fix that's accepted on the day of a visit, before the visit is saved, counts as made by then, and the auditor can't overrule that. Its topic is watched at that visit and the next two.
- One that's accepted after the visit is saved doesn't count at that visit, even if the visit is then corrected, unless the correction moves it to a day after the acceptance. To count it there, withdraw the visit and record it again.
- A finding whose fix is waiting for review is still open.
- An open minor finding becomes major if the auditor sees it again and rates it so. No later visit lowers it.
- Ignoring a finding can cost less than a fix that doesn't last. A major that's left open stays at 3 points, and one that's fixed and comes back is 6.
- A problem that keeps coming back is raised one step each time from what the auditor chose, and no further.
- Under each open finding, the visit's form shows what an auditor wrote at the last visit that saw it. A correction's form goes by the visits before its own. The form calls the finding by the rating on its badge, which follows what the auditor chooses.
- Under an open major repeat, both forms also say that it was raised from minor, that Minor keeps it as it is, and that Major makes it critical.
- A finding needs a description, and a returned fix needs a note. Each text can have 2,000 characters, and a fix can have four photos of 10 MB.
- Deadlines count from the visit's day, however late it's written up. So a finding can be overdue before its factory can read it.
- A finding is 1 day overdue on the day that it becomes so, even if its deadline was several days before.
- Returning a finding's first fix, if that was sent by the deadline, moves the deadline to 14 days after the return, if that's later. If a later fix that was sent by the deadline is returned after it, the finding is overdue from that day.
- An auditor may extend an open finding's deadline, even an overdue one's. The new day is after the deadline, and from today to 365 days ahead. It takes a reason, which can't be blank and has 2,000 characters at most. The finding's page shows the factory who gave each one, when, the new day and why.
- An extension makes a waiting fix count as in time, if that was sent by the new day. So if it's the first, returning it gives 14 days. An extension that comes after the return doesn't.
- Each open finding shows its deadline, and the days left or overdue. If a fix that was in time is still waiting after the deadline, it says that instead. On a phone, open findings come before the sum of points.
- When overdue findings set a day before the points' day, the factory's page names them, and gives the points' day too. While anything is overdue, it only credits repeats with moving the points' day. Reports and the visit's form show the points' day, and say so.
- The auditor's schedule lists every overdue finding, longest overdue first.
- An auditor can correct or withdraw the latest visit until a fix is sent for a finding that it raised, even if a deadline has been extended. A corrected report says so. A correction works out the visit's deadlines again, and an extension stands if it's later.
- After that, nobody can correct it, and only an admin can withdraw it. Another auditor is told so. The admin gives a reason, which can't be blank and has 2,000 characters at most, and is told how many fixes will go. Each fix that was sent counts, whether it's waiting, returned or accepted.
- A withdrawal removes the report and the findings that the visit raised, with their fixes, decisions, photos and extensions. The next visit takes its number, and nothing else of it. A screen that still shows one of the old findings can't answer, close or extend a new one.
- An unsaved correction is kept on the device for as long as its own visit stands. It never goes into a visit that replaces that one, even for the same day. Someone whose form is open at the time is told what they had typed.
- Withdrawing an answered visit leaves an entry on the factory's page: the visit's day, who withdrew it, on which of the factory's days, the reason, and how many fixes went. Withdrawing an unanswered one takes no reason, and leaves no entry.
- A factory is never deleted. One that's marked as no longer audited keeps its records and can still send fixes, but has no audit due. Its findings keep their deadlines, but it gets no reminders, and isn't on the list of overdue findings.
- A factory's page names only its contacts who aren't disabled, including those who have yet to accept their invitation. If there are none it warns, unless the factory is no longer audited. A disabled contact still belongs to their factory, so enabling them puts everything back.
- Until someone has accepted, inviting them again sends a new link. It's refused if it names another role or factory.
- A contact who's made an auditor or an admin leaves their factory.
- Contacts are mailed when a visit is recorded, corrected or withdrawn, when a fix is accepted or returned, and when a deadline is extended. The mail has a link, and none of what was written. If it's held up, it's tried for 31 days.
- Contacts are reminded, within the hour, when a finding with no fix waiting comes within 7 days of its deadline, and when a finding becomes overdue. A factory's reminders that fall together share one mail, which names no finding.
- Each reminder comes once for a finding's deadline, to those who are contacts then. A finding that's removed and recorded again is a new one. A reminder that's held up, as when the server or the mail relay is off, is tried for as long as it applies, and is only sent if it still does.
- A contact's news or reminder that the relay refuses outright isn't tried again.
- When a fix is saved, the auditor who recorded the visit that raised its finding is mailed within a few minutes, even if the factory is no longer audited. Corrections and later visits don't change who that is, and any auditor can still review the fix. Fixes from before there was such mail get none.
- If that auditor is disabled, or has been made a contact, each admin who isn't disabled is mailed instead, even one who has yet to accept their invitation.
- Each fix has its own mail, with a subject such as "A fix is waiting: Fire safety at Kiln". It gives the finding's rating, its deadline, whether the fix is in time or late, and a link to the finding's page.
- A fix's mail that's held up is tried for as long as that fix is waiting, and is dropped once it's accepted, returned or withdrawn. What it says goes by how things stand when it's sent.
- If the auditor or admin that a held-up mail is for is disabled or loses that role meanwhile, it passes to each admin who hasn't been given it. It doesn't pass back if they return.
