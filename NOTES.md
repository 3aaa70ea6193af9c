# Notes

## Rules that always hold

### Who may see and do what
- Nobody joins without an invitation, and a visitor sees nothing.
- A **factory contact** belongs to one factory. They see its findings, visits and next audit, and only they describe its fixes.
- An **auditor** sees every factory. Only auditors add factories, invite contacts, record visits, extend deadlines, and accept or return fixes. No factory closes its own finding, and no auditor accepts a fix that they wrote.
- An **admin** is an auditor who also invites auditors, gives roles, and may withdraw a visit that has been answered.
- No factory sees another's findings or extensions, or any withdrawal's entry. Asking for another's findings gets the same answer as asking for a factory that doesn't exist.

### Visits and findings
- A factory has at most one visit a day. Its visits are in the order of their days, and none is in the future.
- Every finding is on one of the fixed topics, and the auditor rates it minor or major.
- A finding is open until a fix for it is accepted, and counts once at each visit, at the rating that it has. Seeing it again makes no second finding, and no repeat.
- A finding has at most one fix waiting, and takes no more once one is accepted.
- A fix, a decision or an extension is never changed, and only goes when its finding does.
- Text that's too long is refused, and never cut short.

### Repeats
- A fix **counts as made** at a visit if it was accepted before that visit was first saved, and was either sent before the visit's day or accepted by that day. Otherwise its finding was still open there. So no new visit saves a problem as already fixed, if it was seen after the day that its fix was sent.
- A correction keeps open every finding that its visit counted, unless it moves the visit to a later day. Otherwise it goes by the corrected day, and takes in a fix that was accepted after the visit was first saved only if that day is after the acceptance.
- A new finding is a repeat just when a fix on its topic, at that factory, counts as made and was accepted on or after the day of the visit before last. The finding's own age doesn't matter. So a topic is watched at the two visits after the day of the acceptance, and at any earlier one that counts the fix as made.
- A repeat is rated one step above what the auditor chose, however often it has come back, so it always costs more points. A repeated major is *critical*, which an auditor can't choose by hand.

### Deadlines
- A fix is due 90 days after the day of the visit that raised a minor finding, 30 for a major and 14 for a critical. A repeat goes by its raised rating. Later visits never move a deadline.
- An open finding is overdue from the day after its deadline, but never while a fix that was sent by its deadline waits for the auditor. A late fix ends nothing until it's accepted.
- Being overdue adds no points and makes no repeat.

### The next audit
- A minor finding is 1 point, a major 3 and a critical 6. A visit's points are settled when it's saved, so accepting a fix doesn't change them.
- The points give a day 52 weeks after the latest visit, less 2 weeks for each of that visit's points, but at least 4 weeks after it. So a repeat always brings that day forward, unless it's already at 4 weeks.
- An overdue finding calls for an audit 8 weeks after it became overdue, or 26 weeks if it's now rated minor. That counts from the latest visit if that's later.
- The audit is due on the earliest of those days and the points' day. So being overdue never puts an audit off, or brings it to less than 8 weeks after the latest visit. An acceptance or an extension can move the audit back toward the points' day.

### Withdrawals
- A withdrawal leaves the factory's findings, points, watched topics and next audit as if that visit had never been recorded. It removes the report and the findings that the visit raised, with their fixes, decisions, photos, extensions and reminders. Earlier visits' findings keep every fix and decision, even one made since.
- The next visit takes the withdrawn one's number, and nothing else of it, even if it has the same day. No stale screen or unsaved correction from the old visit can change the new one or its findings.
- Only an admin withdraws a visit once a fix has been sent for a finding that it raised. That always leaves an entry, which nobody changes or removes.

### Mail about a fix
- A fix that's saved gets its mail even if the server restarts first, and one that's refused gets none.
- Trouble with mail never stops a fix from being saved, and never changes a deadline, the points or the next audit.
- The mail only goes to an auditor or an admin who isn't disabled, and never has the fix's words or photos.

## Other rules

### Factories and people
- Whoever is reading, days are the factory's own, by its time zone, or UTC's if it has none. A new zone changes no day that's saved. If it's behind the latest of those, which may be a withdrawal's or the day that an extension was given, it stays that day at the factory until its clock catches up.
- A factory is never deleted. One that's marked as no longer audited keeps its records and deadlines, and can still send fixes. It has no audit due, gets no reminders, and isn't on the list of overdue findings.
- A factory's page names only its contacts who aren't disabled, including those who have yet to accept their invitation. If there are none it warns, unless the factory is no longer audited. A disabled contact still belongs to their factory, so enabling them puts everything back.
- Until someone has accepted, inviting them again sends a new link. It's refused if it names another role or factory.
- A contact who's made an auditor or an admin leaves their factory.

### Visits and findings
- A finding needs a description and a returned fix needs a note, and an extension or a withdrawal that leaves an entry needs a reason. None can be blank. Each text can have 2,000 characters, and a fix can have four photos of 10 MB.
- An open minor finding becomes major if the auditor sees it again and rates it so. No later visit lowers it.
- Under each open finding, the visit's form shows what an auditor wrote at the last visit that saw it, and calls it by the rating on its badge, which follows what the auditor chooses. Under a major repeat, it adds that Minor keeps it as it is, and that Major makes it critical. A correction's form goes by the visits before its own.
- If a fix counts as made at a visit because it was sent before that day, the form and the repeat's page say so.
- An auditor can correct or withdraw the latest visit until a fix is sent for a finding that it raised, even if a deadline has been extended. A corrected report says so, and such a withdrawal leaves no entry. After that nobody can correct it, and other auditors are told that an admin can withdraw it.
- The admin is told how many fixes will go, whether they're waiting, returned or accepted. The entry on the factory's page gives that number, the visit's day, who withdrew it, on which of the factory's days, and why.
- An unsaved correction is kept for as long as its own visit stands. If its form is open when that visit is replaced, the person is told what they had typed.

### Deadlines
- A deadline doesn't wait for its visit to be written up, so a finding can be overdue before its factory can read it. A correction works out its visit's deadlines again, and an extension stands if it's later.
- Returning a finding's first fix, if that was sent by the deadline, moves the deadline to 14 days after the return, if that's later. If a later fix that was sent by the deadline is returned after it, the finding is overdue from that day. That day counts as 1 day overdue.
- An auditor may extend an open finding's deadline, even an overdue one's. The new day is after the deadline, and from today to 365 days ahead. The finding's page shows the factory who gave each one, when, the new day and why.
- An extension makes a waiting fix count as in time, if that was sent by the new day. So if it's the first, returning it gives 14 days. An extension that comes after the return doesn't.
- Each open finding shows its deadline, and the days left or overdue. If a fix that was in time is still waiting after the deadline, it says that instead. On a phone, open findings come before the sum of points.
- When overdue findings set a day before the points' day, the factory's page names them, and gives the points' day too. While anything is overdue, it only credits repeats with moving the points' day. Reports and the visit's form show the points' day, and say so.
- The auditor's schedule lists every overdue finding, longest overdue first.

### Mail
- Contacts get news when a visit is recorded, corrected or withdrawn, when a fix is accepted or returned, and when a deadline is extended. It has a link, and none of what was written.
- Contacts are reminded, within the hour, when a finding with no fix waiting comes within 7 days of its deadline, and when a finding becomes overdue. Each reminder comes once for a finding's deadline, and a finding that's removed and recorded again is a new one. A factory's reminders that fall together share one mail, which names no finding.
- Within a few minutes, each fix brings a mail such as "A fix is waiting: Fire safety at Kiln", even if the factory is no longer audited. It gives the finding's rating, its deadline, whether the fix is in time or late, and a link. It goes to the auditor who recorded the visit that raised the finding, whoever has corrected it or visited since.
- If that auditor is disabled or has lost that role by the time that it's sent, it goes to each admin who isn't disabled. If one of those is disabled or loses their role while it's held up, it passes to each admin who hasn't been given it, and it never passes back.
- Mail that's held up, as when the server or the relay is off, is tried again. News is tried for 31 days, and a reminder for as long as it applies, but neither once the relay has refused it outright. A fix's mail is tried until that fix is accepted, returned or withdrawn. A reminder or a fix's mail goes by how things stand when it's sent.
