# Reviews

## 9 January 2027, of commit 1513474

Three bugs. Two lose a mail during trouble at the relay, and one brings back an old draft. I found no wrong rating, deadline or audit day, and no way for one factory to learn of another.

Each case starts from TICKET.md's. There are two admins and two auditors, A and B. A records Kiln's visit 1, on 1 March 2027, which finds fire major and wages minor. Fire's deadline is 31 March.

### Bugs

**1. An overdue reminder is lost for good if the relay is down for over three days.** Seen in a scene.
- Input: Kiln sends no fix. The relay is down from 23:00 UTC on 31 March for 76 hours, as over a long weekend. Then it's back for two days, with a restart between them.
- Right answer: Kiln's contact gets "A finding is overdue", since fire still is. NOTES.md says that contacts are reminded when a finding becomes overdue, and that a held-up reminder is sent if it still applies. README.md said that reminders outlast outages. Neither gave a limit.
- What it did: the contact got no mail, though fire was overdue, which brings the audit from 3 January 2028 to 27 May 2027. An outage of 96 hours does the same. After one of 48 or 72, the reminder comes.

**2. A fix's mail can end up going to nobody, though an admin could be mailed.** This takes an unusual run of events. Seen in a scene, and with the built server.
- Input: A is disabled, the relay is down, and a fix for fire is sent. An hour later admin 1 makes admin 2 an auditor. After another hour they make them an admin again, and admin 2 disables admin 1. The relay then comes back. Disabling and enabling admin 2 does the same as changing their role.
- Right answer: admin 2 gets one mail, since the fix is still waiting and they've had none. The ticket says that a saved fix gets its mail, that a held-up one goes later, and that each admin who isn't disabled is mailed. NOTES.md's "It doesn't pass back if they return" describes what happened, but here it breaks those rules.
- What it did: nobody was mailed, and the fix went on waiting.

**3. A withdrawn visit's half-made correction is filled into the visit that replaces it, if that has the same day.** Seen in Chromium.
- Input: A opens Correct on visit 1, rates chemicals major with "Forge's acid drums leak.", and leaves by the link to Kiln without saving. A withdraws visit 1, and records it again for 1 March with only working hours minor. A opens Correct, types a summary, and saves.
- Right answer: the form starts as the new visit was saved, and Kiln keeps its 1 point. NOTES.md says that the next visit takes a withdrawn one's number "and nothing else of it", and a test expects just that when the days differ. The same day is the usual case, since NOTES.md and README.md both advise withdrawing a visit and recording it again.
- What it did: the form opened with chemicals major and those words already entered. It said "You typed this earlier, and it hasn't been saved" and offered Discard, but didn't say that this was for the withdrawn visit. Saving gave Kiln that finding, and 4 points.

### For the owner to decide
I tried each of these. They look deliberate, but could hurt someone.
- **A late write-up can save a major problem as already fixed.** Kiln sends a fix for wages on 5 March. On 10 March A sees that "Nobody has been paid." B accepts the fix on the 11th, and on the 12th A writes up the visit with wages major. It costs 3 points, but the finding reads "Fixed", with no deadline, no reminder and no way to answer it. Should what was seen after the fix was sent stay open?
- **A reminder that the relay refuses is dropped after one try.** That happened for "552 Mailbox full" and for a plain 550, and only the log says so. Should it be tried again, as a fix's mail is?
- **If the relay refuses an auditor's address, nobody else hears of their fixes.** With 48 such mails held up, no admin was mailed, and a fix that's in time holds its finding meanwhile. Should they pass to the admins after a few days?
- **An admin who hasn't accepted their invitation is mailed in a disabled auditor's place.** So a mistyped address is told a factory's name, the topic and the rating.
- **Photos are served byte for byte,** so they keep any place that the camera saved. A contact who reaches 2 GB, which took 49 of the largest fixes, can then only send fixes without photos.

### Also tried, with no fault
- With the built server and a local relay: factory names with control characters, emoji and text that looks like a mail header; eight sends of one fix at once; one auditor's address refused or deferred in six ways, which held up another's mail by 9 seconds at most; restarts with mail waiting; and a visit and its correction with every text at 2,000 emoji.
- Also there: a stranger and a moved contact asking for findings and photos; an SVG, an empty file and a picture named .html; extreme numbers, days and time zones; an auditor inviting, disabling or withdrawing an admin; and ADMIN_EMAIL naming someone who has an account.
- On the page: a fix returned and sent again with both screens open; screens left open over midnight; a lost reply while a visit is saved; a draft on a device that a contact then signs in on; and long text at a phone's width. A name of 100 letters with no space runs off the screen, which I didn't count.

### The proofs
In a scratch copy I made these seven slips at once, and all 129 claims were still proved. None is in the program, and I didn't run the tests on them. README.md now says that these parts aren't proved.
- A fix is saved with other words, no photos and a later day.
- A decision is saved without its note.
- A correction that keeps the visit's day is confirmed, but not saved.
- An extension with a short reason is confirmed, but not saved.
- Once a late fix follows an in-time one that was returned after the deadline, the finding is overdue from the deadline, and not from that return.
- A fix's mail is queued under the wrong person's id.
- Editing a factory copies a withdrawal's reason into its place, which contacts can read.
