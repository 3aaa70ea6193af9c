# Reviews

Bugs 1, 3, 4 and 5 below have since been fixed, apart from the invitation in bug 5. So has the first point for the owner in each review. The owner chose to leave the rest.

## 9 January 2027, of commit 1513474

Three bugs. Two lose a mail during trouble at the relay, and one brings back an old draft. I found no wrong rating, deadline or audit day, and no way for one factory to learn of another.

Each case starts from TICKET.md's. There are two admins and two auditors, A and B. A records Kiln's visit 1, on 1 March 2027, which finds fire major and wages minor. Fire's deadline is 31 March.

### Bugs

**1. An overdue reminder is lost for good if the relay is down for over three days.** Seen in a scene.
- Input: Kiln sends no fix. The relay is down from 23:00 UTC on 31 March for 76 hours, as over a long weekend. Then it's back for two days, with a restart between them.
- Right answer: Kiln's contact gets "A finding is overdue", since fire still is. NOTES.md says that contacts are reminded when a finding becomes overdue, and that a held-up reminder is sent if it still applies. README.md said that reminders outlast outages. Neither gave a limit.
- What it did: the contact got no mail, though fire was overdue, which brings the audit from 3 January 2028 to 27 May 2027. An outage of 96 hours does the same. After one of 48 or 72, the reminder comes.

**2. A fix's mail can end up going to nobody, though an admin could be mailed.** This takes an unusual run of events. Seen in a scene, and with the built server.
- Input: A is disabled, the relay is down, and a fix for fire is sent. An hour later admin 1 makes admin 2 an auditor. After another hour they make them an admin again, and admin 2 disables admin 1. The relay then comes back. Disabling and enabling admin 2 does the same as changing their role.
- Right answer: admin 2 gets one mail, since the fix is still waiting and they've had none. The ticket says that a saved fix gets its mail, that a held-up one goes later, and that each admin who isn't disabled is mailed. NOTES.md's "It doesn't pass back if they return" describes what happened, but here it breaks those rules.
- What it did: nobody was mailed, and the fix went on waiting.

**3. A withdrawn visit's half-made correction is filled into the visit that replaces it, if that has the same day.** Seen in Chromium.
- Input: A opens Correct on visit 1, rates chemicals major with "Forge's acid drums leak.", and leaves by the link to Kiln without saving. A withdraws visit 1, and records it again for 1 March with only working hours minor. A opens Correct, types a summary, and saves.
- Right answer: the form starts as the new visit was saved, and Kiln keeps its 1 point. NOTES.md says that the next visit takes a withdrawn one's number "and nothing else of it", and a test expects just that when the days differ. The same day is the usual case, since NOTES.md and README.md both advise withdrawing a visit and recording it again.
- What it did: the form opened with chemicals major and those words already entered. It said "You typed this earlier, and it hasn't been saved" and offered Discard, but didn't say that this was for the withdrawn visit. Saving gave Kiln that finding, and 4 points.

### For the owner to decide
I tried each of these. They look deliberate, but could hurt someone.
- **A late write-up can save a major problem as already fixed.** Kiln sends a fix for wages on 5 March. On 10 March A sees that "Nobody has been paid." B accepts the fix on the 11th, and on the 12th A writes up the visit with wages major. It costs 3 points, but the finding reads "Fixed", with no deadline, no reminder and no way to answer it. Should what was seen after the fix was sent stay open?
- **A reminder that the relay refuses is dropped after one try.** That happened for "552 Mailbox full" and for a plain 550, and only the log says so. Should it be tried again, as a fix's mail is?
- **If the relay refuses an auditor's address, nobody else hears of their fixes.** With 48 such mails held up, no admin was mailed, and a fix that's in time holds its finding meanwhile. Should they pass to the admins after a few days?
- **An admin who hasn't accepted their invitation is mailed in a disabled auditor's place.** So a mistyped address is told a factory's name, the topic and the rating.
- **Photos are served byte for byte,** so they keep any place that the camera saved. A contact who reaches 2 GB, which took 49 of the largest fixes, can then only send fixes without photos.

### Also tried, with no fault
- With the built server and a local relay: factory names with control characters, emoji and text that looks like a mail header; eight sends of one fix at once; one auditor's address refused or deferred in six ways, which held up another's mail by 9 seconds at most; restarts with mail waiting; and a visit and its correction with every text at 2,000 emoji.
- Also there: a stranger and a moved contact asking for findings and photos; an SVG, an empty file and a picture named .html; extreme numbers, days and time zones; an auditor inviting, disabling or withdrawing an admin; and ADMIN_EMAIL naming someone who has an account.
- On the page: a fix returned and sent again with both screens open; screens left open over midnight; a lost reply while a visit is saved; a draft on a device that a contact then signs in on; and long text at a phone's width. A name of 100 letters with no space runs off the screen, which I didn't count.

### The proofs
In a scratch copy I made these seven slips at once, and all 129 claims were still proved. None is in the program, and I didn't run the tests on them. README.md now says that these parts aren't proved.
- A fix is saved with other words, no photos and a later day.
- A decision is saved without its note.
- A correction that keeps the visit's day is confirmed, but not saved.
- An extension with a short reason is confirmed, but not saved.
- Once a late fix follows an in-time one that was returned after the deadline, the finding is overdue from the deadline, and not from that return.
- A fix's mail is queued under the wrong person's id.
- Editing a factory copies a withdrawal's reason into its place, which contacts can read.

## 9 January 2027, a second review, of commit b174c6e

This looked where the review above didn't. It found three more bugs, all small. One loses the end of a note, and two are about mail in an outage. I found no wrong rating, deadline or audit day, and no leak between factories. Bugs 1 to 3 are still open, and the cases here start as theirs do.

### Bugs

**4. A long note on a returned fix loses its end, with no warning.** Seen in Chromium.
- Input: Kiln sends a fix for fire. An auditor pastes 2,279 characters into "Your note to the factory": 45 numbered points, and then "Above all, unlock the east exit today." They press Return fix.
- Right answer: they're told of the limit of 2,000 characters, and nothing is saved until they've shortened it. That's what happens to the same text as a fix or as an extension's reason. It matters more here, since a decision is never changed.
- What it did: the box kept the first 2,000 characters, and the page said nothing of a limit. The fix was returned with a note that ends at "Point 41:".

**5. The mail that a fix was returned is lost for good if the relay is down for over three days.** Seen in a scene. It's like bug 1, but isn't a reminder, so check both when either is fixed.
- Input: Kiln sends a fix for fire on 1 March. On 10 April the relay goes down for 76 hours, and at the start of that an auditor returns the fix, and invites a second contact. The relay is then back for 12 hours.
- Right answer: Kiln's contact gets "Your fix has been returned". NOTES.md says that contacts are mailed then, and gives no limit. The return started their 14 days, to 24 April. The invitation should come too, since its link is good for a week and the auditor's screen says that it was mailed.
- What it did: neither mail came. After an outage of 48 hours, both do.

**6. A held-up reminder about a withdrawn finding is sent as well as its replacement's.** Seen in a scene.
- Input: Kiln sends no fix. The relay is down from 23:20 UTC on 31 March for three hours. Two hours in, an auditor withdraws visit 1, and records it again for 1 March with fire major.
- Right answer: one "A finding is overdue". NOTES.md says that a finding that's recorded again is a new one, that each reminder comes once, and that a held-up one is only sent if it still applies. The first finding has gone.
- What it did: the contact got that mail twice, with different ids. Without the withdrawal, it comes once.

### For the owner to decide
I tried each of these too.
- **Agreeing with the form can double a finding's points.** Wages is fixed, and comes back minor at visit 2. The form for visit 3 says "Still open from visit 2, and rated major." An auditor who sees the same problem and presses Major makes it critical, at 6 points in place of 3, which no later visit lowers. The badge does change, but nothing says that Minor would keep it as it is. Should the form say what was chosen last time?
- **Enter in "Day of the visit" saves the visit at once.** That's the form's first field. With nothing else filled in, it recorded a clean visit worth 52 weeks, and mailed the contact "Your audit report is ready". It can be corrected. Should a visit with no findings be confirmed first?
- **Anyone can take another's name, and that changes who the records name.** An admin withdrew an answered visit and then took the other admin's name, and the entry then gave that name. A contact did the same to their fix. NOTES.md says that nobody changes an entry. Should an entry keep the name that it was made under?
- **A contact who's invited after a visit is written up misses its reminders.** A new factory's visit of 20 January was saved on 1 March with fire major, and its first contact was invited 20 minutes later. In four days they got only the invitation, though fire was overdue and had brought the audit to 17 April. Should a factory's first contact be told?
- **Mail can arrive in the wrong order after a short outage.** A fix was returned, sent again and accepted while the relay was down for an hour. The contact got "Your fix has been accepted", and after it "Your fix has been returned". Should news that's out of date be dropped?
- **The list of time zones can put a factory 12 hours out.** "GMT+6", which is Dhaka's time, offers only "Etc/GMT+6", and that's six hours behind UTC. At 09:00 on 2 March in Dhaka, it was still 1 March at that factory. The hint says to type the nearest big city, but Mumbai, Delhi, Hanoi and Beijing find nothing, and a blank means UTC.

### Also tried, with no fault
- With the built server: upgrading data that commits 4599977 and 1b2130a had saved, and then returning, fixing and withdrawing on it; killing it during twelve uploads at once; the same photo in two fixes, one of which is withdrawn; 55 refused fixes of 40 MB, which used none of the contact's 2 GB; an upload that takes 100 seconds; and a factory with 150 visits.
- Also there: two admins demoting each other at once, 200 times; addresses that differ by case, or have spaces or accents; the link of an invited person who's then disabled; and a fix sent while the mail settings are incomplete, whose mail came once they were mended.
- On the page: a visit's draft opened two days later, saved after two days offline, or interrupted by the session's end; a correction left open, hidden or offline while its visit is replaced by one of another day; the open tab and Back button of a contact who's moved or disabled; typing a fix as a colleague sends one, or as the finding is removed; two extensions in a row; and paging and sorting a schedule of 31 factories as it changes.

I couldn't try README.md's out/backup, since this copy of Stet lacks the tool that it's made from.
