# The Finding That Came Back

A portal for a traveling auditor and the factories that they visit. The auditor records findings against twelve fixed topics. Each factory answers its own with a description and photos, which the auditor is told of by mail, and accepts or returns. A problem that comes back after an accepted fix is rated a step higher. Every finding has a deadline, with reminders by mail, and one that's overdue brings the auditor back sooner. Each factory is shown when its next audit is due and why. NOTES.md has the rules.

## Starting it
It's written in Stet, and needs Node 22.15 or later to develop. The tests also use Chromium and Python 3.

    ADMIN_EMAIL=you@example.com ADMIN_PASSWORD='a long password' stet run --watch

Sign in at http://127.0.0.1:8081, and set your name under your account. Then add a factory, invite its contact, and record a visit. `stet run` prints each mail, with the contact's link, in place of sending it. To see a repeat today, date the first visit in the past, accept a fix, and record a second visit on the same topic.

    stet test --scripts    # the tests, and the scripts that run the built server
    stet prove             # the claims
    stet accept            # records the saved types, after they change

- share/ has the scoring, the deadlines and the schedule, which the server and the page both use. Start at share/scoring.stet.
- src/ is the server. src/state.stet has the tables and their rules, and src/access.stet says who may see and do what. The longer proofs are in harms.stet, soundness.stet, past_proof.stet, scoring_proof.stet and privacy.stet, and none of those is run.
- site/ is the page, which starts in site/src/app.stet.

## What's proved
The proofs say what can never be saved or shown. They rely on Stet's store and sign-in working as documented. That a fair request is accepted, and then really saved, is only tested. So is working out which day it is at a factory.

**Visits and fixes.** Each save also checks these. They hold in a store that this app has kept since it was new, and nothing checks rows that were converted or put there some other way.
- A new finding is a repeat just when a fix on its topic, at that factory, was accepted on or after the day of the visit before last, and was either accepted by the day of this visit or sent before it. It points to an earlier finding that had such a fix.
- A new visit never counts a finding whose accepted fix was sent before the visit's day. So it never saves a problem as already fixed, if that was seen after the day that its fix was sent.
- A finding with no accepted fix counts exactly once at every later visit. It makes no second finding, and doesn't become a repeat.
- A visit counts every topic that the auditor saw a problem on. A new finding has the severity that they chose. An open one is raised just when they rate it major, and is never lowered.
- Visits are in the order of their days, and none is saved for a day that hasn't come at its factory.
- Only the latest visit is corrected or withdrawn. It can't be corrected once a finding that it raised has been answered.
- A correction keeps the open findings that its visit carried over, unless it moves the visit to a later day.
- A correction ignores a fix that was accepted after its visit was first saved, unless it moves the visit past the day of that acceptance. Which came first goes by the server's clock, unless the visit's score already shows that the fix did. This isn't proved for visits from before the app noted when each was saved.
- A fix answers a finding that exists, and only once each earlier fix for it has been returned.
- No fix or decision outlasts the visit that raised its finding, so a later visit with that number inherits none.

**What's saved.** These cover the ways to save that the app has today. That a fix keeps its words and photos and has the right day is only tested, and so is a decision's note.
- A visit has the day, summary and findings that its auditor entered. A corrected one keeps its auditor and when it was first saved, and says who corrected it.
- A decision has the verdict that was given, its moment, and the factory's day.
- An extension has the day and reason that were entered, for the finding that was named. That day is from the factory's today to 365 days ahead. That it's after the deadline, and that the finding is open, is only tested.
- An extension changes none of a factory's other records, so it changes no points, and doesn't count as answering the finding.
- An admin's withdrawal of an answered visit removes that visit, and the fixes and decisions of the findings that it raised. It leaves every other visit, fix and decision as it was. That the screens then show the factory as if the visit had never been recorded is only tested.

**Points and the next audit.** The sums are proved for any findings. That each screen gives them the right visit and the right overdue findings is only tested, as is that the ratings are worth 1, 3 and 6 points.
- The points' day is 52 weeks after the latest visit, less two weeks for each of its points, but at least four weeks after it.
- A repeat costs more points than a first finding of the same severity. It brings the points' day forward, unless that's already at four weeks.
- A finding that's ignored keeps at least the points that it had. It can still cost less than a fix that doesn't last.
- The audit is due on the earliest of the points' day and the days that overdue findings call for. A finding is given as a cause just when it set that earlier day.
- Being overdue never puts an audit off, or brings it to less than 8 weeks after the latest visit.
- No audit is due at a factory that's no longer audited.

**Deadlines.** The sums are proved for any fixes and extensions. That each finding's sum is given the right visit, rating, fixes and extensions is only tested.
- A deadline is the latest of these: the usual 90, 30 or 14 days, each extension, and 14 days after the return of a first fix that was in time.
- A finding is never overdue while a fix that was sent by the deadline waits for the auditor.
- Otherwise it's overdue from the day after the deadline, or from the return of a fix that was in time, if that's later. That the return's day still stands once a late fix follows is only tested.
- With no fix or extension, a finding becomes overdue between 15 and 91 days after its visit.

**Mail about a fix.** That the mail outlasts a restart, reaches the right person and says the right things is only tested, and so is its passing to the admins.
- Saving a fix asks for one mail, and names the auditor who recorded the visit that raised its finding. A fix that's refused asks for none.
- The mail only goes to an auditor or an admin who isn't disabled.
- Each try first checks that the fix is still waiting. Someone may still accept or return it while the mail is on its way.
- Sending the mail, failing to, or passing it on changes none of a factory's records.

**Who may change what.** These go by each person's role. Who may invite people or give them a role is only tested.
- Only an auditor adds or edits a factory, says who belongs to one, or records, corrects or withdraws a visit.
- Only a factory's own contact sends a fix for it.
- Only an auditor who didn't write a fix, and isn't that factory's contact, accepts or returns it.
- Only an auditor extends a deadline, and in their own name. An extension is never changed, and is only removed once its finding has been.
- No fix or decision is ever changed. One is only removed when an admin withdraws the visit that raised its finding, and that always leaves an entry.
- A withdrawal's entry has the visit's day, the admin, the factory's day and how many fixes went. It's never changed or removed. That it has the reason as it was typed is only tested.

**Who may see what.** A factory's records are its details, visits, fixes, decisions, extensions, reminders and withdrawals' entries.
- A factory's records are only opened for auditors and its own contacts. The exceptions are the checks at each save, and the jobs for reminders and for mail about a fix. What those jobs mail is only tested.
- No reply or refusal to a contact depends on another factory's records, or on whether that factory exists. Nor does one depend on a withdrawal's entry, even at their own factory. That covers what their screens ask for, which photo they get, sending a fix, trying to decide on one, and changing their name.

These two have limits:
- They don't show that an auditor's change never copies such things into a contact's own records. That a withdrawal's reason stays out of those is only tested.
- They don't cover people's names, who belongs where or is disabled, signing in, mail, how long a reply takes, or the counter that a factory's id starts with.
- For photos, sending a fix and the names of a factory's contacts, a few lines that pass the request on are outside the proof.
- New code could tell how many visits and entries a factory has, or which topics it has answered, had extended or been reminded of, without opening its records. So a test fails for any route that a contact can call, until src/privacy.stet has a proof for it or src/privacy.tests lists it as left out, with the reason.

## What's only checked or tested
- **Checked at every save, and not proved:** that only an auditor sets someone else's name, that a removed finding leaves no extension or reminder behind, and that a reminder isn't forgotten before then.
- **Tested against a plain model:** made-up histories, with late write-ups, corrections, withdrawals of answered and unanswered visits, changes of time zone, fixes that are accepted before and after a visit on its day, and fixes that are accepted between a visit and its write-up. The model also checks that a repeat points to the latest fix, and which topics are shown as watched. It lives through each day of histories that run for months, and checks each deadline, extension and reminder, what's overdue, the next audit, what each fix's mail says, and the last words that the visit's form is given.
- **Tested:** that no route tells one factory about another or its people, that a withdrawal's reason reaches no contact or mail, which contacts a factory's page names, roles and invitations, the figures on each screen, stale screens, people acting at once, lost replies, crashes, time zones, that an unsaved correction stays with its own visit, the form's warnings, the limits on text and photos, that a long text is never cut short, mail, that reminders outlast restarts and an outage of 1,000 days, that a contact's other news outlasts one of 30 days, and that mail about a fix outlasts restarts and a week's outage. REVIEWS.md has one way in which an outage loses a fix's mail (bug 2), and one in which it repeats a reminder (bug 6). A script runs 200 factories with 2,400 overdue findings, the largest correction, the largest fix and its mail, 365 extensions and a withdrawal of 221 fixes through the built server.
- Nothing about the page is proved.

## Good to know
- Only a factory's latest visit can be withdrawn. To reach an earlier one, withdraw the later ones first, and then record them again. Any fixes for their findings go with them.
- A fix that's accepted on a visit's day, before the visit is saved, counts as having come first. So if the auditor saw the problem that morning, it's a repeat, and they can't overrule it.
- A problem that the auditor saw can still end up "Fixed", if its fix was sent on or after the visit's day, or accepted after the visit was saved. It then counts once at that visit, and has no deadline. If the fix was sent before the visit's day, withdrawing the visit and recording it again makes the problem an open repeat.
- Deadlines are worked out from what's saved, so findings from before there were any have them too. After that upgrade, old findings may be overdue at once, and their factories get one reminder each.
- The server looks for reminders every quarter of an hour. If it crashes just as the relay takes a mail, it hands that mail over again with the same id, and some mailboxes then show both. An admin who takes over from several others while a fix's mail is held up can get copies in the same way.
- An invitation, or a link to reset a password, is only tried for three days. If the relay was down for longer, invite them again, or have them ask for another link.
- Mail about a fix is tried every ten minutes or so for as long as the fix waits, even if the relay refuses the address. The log says so, and disabling that auditor passes it to the admins.
- Admins can demote or disable each other. Auditors can invite, move and disable contacts.
- Photos are kept as they were sent, including any place or time that the camera saved in them. Each person can upload 2 GB in all, and that's only freed when an admin withdraws the visit that a photo answered.
- A visit's form is kept on the device while it's being filled in or corrected, but opening and saving it need a connection.
- The page uses Stet's look, data table, dialogs, menus, toasts, combobox, uploads and zoomable. It leaves out the upload queue, since a fix and its photos are saved in one call, and relative times, since days are counted by the factory's clock and not the reader's.

## Putting it online
Stet's pages are experimental.

For a hosting service, run `stet release --verify --target x86_64-linux-gnu` and then `stet deploy docker`, which adds a Dockerfile and out/backup. Ship everything in out/, and give it these settings. `stet doc DEPLOY BACKUPS` has the rest.
- HOST=0.0.0.0 serves other machines, and PORT is 8080 by default. HOSTS lists the names that people call it by, separated by commas, such as notes.example.com or a router's nas.lan or nas.fritz.box. The server refuses any other, apart from an address or a local name such as localhost.
- STET_BEHIND_PROXY=https says that a proxy in front of it handles TLS. With no proxy, as on a local network, set it to `none`. Passwords and cookies then travel unencrypted.
- DATA is the folder that it saves in, which has to be on a disk that lasts. After the first start, set DATA_THERE=1, so that it won't start empty if that disk is missing. Back it up with `out/backup --from FOLDER --to NEW_FOLDER`, and never with cp.
- ADMIN_EMAIL and ADMIN_PASSWORD add an admin. Use an address that's yours, since its mail can reset the password. If no admin can sign in, a new address adds another.
- SMTP is the mail relay's HOST:PORT, and SMTP_LOGIN is user:password@HOST if it needs a login. MAIL_FROM is the sender's address, and SITE_URL is where a mail's links lead. Nobody can be invited without these. SMTP=log prints the mail instead.
