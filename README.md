# The Finding That Came Back

A portal for a traveling auditor and the factories that they visit. The auditor records findings against twelve fixed topics. Each factory answers its own with a description and photos, which the auditor is told of by mail, and accepts or returns. A problem that comes back after an accepted fix is rated a step higher. Every finding has a deadline, with reminders by mail, and one that's overdue brings the auditor back sooner. Each factory is shown when its next audit is due and why. NOTES.md has the rules.

## Starting it
It's written in Stet, and needs Node 22.15 or later to develop. The tests also use Chromium and Python 3.

    ADMIN_EMAIL=you@example.com ADMIN_PASSWORD='a long password' stet run --watch

Sign in at http://127.0.0.1:8081, and set your name under your account. Then add a factory, invite its contact, and record a visit. `stet run` prints each mail, with the contact's link, in place of sending it. To see a repeat today, date the first visit in the past, accept a fix, and record a second visit on the same topic.

    stet test --scripts    # the tests, and the scripts that run the built server
    stet prove             # the claims
    stet accept            # records the saved types, after they change

- share/ has the scoring, the deadlines and the schedule, which the server and the page both use. Start at share/scoring.stet.
- src/ is the server. src/state.stet has the tables and their rules, and src/access.stet says who may see and do what. The longer proofs are in harms.stet, soundness.stet, past_proof.stet, scoring_proof.stet and privacy.stet, and none of those is run.
- site/ is the page, which starts in site/src/app.stet.

## What's proved
All of this relies on Stet's store and sign-in working as documented. It says what can never be saved or shown. That a fair request is accepted is only tested.

**Visits and fixes,** for every mutation, from the saved rows to the visit that's saved. These hold in a store that this app has kept since it was new, and each save checks them again. A start doesn't check rows that were converted or put there some other way.
- A new finding is a repeat just when a fix on its topic, at that factory, was accepted between the day of the visit before last and the day of this one. It points to an earlier finding that had such a fix.
- A finding with no accepted fix counts exactly once at every later visit. It makes no second finding, and doesn't become a repeat. A correction still counts each finding that its visit carried over, unless it moves the visit to a later day.
- A correction doesn't take in a fix that was accepted after its visit was first saved, unless it moves the visit past that fix's day. This leaves out older visits, which don't say when they were saved.
- A visit counts every topic that the auditor saw a problem on. A new finding has the severity that they chose, and an open one is raised just when it's seen to be major, and never lowered.
- Visits are in the order of their days, and none is after the factory's day when it's saved. Working that day out is only tested.
- Only the latest visit is corrected or withdrawn, and it's only corrected until a finding that it raised is answered.
- No fix or decision outlasts the visit that raised its finding, so a later visit with that number has none to inherit.
- A fix answers a finding that exists, and only once each earlier fix for it has been returned.

**What's saved,** for today's mutations. No save checks these again.
- A visit has the day, summary and findings that its auditor entered. A corrected one keeps its auditor and when it was first saved, and says who corrected it.
- An extension changes nothing else that's stored about a factory, so it's no answer and changes no points. It has the day and reason that were entered, for the finding that was named, and that day is from the factory's today to 365 days ahead. That it's after the deadline, and that the finding is open, is only tested.
- A decision has the verdict that was given, its moment, and the factory's day.
- An admin's withdrawal of an answered visit removes that visit, and the fixes and decisions of the findings that it raised. It leaves every other visit, fix and decision as it was. That the screens then show the factory as if the visit had never been recorded is only tested.

**Points and the next audit,** for any findings. That each screen gives these sums the right visit is only tested.
- A repeat costs more points than a first finding of the same severity, and brings the points' day forward unless that's already four weeks away.
- A finding that's ignored keeps at least the points that it had, so long as its topic has no other open finding, which the rules above see to. It can still cost less than a fix that doesn't last.
- The points give a day 52 weeks after a visit, less two for each point, and at least four. That the ratings are worth 1, 3 and 6 is only tested.
- The audit is due on the earliest of that day and those that the overdue findings call for, and its causes are just the findings that set an earlier one. Picking out the overdue findings is only tested.
- Whatever is overdue, the points' day comes from the latest visit's own points. The audit is never after it, and if it's before, it's at least 8 weeks after that visit. None is due at a factory that's no longer audited.

**Deadlines,** for any fixes and extensions. That each finding's sum is given the right visit, rating, fixes and extensions is only tested.
- A deadline is the latest of the usual 90, 30 or 14 days, each extension, and 14 days after the return of a first fix that was in time.
- A finding is never overdue while its latest fix waits for the auditor, if that was sent by the deadline.
- Otherwise it's overdue from the day after the deadline, or from the later return of a fix that was in time. With no fix or extension, that's between 15 and 91 days after the visit.

**Mail about a fix.** That it arrives, what it says, and its passing to the admins are only tested.
- Saving a fix asks for one mail about it, to the auditor who recorded the visit that raised its finding. A fix that's refused asks for none.
- Each try goes only to an auditor or an admin who isn't disabled, and only after finding that very fix saved, with no decision on it. Someone may still decide on it while that try is with the relay.
- Sending the mail, failing to, or passing it on changes none of a factory's records.

**Who may change what,** for every mutation.
- Only an auditor adds or edits a factory, says who belongs to one, or records, corrects or withdraws a visit.
- Only a factory's own contact sends a fix for it.
- Only an auditor who didn't write a fix, and isn't that factory's contact, accepts or returns it.
- Only an auditor extends a deadline, and in their own name. An extension is never changed, and is only removed once its finding has been.
- No fix or decision is ever changed. One is only removed when an admin withdraws the visit that raised its finding, and that always adds an entry.
- An entry has that visit's day, that admin, the factory's day and how many fixes went, and is never changed or removed. That it has the reason as it was typed is only tested.

**Who may see what.**
- Apart from the store's own rules, code can only look inside a factory's details, visits, fixes, decisions, extensions, reminders and entries through `access.viewer`, which lets in just auditors and that factory's contacts. The exceptions are the two jobs that queue and send reminders and the one that mails about a fix, and what they mail is only tested. That doesn't hide the rows' keys, which say how many visits and entries a factory has, and which topics it has answered, had extended or been reminded of.
- No reply or refusal to a contact depends on another factory's details, visits, fixes, decisions, extensions or reminders, or on whether it exists. Nor does one depend on any withdrawal's entry, even at their own factory. That covers each query that a contact may call, which photo they get, and sending a fix, trying to decide on one and changing their name.
- That second proof doesn't cover people's names, who belongs where or is disabled, signing in, mail, how long a reply takes, or the counter that a factory's id starts with. For photos, sending a fix and the names of a factory's contacts, it starts at the function that the route hands the rows to. A test fails for any route that a contact can call, until src/privacy.stet has a proof for it or src/privacy.tests lists it as left out, with the reason.

## What's only checked or tested
- **Checked at every save, and not proved:** that only an auditor sets someone else's name, that a removed finding leaves no extension or reminder behind, and that a reminder isn't forgotten before then.
- **Tested against a plain model:** made-up histories, with late write-ups, corrections, withdrawals of answered and unanswered visits, changes of time zone, and fixes that are accepted before and after a visit on its day. The model also checks that a repeat points to the latest fix, and which topics are shown as watched. It lives through each day of histories that run for months, and checks each deadline, extension and reminder, what's overdue, the next audit, what each fix's mail says, and the last words that the visit's form is given.
- **Tested:** that no route tells one factory about another or its people, that a withdrawal's reason reaches no contact or mail, which contacts a factory's page names, roles and invitations, the figures on each screen, stale screens, people acting at once, lost replies, crashes, time zones, the limits on text and photos, mail, and that reminders and mail about a fix outlast restarts and outages. A script runs 200 factories with 2,400 overdue findings, the largest fix and its mail, 365 extensions and a withdrawal of 221 fixes through the built server.
- Nothing about the page is proved.

## Good to know
- Only a factory's latest visit can be withdrawn. To reach an earlier one, withdraw the later ones first, and then record them again. Any fixes for their findings go with them.
- A fix that's accepted on a visit's day, before the visit is saved, counts as having come first. So if the auditor saw the problem that morning, it's a repeat, and they can't overrule it.
- Deadlines are worked out from what's saved, so findings from before there were any have them too. After that upgrade, old findings may be overdue at once, and their factories get one reminder each.
- The server looks for reminders every quarter of an hour. If it crashes just as the relay takes a mail, it hands that mail over again with the same id, and some mailboxes then show both. An admin who takes over from several others while a fix's mail is held up can get copies in the same way.
- Mail about a fix is tried every ten minutes or so for as long as the fix waits, even if the relay refuses the address. The log says so, and disabling that auditor passes it to the admins.
- Admins can demote or disable each other. Auditors can invite, move and disable contacts.
- Photos are kept as they were sent, including any place or time that the camera saved in them. Each person can upload 2 GB in all, and that's only freed when an admin withdraws the visit that a photo answered.
- A visit's form is kept on the device while it's being filled in or corrected, but opening and saving it need a connection.
- The page uses Stet's look, data table, dialogs, menus, toasts, combobox, uploads and zoomable. It leaves out the upload queue, since a fix and its photos are saved in one call, and relative times, since days are counted by the factory's clock and not the reader's.

## Putting it online
Stet's pages are experimental.

For a hosting service, run `stet release --verify --target x86_64-linux-gnu` and then `stet deploy docker`, which adds a Dockerfile and out/backup. Ship everything in out/, and give it these settings. `stet doc DEPLOY BACKUPS` has the rest.
- HOST=0.0.0.0 serves other machines, and PORT is 8080 by default. HOSTS lists the names that people call it by, separated by commas, such as notes.example.com or a router's nas.lan or nas.fritz.box. The server refuses any other, apart from an address or a local name such as localhost.
- STET_BEHIND_PROXY=https says that a proxy in front of it handles TLS. With no proxy, as on a local network, set it to `none`. Passwords and cookies then travel unencrypted.
- DATA is the folder that it saves in, which has to be on a disk that lasts. After the first start, set DATA_THERE=1, so that it won't start empty if that disk is missing. Back it up with `out/backup --from FOLDER --to NEW_FOLDER`, and never with cp.
- ADMIN_EMAIL and ADMIN_PASSWORD add an admin. Use an address that's yours, since its mail can reset the password. If no admin can sign in, a new address adds another.
- SMTP is the mail relay's HOST:PORT, and SMTP_LOGIN is user:password@HOST if it needs a login. MAIL_FROM is the sender's address, and SITE_URL is where a mail's links lead. Nobody can be invited without these. SMTP=log prints the mail instead.
