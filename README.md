# The Finding That Came Back

A portal for a traveling auditor and the factories that they visit. The auditor records findings against twelve fixed topics. Each factory answers its own with a description and photos, which the auditor accepts or returns. A problem that comes back after an accepted fix is rated a step higher, and each factory is shown when its next audit is due and why. NOTES.md has the rules, and the questions that the brief left open.

## Starting it
It's written in Stet, and needs Node 22.15 or later to develop. The tests also use Chromium and Python 3.

    ADMIN_EMAIL=you@example.com ADMIN_PASSWORD='a long password' stet run --watch

Sign in at http://127.0.0.1:8081, and set your name under your account. Then add a factory, invite its contact, and record a visit. `stet run` prints each mail, with the contact's link, in place of sending it. To see a repeat today, date the first visit in the past, accept a fix, and record a second visit on the same topic.

    stet test --scripts    # the tests, and the scripts that run the built server
    stet prove             # the claims
    stet accept            # records the saved types, after they change

- share/ has the scoring and the schedule, which the server and the page both use. Start at share/scoring.stet.
- src/ is the server. src/state.stet has the tables and their rules, and src/access.stet says who may see and do what.
- site/ is the page, which starts in site/src/app.stet.

## What's proved
**Scoring,** for any list of earlier visits and findings. Reading that list from the saved rows is only tested.
- A new finding is a repeat just when a fix on its topic was accepted between the day of the visit before last and the day of this one.
- A finding that's still open is carried over, and doesn't become a repeat. No topic counts twice at a visit, and nothing that was seen or left open is dropped.
- A repeat costs more points than a first finding, and brings the next audit forward unless that's already four weeks away.
- The next audit is 52 weeks after a visit, less two for each point, and at least four. That the ratings are worth 1, 3 and 6 is only tested.

**Changes,** for every mutation. These rely on Stet's store and sign-in working as documented.
- Only an auditor adds or edits a factory, says who belongs to one, or records, corrects or withdraws a visit.
- Only a factory's own contact sends a fix for it.
- Only an auditor who didn't write a fix, and isn't that factory's contact, accepts or returns it.
- No fix or decision is ever changed or removed.

**Reading.** Apart from the store's own rules, code can only look inside a factory's details, visits, fixes and decisions through `access.viewer`, which lets in just auditors and that factory's contacts. That doesn't cover what's done with a row once it's read, people's names, who belongs where, or how many rows there are.

## What's only checked or tested
- **Checked at every save, and not proved:** that visits are in order and not in the future, that a saved repeat had an accepted fix, that a saved visit counts each open finding once, that an answered visit doesn't change, and that a finding takes one fix at a time.
- **Tested:** that no reply tells one factory about another, made-up histories against a plain model, the figures on each screen, stale screens, people acting at once, lost replies, crashes, time zones, photos and mail. A script runs 200 factories and the largest fix through the built server.
- Nothing about the page is proved.

## Good to know
- Admins can demote or disable each other. Auditors can invite, move and disable contacts.
- Photos are kept as they were sent, including any place or time that the camera saved in them. Each person can upload 2 GB in all.
- A visit's form is kept on the device while it's being filled in, but opening and saving it need a connection.
- The page uses Stet's look, data table, dialogs, menus, toasts, combobox, uploads and zoomable. It leaves out the upload queue, since a fix and its photos are saved in one call, and relative times, since days are counted by the factory's clock and not the reader's.

## Putting it online
Stet's pages are experimental.

For a hosting service, run `stet release --verify --target x86_64-linux-gnu` and then `stet deploy docker`, which adds a Dockerfile and out/backup. Ship everything in out/, and give it these settings. `stet doc DEPLOY BACKUPS` has the rest.
- HOST=0.0.0.0 serves other machines, and PORT is 8080 by default. HOSTS lists the names that people call it by, separated by commas, such as notes.example.com or a router's nas.lan or nas.fritz.box. The server refuses any other, apart from an address or a local name such as localhost.
- STET_BEHIND_PROXY=https says that a proxy in front of it handles TLS. With no proxy, as on a local network, set it to `none`. Passwords and cookies then travel unencrypted.
- DATA is the folder that it saves in, which has to be on a disk that lasts. After the first start, set DATA_THERE=1, so that it won't start empty if that disk is missing. Back it up with `out/backup --from FOLDER --to NEW_FOLDER`, and never with cp.
- ADMIN_EMAIL and ADMIN_PASSWORD add an admin. Use an address that's yours, since its mail can reset the password. If no admin can sign in, a new address adds another.
- SMTP is the mail relay's HOST:PORT, and SMTP_LOGIN is user:password@HOST if it needs a login. MAIL_FROM is the sender's address, and SITE_URL is where a mail's links lead. Nobody can be invited without these. SMTP=log prints the mail instead.
