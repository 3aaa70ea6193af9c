# The Finding That Came Back

This is a portal for a traveling auditor and the factories that they visit. It makes a problem that comes back after being fixed count more heavily, and shows each factory when its next audit is due and why.

At each visit, the auditor goes through twelve fixed topics, and records each problem as a minor or major **finding**. Someone at the factory, its **contact**, answers with a **fix**, which the auditor accepts or returns. A finding is **open** until a fix is accepted, and is **overdue** if it misses its deadline. If the problem comes back within two visits of its fix, it's a **repeat**, and is rated a step higher.

A minor finding is worth 1 point, a major one 3, and a repeated major one, which is called critical, 6. The next audit is due 52 weeks after a visit, less 2 weeks for each point. An overdue finding can bring it sooner. NOTES.md has all of the rules.

## Trying it
The portal is written in Stet, and needs Node 22.15 or later to develop. Start it from this folder:

    ADMIN_EMAIL=you@example.com ADMIN_PASSWORD='a long password' stet run

That adds an **admin**, who is an auditor with a few more rights. Mail is printed in the terminal, and isn't sent.

1. Open http://127.0.0.1:8080, and sign in with that address and password.
2. Press **Add a factory**. Enter "Kiln" and "Porto, Portugal", leave the time zone blank, and press **Add**.
3. Press **Invite a contact**. Enter "Ann" and "ann@example.com", and press **Invite**.
4. Press **Record a visit**, and move its day back by one. Beside Fire safety, press **Major** and write "The east exit is blocked." Press **Save the visit**. The report shows **3 points**, and a wait of **46 weeks**.
5. In a private window, open the link from Ann's invitation in the terminal. Choose a password, and sign in as ann@example.com. Open Fire safety, write "We cleared the exit.", and press **Send to the auditor**.
6. Back in the first window, go to **Factories**, and open "Fire safety at Kiln" under Fixes to review. Press **Accept fix**, and then **Accept**.
7. Go to Kiln, press **Record a visit**, and leave its day as it is. Beside Fire safety, press **Major** and write "The exit is blocked again." Press **Save the visit**. The finding is now a **Critical repeat**, so the report shows **6 points**, and a wait of **40 weeks**.

## Working on it
The server is in src/, the page is in site/, and the scoring that both use is in share/. AGENTS.md says where to start. The tests also use Chromium and Python 3.

    stet test --scripts    # runs the tests, and the scripts that use the built server
    stet prove             # checks the proofs
    stet accept            # records the saved types, after they change

`stet run --watch` follows your edits, and serves the page on port 8081. Links in mail still say 8080, so change that as you open them.

## What's proved, and what's only tested
A proved rule holds for every input, where a test only tries some. The proofs say what can never be saved or sent, so it's only tested that a fair request is accepted and really saved. They rely on Stet's storage and sign-in, and on data that this portal has kept from the start. Nothing about the page is proved, and nor is working out which day it is at a factory.

**Repeats.** It's proved that a new finding is a repeat just when a fix on its topic, at that factory, was accepted on or after the day of the visit before last, and was either sent before this visit's day or accepted by it. A finding with no accepted fix counts exactly once at every later visit, and never becomes a repeat. No new visit saves a problem as already fixed if it was seen after the day that its fix was sent. Every problem that the auditor enters is counted, and an open one is never rated lower.

**Points and deadlines.** The sums for the next audit and for a deadline are proved to follow NOTES.md. A repeat always costs more points, and a finding is never overdue while a fix that was sent in time waits for the auditor. It's only tested that the ratings are worth 1, 3 and 6 points, that each sum is given the right visit, findings, fixes and extensions, and that a late fix doesn't move the day that a finding became overdue.

**Records.** It's proved that visits are in order and never in the future, and that a visit, a verdict or an extension of a deadline is saved as it was entered. Only the latest visit can be corrected, or **withdrawn** as a mistake, and it can't be corrected once one of its new findings has been answered. A correction doesn't take in a fix that was accepted after the visit was saved, unless it moves the visit past that acceptance. That goes by the server's clock, and isn't proved for old visits that don't say when they were saved. A fix or a decision is never changed, and only goes when an admin withdraws the visit that raised its finding. That always leaves an **entry** with the admin's reason, for auditors to read. It's only tested that a fix keeps its words, photos and day, that a decision's note and a withdrawal's reason are kept, and that only an open finding is extended, to a later day.

**Who may change what.** It's proved that only an auditor edits a factory, says who belongs to it, changes its visits or extends its deadlines. Only its own contacts send its fixes, and only an auditor who didn't write a fix, and doesn't belong to that factory, accepts or returns it. Who may invite people or give them roles is only tested.

**Privacy.** It's proved that no reply to a contact depends on another factory's records, on whether that factory exists, or on a withdrawal's entry. That leaves out people's names, who belongs where or is disabled, signing in, mail, how long a reply takes, the counter that a factory's id starts with, and a few lines that pass on requests for photos, fixes and contacts' names. It's only tested that an auditor's change never copies a secret, such as a withdrawal's reason, into a contact's own records. A test fails if a contact can make a call that has no such proof and isn't listed as left out.

**Mail.** It's proved that a saved fix queues one mail and a refused one none. That mail only goes to an auditor or an admin who isn't disabled, is only tried while the fix waits, and changes no records. What any mail says, that it reaches the right person, and that it outlasts restarts and outages are only tested.

**Checked at every save, and not proved.** Only an auditor sets someone else's name, and a finding's reminders last just as long as it does. A removed finding leaves no extension behind.

**The tests** run the real page against the real server, with stale screens, people acting at once, crashes and changes of time zone. They compare made-up histories of many months with a plain model of the rules. A script tries 200 factories with 2,400 overdue findings, the largest correction and fix, 365 extensions, and a withdrawal of 221 fixes.

## Limits
**Visits**
- Only a factory's latest visit can be withdrawn. To reach an earlier one, withdraw the later ones first, and then record them again. Any fixes for their findings go with them.
- A fix that's accepted on a visit's day, before the visit is saved, counts as having come first. So if the auditor saw the problem that morning, it's a repeat, and they can't overrule it.
- A problem that the auditor saw can still end up "Fixed", if its fix was sent on or after the visit's day, or accepted after the visit was saved. It then counts once at that visit, and has no deadline. If the fix was sent before the visit's day, withdrawing the visit and recording it again makes the problem an open repeat.
- Ignoring a finding can cost less than a fix that doesn't last. An open major one stays at 3 points, and one that comes back is 6.
- Findings from before the portal had deadlines have them too. They may be overdue at once, and their factories then get one reminder each.
- Pressing Enter in a visit's day saves the visit.
- A visit's form is kept on the device while it's being filled in or corrected, but opening and saving it need a connection.

**Mail**
- The server looks for reminders every quarter of an hour. A contact who's invited after a reminder doesn't get it.
- An invitation, or a link to reset a password, is only tried for three days. If the mail relay was down for longer, send a new link, or have them ask for another.
- Mail about a fix is tried every ten minutes or so for as long as the fix waits, even if the relay refuses the address. The log says so, and disabling that auditor passes it to the admins. An admin can be mailed about fixes before accepting their invitation.
- In an outage, a fix's mail can go to nobody if an admin loses their role and regains it. A reminder can come twice if its visit is recorded again, and news can arrive out of order.
- If the server crashes just as the relay takes a mail, it sends that again with the same id, and some mailboxes show both. An admin who takes over from several others during an outage can get copies in the same way. A fix may also be decided while its mail is on the way.

**People and factories**
- Admins can demote or disable each other. Auditors can invite, move and disable contacts.
- Anyone can take another's name under their own account, and the records then show it.
- The time zone "Etc/GMT+6" is six hours behind UTC, and not ahead. Some big cities, such as Mumbai and Beijing, find no zone, so try another city with the same clock.
- Photos are kept as they were sent, including any place or time that the camera saved in them. Each person can upload 2 GB in all, and that's only freed when an admin withdraws the visit that a photo answered.

The page uses Stet's look, data table, dialogs, menus, toasts, combobox, uploads and zoomable. It leaves out the upload queue, since a fix and its photos are saved in one call, and relative times, since days are counted by the factory's clock and not the reader's.

## Putting it online
Stet's pages are experimental.

For a hosting service, run `stet release --verify --target x86_64-linux-gnu` and then `stet deploy docker`, which adds a Dockerfile and out/backup. Ship everything in out/, and give it these settings. `stet doc DEPLOY BACKUPS` has the rest.
- HOST=0.0.0.0 serves other machines, and PORT is 8080 by default. HOSTS lists the names that people call it by, separated by commas, such as notes.example.com or a router's nas.lan or nas.fritz.box. The server refuses any other, apart from an address or a local name such as localhost.
- STET_BEHIND_PROXY=https says that a proxy in front of it handles TLS. With no proxy, as on a local network, set it to `none`. Passwords and cookies then travel unencrypted.
- DATA is the folder that it saves in, which has to be on a disk that lasts. After the first start, set DATA_THERE=1, so that it won't start empty if that disk is missing. Back it up with `out/backup --from FOLDER --to NEW_FOLDER`, and never with cp.
- ADMIN_EMAIL and ADMIN_PASSWORD add an admin. Use an address that's yours, since its mail can reset the password. If no admin can sign in, a new address adds another.
- SMTP is the mail relay's HOST:PORT, and SMTP_LOGIN is user:password@HOST if it needs a login. MAIL_FROM is the sender's address, and SITE_URL is where a mail's links lead. Nobody can be invited without these. SMTP=log prints the mail instead.
