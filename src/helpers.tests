// Every helper that the scenes of more than one file use. `play`, which runs a scene, is in
// main.tests, and examples.tests has a larger factory whose figures were worked out by hand.
//
// `Server.FILE.NAME(…)` makes the call that the page would. A client's `send` sends it and returns
// the result, or fails as it would on the page. `post_call` returns the whole reply. A helper such
// as `recording` returns its call unsent, as made on a screen that's up to date now.
import calls { Edit, ExportCall, Seen }
import test_tabs { BrowserTab }
import time
import server/scenarios {
  Checkpoint, OutgoingCall, TestClient, anonymous, as_user, becomes_true, checkpoint, move_clock,
  set_peer, wait,
}
import ../share/checklist { Check, Checklist }
import ../share/ratings { Severity }
import ../share/schedule { day }
import ../share/scoring { VisitNumber }
import ../share/topics { Topic }
import ./account
import ./extensions { Extendable }
import ./factories
import ./findings { Photos, Standing }
import ./overview { Schedule }
import ./people
import ./records { Details, Verdict }
import ./reports { Correctable, CorrectionForm, Report }
import ./reset
import ./roles { Role }
import ./visits

with scenarios

// ## People

// The settings in `play` add an admin, who is `signed_in("admin")`.
pub fn signed_in(name: Str) -> TestClient {
  signing_in = Server.account.sign_in("{name}@example.com", "a-password")
  as_user(name).with_login(anonymous().post_call(signing_in))
}

// These sign in afresh, since a scene lasts longer than a session. Ann is Kiln's contact.
pub fn auditor() -> TestClient { signed_in("admin") }

pub fn ann() -> TestClient { signed_in("ann") }

// Returns someone whom the admin has invited, and their account's id. Their address has
// their first name.
pub fn invited(name: Str, role: Role = :contact, factory_id: Text? = none) -> (TestClient, Text) {
  (admin, since) = (signed_in("admin"), checkpoint())
  login = name.cut(' ').0.lower_ascii()
  admin.send(Server.people.invite(name, "{login}@example.com", role, factory_id))
  anonymous().send(Server.reset.set_password(code_in_link(login, since), "a-password"))
  (signed_in(login), id_of(admin, login))
}

pub fn contact_at(factory_id: Str, name: Str) -> TestClient {
  invited(name, factory_id: Text(factory_id)).0
}

// A contact who belongs to no factory.
pub fn joined(name: Str) -> TestClient { invited(name).0 }

pub fn id_of(staff: TestClient, name: Str) -> Text {
  everyone = staff.send(Server.people.list())
  copy (everyone.first_where(it => it.email == "{name}@example.com") else panic("not listed")).id
}

pub fn moving(user_id: Str, from: Text?, to: Text?) -> ExportCall<Text?> {
  Server.people.set_factory(user_id, Edit.of(from, to))
}

pub fn sign_in_by_form(tab: BrowserTab, name: Str, password: Str) {
  tab.type("Email", "{name}@example.com")
  tab.type("Password", password)
  tab.click("Sign in")
}

// ## Factories

// Adds a factory in UTC, and returns its id.
pub fn add_factory(auditor: TestClient, name: Str) -> Text {
  auditor.send(Server.factories.add(Details { name, place: "Porto, Portugal" }))
}

pub fn edit_factory(auditor: TestClient, factory_id: Str, change: fn(edit Details)) {
  saved = auditor.send(Server.factories.one(factory_id)).details
  var edited = copy saved
  change(edit edited)
  _ = auditor.send(Server.factories.update(factory_id, Edit.of(saved, edited)))
}

pub fn retire(auditor: TestClient, factory_id: Str) {
  edit_factory(auditor, factory_id, details => { details.is_retired = true })
}

pub fn set_time_zone(auditor: TestClient, factory_id: Str, time_zone: Str) {
  edit_factory(auditor, factory_id, details => { details.time_zone = Text(time_zone) })
}

// At 10:30 UTC, these are on three different days.
pub table Zone | iana_name: Str       | days_ahead: Int {
  samoa        | "Pacific/Pago_Pago"  | -1
  london       | "Europe/London"      | 0
  kiribati     | "Pacific/Kiritimati" | 1
}

pub fn whole_schedule(auditor: TestClient) -> Schedule {
  :schedule(whole) = auditor.send(Server.overview.home()) else panic("they're an auditor")
  whole
}

// The factory's page and the schedule have to agree on this.
pub fn audit_due(factory_id: Str) -> Text {
  due = auditor().send(Server.factories.one(factory_id)).next_audit?.due
  expect whole_schedule(auditor()).rows.first_where(row => row.id == factory_id)?.due == due
  if due is some(due_day) { "{due_day}" } else { "none" }
}

// Each open finding, as in "fire by 2027-03-31, overdue since 2027-04-01".
pub fn deadlines_at(factory_id: Str) -> List<Text> {
  page = auditor().send(Server.factories.one(factory_id))
  page.open_findings.map(it => {
    overdue = it.deadline.overdue_since(page.today).map(since => ", overdue since {since}")
    "{it.line.topic.name} by {it.deadline.day}{overdue else ""}"
  })
}

// ## Factories that scenes start from

// The admin, and a factory that has had no visits.
pub fn auditor_and_mill() -> (TestClient, Text) {
  auditor = signed_in("admin")
  (copy auditor, add_factory(auditor, "Douro Mills"))
}

// The admin, the mill's contact Ann, and the mill, which has a minor fire finding from February.
pub fn mill_with_finding() -> (TestClient, TestClient, Text) {
  (auditor, mill) = auditor_and_mill()
  record_visit(auditor, mill, "2027-02-01", [(:fire, :minor)], note: "An exit is blocked.")
  (auditor, contact_at(mill, "ann"), mill)
}

// Visit 1, on March 1, finds fire major and wages minor. That's 4 points, which give 2028-01-03.
// Fire's deadline is March 31, and wages' is May 30.
pub fn visited_kiln(recorded_by: Str = "admin", name: Str = "Kiln") -> Text {
  recorder = signed_in(recorded_by)
  kiln = add_factory(recorder, name)
  record_visit(recorder, kiln, "2027-03-01", [(:fire, :major), (:wages, :minor)])
  _ = contact_at(kiln, "ann")
  kiln
}

// It has eight major findings from March 1, so its 24 points give March 29. Bo is its contact.
pub fn dhaka_factory() -> Text {
  id = add_factory(auditor(), "Dhaka Knit")
  set_time_zone(auditor(), id, "Asia/Dhaka")
  record_visit(auditor(), id, "2027-03-01", Topic.all[..8].map(topic => (topic, Severity.major)))
  _ = contact_at(id, "bo")
  id
}

// ## Visits

const as_seen = "As seen on the floor."

pub fn filled_in(on: Str, found: [(Topic, Severity)], note: Str = as_seen) -> Checklist {
  checks = found.map(((topic, severity)) => Check { topic, severity, note })
  Checklist { day: day(on), checks }
}

pub fn recording(
  auditor: TestClient,
  factory_id: Str,
  filled: Checklist,
) -> ExportCall<VisitNumber> {
  past = auditor.send(Server.visits.blank_form(factory_id)).past
  Server.visits.record(factory_id, Seen.of(past), filled)
}

pub fn record_visit(
  auditor: TestClient,
  factory_id: Str,
  on: Str,
  found: [(Topic, Severity)],
  note: Str = as_seen,
) {
  _ = auditor.send(recording(auditor, factory_id, filled_in(on, found, note: note)))
}

pub fn report(reader: TestClient, factory_id: Str, number: Int) -> Report {
  reader.send(Server.reports.one(factory_id, number))
}

// How each finding counted at a visit, as in "fire major, from visit 1".
pub fn scored(reader: TestClient, factory_id: Str, number: Int) -> List<Text> {
  lines = reader.send(Server.reports.one(factory_id, number)).lines
  lines.map(line => "{line.topic.name} {line.rating().name}, from visit {line.raised_at}")
}

pub fn correcting(
  auditor: TestClient,
  factory_id: Str,
  number: Int,
  change: fn(edit Checklist),
) -> ExportCall<Checklist> {
  CorrectionForm { form, saved, recorded_at } =
    auditor.send(Server.reports.correction_form(factory_id, number))
  var corrected = copy saved
  change(edit corrected)
  seen = Seen.of(Correctable { past: form.past, recorded_at })
  Server.reports.correct(factory_id, seen, Edit.of(saved, corrected))
}

// Changes just the parts that are given. `found` takes the place of all that the visit had found.
pub fn correct_visit(
  auditor: TestClient,
  factory_id: Str,
  number: Int,
  on: Str? = none,
  summary: Str? = none,
  found: List<(Topic, Severity)>? = none,
) {
  _ = auditor.send(correcting(auditor, factory_id, number, filled => {
    if on is some(text) { filled.day = day(text) }
    if summary is some(text) { filled.summary = text }
    if found is some(problems) {
      filled.checks =
        problems.map(((topic, severity)) => Check { topic, severity, note: "Corrected." })
    }
  }))
}

pub fn withdrawing(reader: TestClient, factory_id: Str, number: Int) -> ExportCall<()> {
  Server.reports.withdraw(Seen.of(report(reader, factory_id, number)))
}

pub fn withdraw_visit(auditor: TestClient, factory_id: Str, number: Int) {
  auditor.send(withdrawing(auditor, factory_id, number))
}

const wrong_factory = "Meant for Forge."

pub fn withdrawing_answered(
  reader: TestClient,
  factory_id: Str,
  number: Int,
  reason: Str = wrong_factory,
) -> ExportCall<()> {
  Server.reports.withdraw_answered(Seen.of(report(reader, factory_id, number)), reason)
}

pub fn withdraw_answered_visit(
  admin: TestClient,
  factory_id: Str,
  number: Int,
  reason: Str = wrong_factory,
) {
  admin.send(withdrawing_answered(admin, factory_id, number, reason: reason))
}

// ## Findings

pub fn standing_of(reader: TestClient, factory_id: Str, raised_at: Int, topic: Topic) -> Standing {
  reader.send(Server.findings.one(factory_id, raised_at, topic)).standing
}

pub fn fixing(
  contact: TestClient,
  factory_id: Str,
  raised_at: Int,
  topic: Topic,
  text: Str = "Done.",
  photos: Photos = no_photos,
) -> ExportCall<()> {
  seen = Seen.of(standing_of(contact, factory_id, raised_at, topic))
  Server.findings.send_fix(seen, text, photos)
}

pub fn fix(
  contact: TestClient,
  factory_id: Str,
  raised_at: Int,
  topic: Topic,
  text: Str = "Done.",
  photos: Photos = no_photos,
) {
  contact.send(fixing(contact, factory_id, raised_at, topic, text: text, photos: photos))
}

pub fn decide_on(
  auditor: TestClient,
  factory_id: Str,
  raised_at: Int,
  topic: Topic,
  verdict: Verdict,
  note: Str = "Checked.",
) {
  seen = Seen.of(standing_of(auditor, factory_id, raised_at, topic))
  auditor.send(Server.findings.decide(seen, verdict, note))
}

pub const new_doors = "The new doors arrive in June."

fn extendable(factory_id: Str, raised_at: Int, topic: Topic) -> Extendable {
  page = auditor().send(Server.findings.one(factory_id, raised_at, topic))
  Extendable { standing: page.standing, deadline: page.deadline?.day else page.today }
}

pub fn extending(
  factory_id: Str,
  until: Str,
  raised_at: Int = 1,
  topic: Topic = :fire,
  reason: Str = new_doors,
) -> ExportCall<()> {
  Server.extensions.extend(Seen.of(extendable(factory_id, raised_at, topic)), day(until), reason)
}

pub const no_photos = Photos { files: [] }

pub fn one_photo(mark: Str) -> Photos { upload("photo.gif", picture(mark)) }

// The server knows a picture by how it starts.
pub fn picture(mark: Str) -> List<u8> { concat(["GIF89a", mark]) }

pub fn upload(name: Str, take bytes: List<u8>) -> Photos {
  Photos {
    files: [calls.Upload { client_file_name: name, client_content_type: "image/gif", bytes }],
  }
}

// ## The clock

// Moves the clock to a day such as "03-31", and a time in UTC.
pub fn go_to(month_and_day: Str, at: Str = "09:00") {
  moment = time.parse("2027-{month_and_day}T{at}:00Z") else panic("that isn't a time")
  move_clock(moment - Clock.now())
}

// ## Mail
// `since` is a `checkpoint()` from before the mail was sent. Each list has the oldest first.

pub fn all_mail(since: Checkpoint) -> List<OutgoingCall> { since.outgoing_calls("MAIL") }

pub fn mail_to(name: Str, since: Checkpoint) -> List<OutgoingCall> {
  since.outgoing_calls("MAIL {name}@example.com")
}

// The text of the newest mail to them.
pub fn last_mail_to(name: Str, since: Checkpoint) -> Text {
  copy (mail_to(name, since).last() else panic("they've been mailed")).body
}

pub fn subjects_to(name: Str, since: Checkpoint) -> List<Text> {
  mail_to(name, since).map(mail => mail.header("subject"))
}

// The first sentence of each mail to a contact, which is also its subject.
pub fn told_to(name: Str, since: Checkpoint) -> List<Text> {
  mail_to(name, since).map(mail => Text(mail.body.cut('.').0))
}

pub const near = "A finding's deadline is near"
pub const late = "A finding is overdue"
pub const both = "A finding is overdue, and another's deadline is near"

pub fn reminders_to(name: Str, since: Checkpoint) -> List<Text> {
  told_to(name, since).filter(said => said.starts_with("A finding"))
}

// Waits for a mail with a link to choose a password, and returns the link's code.
pub fn code_in_link(name: Str, since: Checkpoint) -> Text {
  expect becomes_true(20s, () => not mail_to(name, since).is_empty())
  link = copy last_mail_to(name, since).lines()[0]
  Text(link.cut('#').1 else panic("the mail starts with a link"))
}

// The relay may be handed a mail twice. A mailbox shows one mail for each of these.
pub fn message_ids(mails: [OutgoingCall]) -> Set<Text> {
  Set.of(mails.map(mail => mail.header("message-id")))
}

// Each try fails, on days that are spread over the whole time.
pub fn keep_failing_for(days: Int) {
  for _ in 0..10 {
    wait(1h)
    move_clock(24h * days / 10 - 1h)
  }
}

// Brings the relay back, and returns that moment. What was held up has to come within an hour, and
// nothing more in the hour after.
pub fn once_relay_is_back() -> Checkpoint {
  since = checkpoint()
  set_peer("smtp", :ok)
  wait(1h)
  later = checkpoint()
  wait(1h)
  expect all_mail(later).is_empty()
  since
}
