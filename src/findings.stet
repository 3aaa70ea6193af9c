// One finding: its story so far, the factory's fixes and the auditor's decisions.
import calls { Seen }
import time { Date }
import server/backend { After, Now, Tx, User }
import server/backend_uploads { SavedFile }
import server/private_rows { Private }
import ../share/checklist { Note }
import ../share/deadlines { Deadline }
import ../share/scoring { Line, VisitNumber }
import ../share/topics { Topic }
import ../share/visit_stamps { VisitStamp }
import ./access { Viewer }
import ./fix_alerts { FixId }
import ./history { Finding, History, Status }
import ./notices
import ./records { Fix, FixText, Review, Verdict }
import ./state { FixKey, State }
import ./story { Event }

// All that someone's answer depends on. The page sends it back, and the mutation refuses if the
// finding is no longer as they saw it.
pub data Standing {
  factory_id: Text,
  line: Line,
  recorded_at: VisitStamp,  // so that a stale screen can't answer the next visit's finding
  note: Text,
  status: Status,
  fixes_sent: Size,
}

pub fn Standing.new(viewer: Viewer, finding: Finding) -> Standing {
  Standing {
    factory_id: viewer.factory_id(),
    line: finding.line,
    recorded_at: finding.recorded_at,
    note: finding.note,
    status: finding.status(),
    fixes_sent: finding.attempts.size,
  }
}

fn Standing.fix_key(self, attempt: Size) -> FixKey {
  (@factory_id, @line.raised_at, @line.topic.name, attempt)
}

// The finding that this one repeats.
pub data Precedent {
  raised_at: VisitNumber,
  note: Text,
  fix: Text,
  fixed_on: Date,
  is_after_visit: Bool,  // Its fix was accepted after the day that the problem came back.
}

pub data FindingPage {
  factory_name: Text,
  today: Date,
  standing: Standing,
  deadline: Deadline?,  // none once it's fixed
  events: List<Event>,
  precedent: Precedent?,
  may_fix: Bool,
  may_extend: Bool,
  review_refusal: Text?,
}

export query one(
  user: User,
  db: State,
  now: Now,
  factory_id: Text,
  raised_at: VisitNumber,
  topic: Topic,
) -> FindingPage {
  viewer = access.viewer(db, user, factory_id)
  (factory, so_far) = (viewer.factory(db), history.load(db, viewer))
  finding = so_far.finding(raised_at, topic) else fail calls.not_found(no_such_finding)
  standing = Standing(viewer, finding)
  latest_fix = standing.fix_key(standing.fixes_sent)
  FindingPage {
    factory_name: factory.details.name,
    today: factory.today(now),
    standing,
    deadline: if standing.status is :fixed { none } else { finding.deadline(factory) },
    events: story.events(db.names, factory, so_far, finding),
    precedent: precedent(so_far, finding),
    may_fix: viewer.fix_refusal(db, user) is none,
    may_extend: access.is_auditor(user),
    review_refusal: viewer.review_refusal(db, user, latest_fix).map(reason => Text(reason)),
  }
}

const no_such_finding =
  "We can't find that finding. The auditor may have corrected or withdrawn the visit."

fn precedent(so_far: History, repeat: Finding) -> Precedent? {
  raised_at = try repeat.line.repeat_of
  earlier = try so_far.finding(raised_at, repeat.line.topic)
  fix = try earlier.attempts.last()?.fix.text
  fixed_on = try earlier.accepted_on()
  is_after_visit = repeat.raised_on < fixed_on
  Precedent { raised_at, note: earlier.first_note, fix, fixed_on, is_after_visit }
}

pub fn current_finding(db: State, viewer: Viewer, line: Line) -> Finding {
  so_far = history.load(db, viewer)
  so_far.finding(line.raised_at, line.topic) else fail calls.invalid(no_such_finding)
}

fn current_standing(db: State, viewer: Viewer, line: Line) -> Standing {
  claim if succeeds { result.factory_id == viewer.factory_id() }
  claim if succeeds and db.is_sound() and result.status is :needs_fix | :returned {
    db.is_turn_of(result.fix_key(result.fixes_sent + 1))
  }

  finding = current_finding(db, viewer, line)
  proof if db.is_sound() {
    state.lines_come_from_where_they_say(db, viewer.factory_id(), finding.counted_at)
  }

  Standing(viewer, finding)
}

pub type Photos = calls.Uploads<4, 10_000_000>

// The photos are written to disk first, and NewFix's `save` is the transaction.
export mutation send_fix(
  _: User,
  seen: Seen<Standing>,
  text: FixText,
  photos: Photos,
) -> After<NewFix, ()> {
  After(NewFix { seen: seen.value, text, photos })
}

pub data NewFix { seen: Standing, text: FixText, photos: Photos }

pub NewFix is backend_uploads.Change {
  fn save(self, user: User, edit db: State, edit tx: Tx, files: [SavedFile]) {
    // A fix that's saved queues one mail, to whoever recorded the visit that raised its finding.
    claim fix_alerts.tell_auditor.calls.size == if succeeds { 1 } else { 0 }
    claim before fix_alerts.tell_auditor(_, auditor_id, named) {
      (old db).visit(named.factory_id, named.raised_at)?.auditor_id == auditor_id
        and named.factory_id == @seen.factory_id
        and (named.raised_at, named.topic) == (@seen.line.raised_at, @seen.line.topic)
        and (named.attempt, named.sent_at) == (@seen.fixes_sent + 1, old tx.now)
    }

    viewer = access.viewer(db, user, @seen.factory_id)
    if viewer.fix_refusal(db, user) is some(reason) { fail calls.forbidden(reason) }
    standing = current_standing(db, viewer, @seen.line)
    check_needs_fix(standing)
    Seen.of(@seen).check_unchanged(standing)
    if files.first_where(file => not file.is_picture()) is some(other) {
      fail calls.invalid("{other.name} isn't a JPEG, PNG, WebP or GIF picture.")
    }

    day = viewer.factory(db).today(tx.now)
    fix = Fix { author_id: user.id, text: @text, sent_at: tx.now, photos: files, day }
    attempt: Size = standing.fixes_sent + 1
    db.fixes.insert(standing.fix_key(attempt), Private(standing.factory_id, fix))

    Line { raised_at, topic, .. } = standing.line
    id = FixId { factory_id: standing.factory_id, raised_at, topic, attempt, sent_at: fix.sent_at }
    fix_alerts.tell_auditor(edit tx, viewer.visit(db, raised_at).auditor_id, id)
  }
}

fn check_needs_fix(standing: Standing) {
  match standing.status {
    :in_review => fail calls.invalid("A fix for this is already waiting for the auditor.")
    :fixed => fail calls.invalid("This finding has been closed, so it needs no more fixes.")
    :needs_fix | :returned => {}
  }
}

export mutation decide(
  user: User,
  edit db: State,
  edit tx: Tx,
  seen: Seen<Standing>,
  verdict: Verdict,
  note: Note,
) {
  // Repeats go by a decision's verdict, moment and day, so those have to be the real ones.
  claim every key: FixKey {
    if succeeds and (old db).review(key) is none and db.review(key) is some(review) {
      review.verdict == verdict
        and review.decided_at == tx.now
        and db.factory(key.0) is some(factory)
        and review.day == factory.today(tx.now)
    }
  }

  viewer = access.viewer(db, user, seen.value.factory_id)
  standing = current_standing(db, viewer, seen.value.line)
  key = standing.fix_key(standing.fixes_sent)
  if viewer.review_refusal(db, user, key) is some(reason) { fail calls.forbidden(reason) }
  if standing.status is not :in_review { fail calls.invalid("That fix has already been reviewed.") }
  seen.check_unchanged(standing)
  if verdict is :returned and note.is_blank() {
    fail calls.invalid("Tell the factory what's missing.", field: "note")
  }

  day = viewer.factory(db).today(tx.now)
  review = Review { auditor_id: user.id, verdict, note, decided_at: tx.now, day }
  db.reviews.insert(key, Private(standing.factory_id, review))
  news: notices.News = if verdict is :accepted { :fix_accepted } else { :fix_returned }
  notices.tell_contacts(db, edit tx, standing.factory_id, news)
}
