// The rows that the server saves. A form shows the message that follows each `where`.
import json { Json }
import time { Date }
import tzdata
import server/backend_uploads { SavedFile }
import ../share/checklist { Note }
import ../share/ratings { Severity }
import ../share/schedule { VisitDay }
import ../share/scoring { Line, VisitNumber }
import ../share/topics { Topic }

pub type Name = Text
  where not it.is_blank() and it.char_count() <= 100, "Enter a name of up to 100 characters."

pub type Place = Text
  where not it.is_blank() and it.char_count() <= 100, "Say where it is, in up to 100 characters."

// What an auditor enters about a factory. Its contacts may see all of this.
pub data Details {
  name: Name,
  place: Place,
  time_zone: Text? = none,   // An IANA name. With none, the factory's days are UTC's.
  is_retired: Bool = false,  // It keeps its records, but no audit is due.
}

// `latest_day` is the latest that its records had when it was last edited.
pub data Factory { details: Details, latest_day: Date? = none }

// An auditor travels, so every day in a factory's records is the factory's own. Repeats go by the
// order of those days, so if a new time zone is behind them, the day waits for it to catch up.
pub fn Factory.today(self, now: Moment) -> Date {
  by_clock = @day_by_clock(now) else panic(zone_was_checked)
  if @latest_day is some(latest) and by_clock < latest { latest } else { by_clock }
}

// None if its time zone is unknown.
pub fn Factory.day_by_clock(self, at: Moment) -> Date? {
  claim never panics

  tzdata.load(@details.time_zone else "UTC")?.to_local(at).date
}

const zone_was_checked = "its zone was checked when saved"

// A problem that the auditor saw on one topic.
pub data Observation { key topic: Topic, severity: Severity, note: Note }

// `observations` is what the auditor entered, and `lines` is how it was scored.
pub data Visit {
  day: VisitDay,
  auditor_id: Text,
  summary: Note,
  observations: List<Observation>,
  lines: List<Line>,
  corrected_by: Text? = none,

  // When it was first saved, which older rows don't say. This is also its VisitStamp.
  recorded_at: Moment? = none,
}

pub fn Visit.observation(self, topic: Topic) -> Observation? {
  @observations.first_where(observation => observation.topic == topic)
}

pub type FixText = Text
  where not it.is_blank() and it.char_count() <= 2_000,
    "Describe the fix, in up to 2,000 characters."

// A factory's answer to a finding.
pub data Fix {
  author_id: Text,
  text: FixText,
  sent_at: Moment,
  photos: List<SavedFile> = [],
  day: Date? = none,  // the factory's day at `sent_at`, which older rows don't say
}

pub fn Fix.sent_on(self, factory: Factory) -> Date {
  @day else factory.day_by_clock(@sent_at) else panic(zone_was_checked)
}

pub type Verdict = accepted | returned

// An auditor's decision on a fix. `day` is the factory's day at `decided_at`.
pub data Review { auditor_id: Text, verdict: Verdict, note: Note, decided_at: Moment, day: Date }

pub type Reason = Text
  where not it.is_blank() and it.char_count() <= 2_000, "Give a reason, in up to 2,000 characters."

// More time for one finding, which its factory may read. `day` is the factory's day when it was
// given, and `answers_before` counts the fixes and decisions that the finding had by then.
pub data Extension {
  auditor_id: Text,
  day: Date,
  until: Date,
  reason: Reason,
  answers_before: Size,
}

pub type Urgency = near | overdue

// What a factory's contacts are told once about one of a finding's deadlines.
pub data Reminder { raised_at: VisitNumber, topic: Topic, deadline: Date, urgency: Urgency }

pub Reminder is Json { is_saved = true }

// What's left of an answered visit that an admin has withdrawn. `day` is the factory's day when
// they did. The reason may name another factory, so contacts never see this.
pub data Withdrawal {
  number: VisitNumber,
  visit_day: Date,
  admin_id: Text,
  day: Date,
  reason: Reason,
  fixes_removed: Size,
}
