// Turns what an auditor saw into a visit's scored lines. The server saves the answer, and the page
// uses the same code to show it beforehand.
import time { Date }
import ./made_fixes { AcceptedFix, FixState }
import ./ratings { Rating, Severity }
import ./schedule { VisitDay }
import ./topics { Topic }

// A factory's visits are numbered from 1. A visit raises at most one finding on a topic, so those
// two tell a finding from all the factory's others.
pub type VisitNumber = Size

// One finding, as it counted at one visit.
pub data Line {
  key topic: Topic,
  raised_at: VisitNumber,
  severity: Severity,
  repeat_of: VisitNumber? = none,  // the visit that raised the finding whose fix didn't last
}

pub fn Line.rating(self) -> Rating { ratings.rating(@severity, is_repeat: @repeat_of is not none) }

pub fn Line.points(self) -> Size { @rating().points }

// A finding from an earlier visit, as it last counted. made_fixes.stet explains `fix`.
pub data Earlier { line: Line, fix: FixState }

// All that a visit's score depends on. Both lists have the oldest first.
pub data Past { visit_days: List<Date> = [], findings: List<Earlier> = [] }

pub fn Past.next_number(self) -> VisitNumber { @visit_days.size + 1 }

// The day of the visit before last. With fewer than two visits, every fix is recent enough.
pub fn Past.watched_since(self) -> Date? { @visit_days.get(@visit_days.size - 2) }

pub fn Past.open_finding(self, topic: Topic, day: Date) -> Earlier? {
  @findings.last_where(earlier => earlier.line.topic == topic and earlier.fix.leaves_open_on(day))
}

// The finding that a new one on this topic would repeat. How long a topic is watched goes by the
// day that its fix was accepted.
pub fn Past.watched_finding(self, topic: Topic, day: Date) -> Earlier? {
  since = @watched_since()
  @findings.last_where(earlier => {
    fix = earlier.fix.accepted() else return false
    earlier.line.topic == topic
      and fix.is_made_by(day)
      and (since is not some(start) or start <= fix.accepted_on)
  })
}

// How one topic counts at a visit on `day`. `seen` is none if the auditor found nothing wrong.
pub fn Past.line_for(self, day: Date, topic: Topic, seen: Severity?) -> Line? {
  spec is_open = any earlier in @findings { was_open(earlier, topic, day) }
  spec was_fixed = any earlier in @findings { was_fixed_lately(self, earlier, topic, day) }

  // A topic counts just when something was seen, or a finding on it is still open.
  claim (result is not none) == (seen is not none or is_open)
  claim result?.topic == topic or result is none

  // What's still open is carried over. It makes no new finding, and doesn't become a repeat.
  claim if is_open and result is some(line) {
    any earlier in @findings {
      was_open(earlier, topic, day)
        and line.raised_at == earlier.line.raised_at
        and line.repeat_of == earlier.line.repeat_of
        and (line.severity == :major) == (earlier.line.severity == :major or seen == some(:major))
    }
  }

  // Anything else is a new finding, which is a repeat just when the topic was fixed lately.
  claim if not is_open and result is some(line) {
    line.raised_at == @visit_days.size + 1
      and seen == line.severity
      and (line.repeat_of is not none) == was_fixed
  }

  claim if not is_open and result?.repeat_of is some(number) {
    any earlier in @findings {
      was_fixed_lately(self, earlier, topic, day) and earlier.line.raised_at == number
    }
  }

  if @open_finding(topic, day) is some(open) {
    return Line { ..open.line, severity: ratings.worse_of(open.line.severity, seen else :minor) }
  }

  severity = try seen
  repeat_of = @watched_finding(topic, day)?.line.raised_at
  Line { topic, raised_at: @next_number(), severity, repeat_of }
}

// Every finding that counts at a visit on `day`, in the order of the topics.
pub fn Past.score(self, day: Date, seen: Map<Topic, Severity>) -> List<Line> {
  claim every line in result { @line_for(day, line.topic, seen.get(line.topic)) == line }

  // Nothing is counted twice, and nothing that should count is left out.
  claim every i in 0..result.size {
    every j in 0..i { Int(result[j].topic) < Int(result[i].topic) }
  }

  claim every topic: Topic {
    if @line_for(day, topic, seen.get(topic)) is some(line) { result.has(line) }
  }

  var lines = List<Line>()
  for done, topic in Topic.all {
    invariant every line in lines { Int(line.topic) < done }

    if @line_for(day, topic, seen.get(topic)) is some(line) { lines.push(line) }
  }

  lines
}

pub fn points(lines: [Line]) -> Size { lines.sum(line => line.points()) }

// What the same findings would have cost if none of them had come back.
pub fn points_without_repeats(lines: [Line]) -> Size {
  claim result <= points(lines)
  claim (result < points(lines)) == lines.any(line => line.repeat_of is not none)

  lines.sum(line => ratings.rating(line.severity, is_repeat: false).points)
}

// ## The rules as NOTES.md has them, for the claims above

pub spec fn accepted_fix_of(earlier: Earlier) -> AcceptedFix? {
  match earlier.fix {
    :unsettled(fix, _) => fix
    :settled(fix) => fix
  }
}

pub spec fn was_made_by(earlier: Earlier, day: Date) -> Bool {
  accepted_fix_of(earlier) is some(fix) and (fix.accepted_on <= day or fix.sent_on < day)
}

pub spec fn was_open(earlier: Earlier, topic: Topic, day: Date) -> Bool {
  is_kept_open = earlier.fix is :unsettled(_, some(last)) and day <= last
  earlier.line.topic == topic
    and earlier.fix is not :settled(_)
    and (is_kept_open or not was_made_by(earlier, day))
}

pub spec fn was_fixed_lately(past: Past, earlier: Earlier, topic: Topic, day: Date) -> Bool {
  visits = past.visit_days.size
  earlier.line.topic == topic
    and accepted_fix_of(earlier) is some(fix)
    and was_made_by(earlier, day)
    and (visits < 2 or past.visit_days[visits - 2] <= fix.accepted_on)
}

// A factory isn't blamed for a repeat unless one of its fixes on that topic has been accepted, and
// the repeat points to that finding. The fix was accepted by the day of the visit, or sent before
// it.
pub proof fn no_repeat_without_a_fix(past: Past, day: Date, topic: Topic, seen: Severity?) {
  require every earlier in past.findings { earlier.line.raised_at <= past.visit_days.size }
  claim if past.line_for(day, topic, seen) is some(line)
      and line.raised_at > past.visit_days.size
      and line.repeat_of is some(number) {
    any earlier in past.findings {
      earlier.line.topic == topic
        and earlier.line.raised_at == number
        and accepted_fix_of(earlier) is some(fix)
        and (fix.accepted_on <= day or fix.sent_on < day)
    }
  }
}

// A factory can't earn a clean visit by ignoring a finding. It can still lose fewer points that way
// than by a fix that doesn't last.
pub proof fn an_ignored_finding_spoils_a_clean_visit(
  past: Past,
  day: Date,
  seen: Map<Topic, Severity>,
) {
  require any earlier in past.findings { accepted_fix_of(earlier) is none }
  claim points(past.score(day, seen)) > 0
}

// Whatever the auditor sees, an ignored finding counts again, for at least the points that it had.
pub proof fn an_ignored_finding_keeps_its_points(
  past: Past,
  day: Date,
  seen: Map<Topic, Severity>,
  ignored: Earlier,
) {
  require past.findings.has(ignored), accepted_fix_of(ignored) is none
  require every other in past.findings {
    other == ignored or not was_open(other, ignored.line.topic, day)
  }

  claim any line in past.score(day, seen) {
    line.topic == ignored.line.topic
      and line.raised_at == ignored.line.raised_at
      and line.points() >= ignored.line.points()
  }

  claim points(past.score(day, seen)) >= ignored.line.points()
}

// A visit that has a repeat always brings the next one forward, unless that would have been only
// four weeks away even without it.
pub proof fn a_repeat_comes_sooner(visited: VisitDay, lines: [Line]) {
  require any line in lines { line.repeat_of is not none }

  spec due = schedule.due_day(visited, points(lines)).day_number()
  spec due_otherwise = schedule.due_day(visited, points_without_repeats(lines)).day_number()
  claim due < due_otherwise or due_otherwise == visited.day_number() + 28
}
