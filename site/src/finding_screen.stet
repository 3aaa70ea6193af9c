// One finding: what has happened to it, and a form for whoever's turn it is.
import calls
import icons { Icon }
import locale
import ../../share/scoring { Line, VisitNumber }
import ../../share/topics { Topic }
import ../../share/visit_stamps
import ../../src/findings { FindingPage, Precedent, Standing }
import ../../src/story { Event, Happening }
import ./answer_forms { FixForm, ReviewForm }
import ./extend_dialog { ExtendButton }
import ./labels { DeadlineLabel, RatingBadge, StatusLabel, points_text }
import ./layout { BackLink, Shell }
import ./photos { Gallery }

view FindingScreen(
  factory_id: Text,
  raised_at: VisitNumber,
  topic: Topic,
) at "/factories/{factory_id}/findings/{raised_at}/{topic}" in Shell {
  live finding = await Server.findings.one(factory_id, raised_at, topic)
  live line = @finding.standing.line

  <title>"{topic.title} at {@finding.factory_name}"</title>
  <header>
    <hgroup>
      <BackLink factory_id={factory_id} name={@finding.factory_name}/>
      <h1>{topic.title}</h1>
      <p class="row">
        <RatingBadge line={@line}/>
        <span>{points_text(@line.points())}</span>
        <StatusLabel status={@finding.standing.status}/>
      </p>
      if @finding.deadline is some(deadline) {
        <DeadlineLabel deadline={deadline} today={@finding.today}/>
      }
    </hgroup>
    if @finding.may_extend and @finding.deadline is some(deadline) {
      <ExtendButton standing={@finding.standing} deadline={deadline.day} today={@finding.today}/>
    }
  </header>
  <div class="panels">
    <div class="stack">
      <ol class="story">
        for i, happened in @finding.events key i {
          <EventItem standing={@finding.standing} happened={happened}/>
        }
      </ol>
      <NextStep finding={@finding}/>
    </div>
    if @finding.precedent is some(precedent) {
      <LastTime factory_id={factory_id} line={@line} precedent={precedent}/>
    }
  </div>
}

view NextStep(finding: FindingPage) {
  live decision = calls.deciding_on(finding.standing)

  // With this key, what was typed about a withdrawn finding stays out of the next visit's.
  live stamp = finding.standing.recorded_at

  match finding.standing.status {
    :needs_fix | :returned if finding.may_fix => <FixForm key={@stamp} seen={@decision.seen}/>
    :needs_fix | :returned => <p class="alert">"Waiting for the factory to describe a fix."</p>
    :in_review if finding.review_refusal is none => <ReviewForm key={@stamp} seen={@decision.seen}/>
    :in_review if finding.may_fix => <p class="alert">
      "Waiting for the auditor to review the fix."
    </p>
    :in_review => <p class="alert">{finding.review_refusal else ""}</p>
    :fixed => <p class="alert success">
      "Closed. If a problem on this topic is found within two visits of the fix, it counts as a repeat."
    </p>
  }
}

view EventItem(standing: Standing, happened: Event) {
  <li class={tone(happened.what)}>
    <span class="marker"><Icon name={icon(happened.what)}/></span>
    <div>
      <h2>
        if happened.what is :came_back(number) {
          <a
            href={labels.finding_link(standing.factory_id, Line {
              ..standing.line,
              raised_at: number,
            })}
          >
            {headline(happened.what)}
          </a>
        } else {
          {headline(happened.what)}
        }
      </h2>
      <small class="muted">"{happened.person} · {locale.date(happened.day)}"</small>
      if not happened.text.is_blank() { <p class="written">{happened.text}</p> }
      if happened.what is :fix_sent(attempt, count) and count > 0 {
        <Gallery addresses={List.filled_by(count, i => photo_address(standing, attempt, i))}/>
      }
    </div>
  </li>
}

// A browser goes on showing the picture that it has for an address, so this ends in the visit's
// stamp. The server ignores that.
fn photo_address(standing: Standing, attempt: Size, index: Size) -> Url {
  Standing { factory_id, line, recorded_at, .. } = standing
  stamp = visit_stamps.as_number(recorded_at)
  "/photos/{factory_id}/{line.raised_at}/{line.topic.name}/{attempt}/{index}?v={stamp}"
}

fn headline(what: Happening) -> Text {
  match what {
    :raised(rating) => "Found, and counted as {rating.name}"
    :seen_again(rating) => "Seen again while open, and counted once as {rating.name}"
    :carried_over(rating) => "Still open at a visit, and counted once as {rating.name}"
    :fix_sent(_, _) => "Fix described"
    :returned => "Fix returned"
    :accepted => "Fix accepted"
    :extended(until) => "Deadline extended to {locale.date(until, :long)}"
    :came_back(number) => "Came back at visit {number}"
  }
}

table tone(what: Happening) -> Literal {
  :accepted                  => "good"
  :returned or :came_back(_) => "bad"
  _                          => "neutral"
}

fn icon(what: Happening) -> icons.Drawing {
  match what {
    :raised(_) => icons.flag
    :seen_again(_) => icons.eye
    :carried_over(_) => icons.clock
    :fix_sent(_, _) => icons.wrench
    :returned => icons.reply
    :accepted => icons.check
    :extended(_) => icons.calendar_plus
    :came_back(_) => icons.rotate_ccw
  }
}

// Both sides need to see what was tried before, so that it isn't just tried again.
view LastTime(factory_id: Str, line: Line, precedent: Precedent) {
  <aside class="card stack last-time">
    <h2>"Why this is a repeat"</h2>
    <p>
      "The auditor rated it {line.severity.name}. It counts as {line.rating().name} because a fix on this topic was accepted on {locale.date(precedent.fixed_on)}."
      if precedent.is_after_visit {
        " That fix was sent before the day of the visit, so it counts as made by then."
      }
    </p>
    <div>
      <h3 class="eyebrow">"Found at visit {precedent.raised_at}"</h3>
      <p class="written">{precedent.note}</p>
    </div>
    <div>
      <h3 class="eyebrow">"The fix that didn't last"</h3>
      <p class="written">{precedent.fix}</p>
    </div>
    <a href={labels.finding_link(factory_id, Line { ..line, raised_at: precedent.raised_at })}>
      "Open the earlier finding"
    </a>
  </aside>
}
