// The rules, in the words that a factory would want them in.
import ../../share/deadlines {
  days_after_return, days_of_warning, days_to_fix, longest_extension_days,
}
import ../../share/next_audit { weeks_when_overdue }
import ../../share/ratings { Rating }
import ../../share/schedule { longest_weeks, shortest_weeks, weeks_per_point }
import ../../share/topics { Topic }
import ./labels { points_text }
import ./layout { Shell }

view GuideScreen() at "/guide" in Shell {
  <title>"How it works"</title>
  <h1>"How it works"</h1>
  <div class="panels">
    <div class="guide">
      <h2>"Every finding has points"</h2>
      <dl class="stats">
        for rating in Rating.all {
          <div>
            <dt><span class="badge rating {rating.name}">{rating.title}</span></dt>
            <dd>{points_text(rating.points)}</dd>
          </div>
        }
      </dl>
      <p>
        "The auditor rates each problem minor or major. The factory describes its fix, and the auditor accepts it or returns it with a note. Whoever recorded the finding is mailed when a fix arrives."
      </p>
      <h2>"A problem that comes back counts more"</h2>
      <p>
        "Once a fix is accepted, its topic is watched for two visits. A finding on it at either one is a repeat, and is raised a step: from minor to major, or from major to critical. If the fix is accepted on the day of a visit, it's also watched at the two that follow."
      </p>
      <p>
        "A fix that was sent before the day of a visit counts as made by then, if it's accepted before that visit is first saved. So a problem that the visit saw on its topic is a repeat."
      </p>
      <h2>"An open finding counts once"</h2>
      <p>
        "Until a fix is accepted, the finding counts once at each visit, even if the auditor sees it again. That's never a repeat, though a minor problem that has got worse can be rated major."
      </p>
      <h2>"Points bring the next audit forward"</h2>
      <p>
        "A visit with no findings earns {longest_weeks} weeks. Each point takes off {weeks_per_point}, down to {shortest_weeks} weeks."
      </p>
      <DeadlineRules/>
    </div>
    <aside class="card">
      <h2>"What's checked"</h2>
      <ul class="list">
        for topic in Topic.all {
          <li><div>{topic.title}<small>{topic.covers}</small></div></li>
        }
      </ul>
    </aside>
  </div>
}

view DeadlineRules() {
  <h2>"Every finding has a deadline"</h2>
  <p>
    "A fix is due {days_to_fix(:minor)} days after the visit that raised a minor finding, {days_to_fix(:major)} for a major and {days_to_fix(:critical)} for a critical. A repeat goes by its raised rating, and later visits never move a deadline. An open finding is overdue from the next day, by the factory's own clock."
  </p>
  <p>
    "Send a fix by the deadline, and the finding isn't overdue while that waits for the auditor. If it's the first fix and is returned, you have at least {days_after_return} days from then. If a later one is returned after the deadline, the finding is overdue from that day. A late fix ends nothing until it's accepted."
  </p>
  <p>
    "The auditor can extend a deadline to as much as {longest_extension_days} days ahead, and the finding's page says why. Contacts are mailed {days_of_warning} days before a deadline if no fix is waiting, and when a finding becomes overdue."
  </p>
  <h2>"An overdue finding brings the auditor back sooner"</h2>
  <p>
    "It calls for an audit {weeks_when_overdue(:major)} weeks after it became overdue, or {weeks_when_overdue(:minor)} weeks if it's now rated minor, counting from the latest visit if that's later. The audit is due on the earliest of those days and the day that the points give, so an accepted fix or an extension can move it back. Being overdue adds no points, and makes no repeat."
  </p>
}
