// The rules, in the words that a factory would want them in.
import ../../share/ratings { Rating }
import ../../share/schedule { longest_weeks, shortest_weeks, weeks_per_point }
import ../../share/topics { Topic }
import ./labels { points_text }
import ./layout { Shell }

view GuideScreen() at "/guide" in Shell {
  <title>"How it works"</title>
  <h1>"How it works"</h1>
  <div class="panels">
    <div class="guide">
      <h2>"Every finding has points"</h2>
      <dl class="stats">
        for rating in Rating.all {
          <div>
            <dt><span class="badge rating {rating.name}">{rating.title}</span></dt>
            <dd>{points_text(rating.points)}</dd>
          </div>
        }
      </dl>
      <p>
        "The auditor rates each problem minor or major. The factory describes its fix, and the auditor accepts it or returns it with a note."
      </p>
      <h2>"A problem that comes back counts more"</h2>
      <p>
        "Once a fix is accepted, its topic is watched for two visits. A finding on it at either one is a repeat, and is raised a step: from minor to major, or from major to critical. If the fix is accepted on the day of a visit, it's also watched at the two that follow."
      </p>
      <h2>"An open finding counts once"</h2>
      <p>
        "Until a fix is accepted, the finding counts once at each visit, even if the auditor sees it again. That's never a repeat, though a minor problem that has got worse can be rated major."
      </p>
      <h2>"Points bring the next audit forward"</h2>
      <p>
        "A visit with no findings earns {longest_weeks} weeks. Each point takes off {weeks_per_point}, down to {shortest_weeks} weeks."
      </p>
    </div>
    <aside class="card">
      <h2>"What's checked"</h2>
      <ul class="list">
        for topic in Topic.all {
          <li><div>{topic.title}<small>{topic.covers}</small></div></li>
        }
      </ul>
    </aside>
  </div>
}
