# Notes

## Open questions
The brief leaves these open. Each says what the app does until the owner decides.

1. **What is a major finding raised to?** The brief has only minor and major, but says that a repeat counts more heavily. So a repeated major becomes *critical*, which an auditor can't choose by hand.
2. **When was a topic "fixed at either of the previous two visits"?** Fixes are accepted between visits, so we go by the day of acceptance: on or after the day of the visit before last. An old finding that was fixed lately is therefore still watched.
3. **Does a finding that's still open count at the next visit?** Yes, once, at the rating that it has. We read "never counted twice" as never twice in one visit's points, and never as a repeat of itself. If it counted for nothing, a factory that ignored its findings would earn a clean visit.
4. **Should ignoring a finding cost less than fixing it badly?** By the brief it does: a major that's left open stays at 3 points, and one that's fixed and comes back is 6.
5. **How many points, and how long until the next audit?** We chose 1, 3 and 6 points, and 52 weeks less 2 for each point, but at least 4.

## Rules that always hold

### Who may see and do what
- A **factory contact** belongs to one factory. They see its findings, visits and next audit, and describe its fixes.
- An **auditor** sees every factory. They add factories, invite contacts, record visits, and accept or return fixes.
- An **admin** is an auditor who also invites auditors and gives roles.
- Nobody joins without an invitation, and a visitor sees nothing.
- No factory sees another's findings, or can tell that another exists.
- No factory closes its own finding. Only an auditor does, and never by accepting a fix that they wrote.
- Only a factory's own contacts describe its fixes.

### Findings
- Every finding is on one of the fixed topics, and the auditor rates it minor or major.
- A finding is a repeat only if an earlier one on that topic, at that factory, had an accepted fix.
- It's always a repeat if that fix was accepted on or after the day of the visit before last, and never otherwise.
- A repeat is rated one step higher, so it always costs more points.
- A finding that's still open is never counted twice. Seeing it again makes no second finding, and no repeat.
- A finding stays open, and counts at each visit, until a fix for it is accepted.
- A finding has at most one fix waiting, and takes no more once one is accepted.
- Nobody changes a fix that was sent, or a decision that was made.

### The next audit
- It's due 52 weeks after the latest visit, less 2 weeks for each of that visit's points, but at least 4 weeks after it.
- A repeat always brings it forward, unless it's already at 4 weeks.
- A factory's visits are in the order of their days, and none is in the future.
