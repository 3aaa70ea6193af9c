.findings { display: grid; gap: .625rem; margin: 0; padding: 0; list-style: none }
.finding { position: relative; display: grid; gap: .375rem; padding: .75rem 1rem; border-inline-start: 4px solid var(--fill) }
.finding:hover { background: var(--accent) }
.finding a { color: inherit; font-weight: 600; text-decoration: none }
.finding a::after { content: ""; position: absolute; inset: 0 }
.causes { display: grid; gap: .375rem }
.causes p { margin: 0 }

/* On a phone the open findings come before the sum of points. Otherwise they're beside it. */
@media (width >= 56rem) {
  .standing:has(.points-sum) { grid-template-rows: auto 1fr; row-gap: 1rem }
  .standing .open-findings { grid-row: span 2 }
}
