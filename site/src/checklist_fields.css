.day { display: grid; gap: .375rem; max-width: 21rem }
.preview { position: sticky; top: 4.5rem }
.topic { display: flex; flex-wrap: wrap; align-items: center; gap: .5rem 1rem; padding-block: .75rem; border-top: 1px solid var(--border) }
.name { display: grid; flex: 1 1 15rem }
.name .row { min-height: 1.5rem; margin: 0 }
.history, .advice { color: var(--primary-text); font-weight: 500 }
.last-note { flex-basis: 100%; max-width: none; margin: 0; padding-inline-start: .75rem; border-inline-start: 2px solid var(--border); font-size: .875rem }
.note { flex-basis: 100% }
.note textarea { width: 100%; max-width: none }
.segmented button { min-height: 2.25rem }
.segmented :is(.minor, .major)[aria-pressed=true] { background: color-mix(in oklab, var(--fill) 30%, var(--card)); color: var(--ink) }
