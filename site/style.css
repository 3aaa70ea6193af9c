@import "stet/look";

/* Ink blue keeps amber and red free for the ratings. */
@palette { color: #24508f; gray: cool }

.me { display: flex; align-items: center; gap: .5rem; color: inherit; text-decoration: none }

.sign-in { width: 100%; max-width: 24rem; margin-inline: auto }
.signed-out { visibility: hidden }
.sign-in-again { width: 26rem; border: 0; background: none; box-shadow: none }
.sign-in-again[open] { display: grid; gap: 1rem }
.sign-in-again > .row { order: -1 }
.sign-in-again::backdrop { background: var(--background) }
fieldset[name=chosen_factory] { display: contents }

.back { display: inline-flex; align-items: center; gap: .125rem; color: var(--muted-foreground); text-decoration: none }
.back:hover { color: var(--foreground) }
.excerpt { display: -webkit-box; -webkit-box-orient: vertical; -webkit-line-clamp: 2; margin: 0; overflow: hidden; overflow-wrap: anywhere }
.list small { white-space: normal }
.alert { max-width: none }
.guide h2:not(:first-child) { margin-top: 2rem }
.written { white-space: pre-wrap; overflow-wrap: anywhere }

/* Each rating has one color, wherever it's shown. */
.minor { --fill: light-dark(#e9b949, #c9992e); --ink: light-dark(#6b4a00, #f5d78e) }
.major { --fill: light-dark(#e2702a, #d8732f); --ink: light-dark(#8f3600, #ffb888) }
.critical { --fill: light-dark(#b91c3c, #e0526e); --ink: light-dark(#9f1239, #ffb0bf) }
.badge.rating { background: color-mix(in oklab, var(--fill) 20%, transparent); color: var(--ink) }
.badge.carried { background: none; box-shadow: inset 0 0 0 1px var(--fill) }
.topic-grid a { text-decoration: none }
.badge.rating svg { width: 1em; height: 1em }

/* A main panel with a narrower one beside it, or below it on a phone. */
.panels { display: grid; gap: 2rem; align-items: start; grid-template-columns: minmax(0, 1fr) }
@media (width >= 56rem) { .panels { grid-template-columns: minmax(0, 3fr) minmax(0, 2fr) } }
form.full { max-width: none }
dialog input[role=combobox] { width: 100% }
.stats { margin-bottom: 1rem }
a.row-link { font-weight: 600 }
.eyebrow { color: var(--muted-foreground); font-size: .75rem; font-weight: 600; letter-spacing: .06em; text-transform: uppercase }
.due { font-size: 1.875rem; line-height: 1.25; letter-spacing: -.02em }
.due-day { display: inline-block; min-width: 6.5rem }
.deadline { margin: 0 }
hgroup .deadline { margin-top: .375rem }
.points { min-width: 4rem; text-align: end; font-weight: 600 }

@media print { .screen-only { display: none } }

/* The look only styles the brand in the top bar. */
main .brand { display: flex; align-items: center; gap: .5rem; color: inherit; font-size: 1.125rem; font-weight: 700; text-decoration: none }
main .brand svg { box-sizing: content-box; padding: .4rem; border-radius: var(--radius); background: var(--primary); color: var(--primary-foreground) }
