.year { margin: 0; display: grid; gap: .375rem }
.bar { display: flex; gap: 2px; height: 2.25rem; border-radius: var(--radius); overflow: hidden; print-color-adjust: exact }
.left { display: grid; place-items: center; min-width: 2.75rem; background: var(--primary); color: var(--primary-foreground); font-size: .8125rem; font-weight: 600; white-space: nowrap }
.left:only-child { flex-grow: 1 }
.taken { flex-basis: 0; background-color: var(--fill) }
.taken.repeat { background-image: repeating-linear-gradient(135deg, #fff5 0 4px, transparent 4px 9px) }
figcaption { display: flex; justify-content: space-between; gap: 1rem; color: var(--muted-foreground); font-size: .8125rem }
figcaption > :last-child { text-align: end }
.breakdown li { display: grid; grid-template-columns: minmax(0, 1fr) auto auto; gap: .125rem .75rem; justify-items: start }
.breakdown :is(p, small) { grid-column: 1 / -1; margin: 0 }
