.story { margin: 0; padding: 0; list-style: none }
.story > li { position: relative; display: grid; grid-template-columns: 2rem minmax(0, 1fr); gap: .875rem; padding-bottom: 1.5rem }
.story > li:last-child { padding-bottom: .5rem }
.story > li:not(:last-child)::before { content: ""; position: absolute; inset: 2.25rem auto .25rem calc(1rem - 1px); width: 2px; background: var(--border) }
.story h2 { margin: 0; font-size: 1rem }
.story p { margin-top: .375rem }
.marker { display: grid; place-items: center; width: 2rem; height: 2rem; border-radius: 50%; background: var(--muted) }
.good .marker { background: light-dark(#dcf5e4, #153d24); color: light-dark(#166534, #8be0a8) }
.bad .marker { background: light-dark(#fde2e6, #4a1622); color: light-dark(#9f1239, #ffb0bf) }
