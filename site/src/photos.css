.photos { display: flex; flex-wrap: wrap; gap: .5rem; margin-top: .625rem }
.photos:empty { display: none }
.photos > .plain { width: auto; padding: 0 }
.photos img { display: block; width: 8rem; height: 6rem; border: 1px solid var(--border); border-radius: var(--radius); object-fit: cover }
.chosen { position: relative }
.chosen button { position: absolute; inset: .25rem .25rem auto auto }
.viewer { width: min(56rem, 100%); max-width: calc(100vw - 2rem) }
.viewer .row { margin-top: .75rem }
.large { width: 100%; max-height: 70vh; object-fit: contain }
