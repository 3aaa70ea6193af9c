.welcome { display: grid; grid-template-columns: repeat(auto-fit, minmax(min(20rem, 100%), 1fr)); place-content: center; align-items: center; gap: 2rem 4rem; max-width: 58rem; min-height: 90dvh; margin-inline: auto; padding: 1.5rem }
h1 { font-size: clamp(2rem, 6vw, 2.75rem); line-height: 1.1 }
h1 + p { font-size: 1.125rem }
