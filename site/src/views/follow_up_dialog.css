.follow-up { width: min(28rem, 100vw - 2rem) }
h2, p { margin: 0 }
[role="status"] { display: grid; gap: 0.5rem }
ul { max-height: 30dvh; margin: 0; overflow-y: auto; overflow-wrap: anywhere }
