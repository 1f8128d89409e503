.account { width: 58rem; max-width: calc(100vw - 2rem) }
.stack { display: grid; grid-template-columns: minmax(0, 1fr) }
.states { display: grid; grid-template-columns: repeat(auto-fit, minmax(13rem, 1fr)); gap: 1rem 2rem }
.notes { margin: 0 }
h2, .closed { overflow-wrap: anywhere }
h3 { padding: 0 0.45rem 0.3rem; font-size: 0.95rem }
