@import "stet/look";

@palette { color: #24603f; gray: warm }

:root {
  --font-heading: "Iowan Old Style", "Palatino Linotype", Palatino, Georgia, serif;
  --radius: 8px;
  --gutter: 0.75rem;
  --background: var(--card);
  --paper: light-dark(#f4f0e6, #131612);
  --grid: light-dark(#3c321414, #ffffff14);

  /* Each of these colors means one thing, wherever it appears. */
  --standing: light-dark(#24704a, #6cc795);
  --felled: light-dark(#b98d57, #c9a06b);
  --dying: light-dark(#bb3e2b, #f48b78);
  --slender: light-dark(#f2b319, #d9a21e);
  --heavy: light-dark(#8039b3, #cb9af2);
  --too-close: light-dark(#f2700c, #ff8f33);
  --today: light-dark(#1f62a8, #86b9f0);
  --done: light-dark(#666a70, #a4a9b0);
  --baseline: light-dark(#857f73, #9b968b);
}

html, body { background: var(--paper) }

/* The frame of the page */

.page { max-width: 100rem; margin: auto; padding: 1rem clamp(0.6rem, 2vw, 1.5rem) 2rem }

.masthead { display: flex; flex-wrap: wrap; align-items: center; gap: 0.6rem 0.8rem; margin-bottom: 1rem }
.masthead hgroup { flex: 1 1 15rem }
.masthead h1 { margin: 0; font-size: clamp(1.2rem, 4vw, 1.55rem); line-height: 1.2 }
.masthead p { margin: 0; color: var(--muted-foreground) }

.unreadable { margin: 0 0 var(--gutter) }
.toolbar { display: flex; flex-wrap: wrap; gap: 0.2rem }

main {
  display: grid;
  grid-template:
    "setup figures figures" auto
    "setup sawtooth year" auto
    "setup decades decades" 1fr
    "timber timber timber" auto
    / 18rem minmax(0, 1fr) clamp(18rem, 24vw, 24rem);
  gap: var(--gutter);
}

/* src/sheet.stet lets a chart's labels stick out into this padding, so change them together. */
.panel {
  min-width: 0;
  padding: 0.9rem 1rem 1rem;
  border: 1px solid var(--border);
  border-radius: 12px;
  background: var(--card);
}

.panel > header { display: flex; flex-wrap: wrap; align-items: center; gap: 0.4rem }
.panel > header h2 { margin-right: auto }
.panel h2 { margin: 0; font-size: 1.05rem }
.caveat { max-width: 46rem; margin: 1.2rem auto 0; color: var(--muted-foreground); font-size: 0.82rem; text-align: center }
.hint { margin: 0.3rem 0 0.5rem; color: var(--muted-foreground); font-size: 0.8rem }
.setup { display: grid; grid-area: setup; align-content: start; gap: var(--gutter) }
.heights { --axis-width: 1.4rem; --chart-height: 11rem; --knob-inset: 0.62rem }
.timber { grid-area: timber }
.decades { grid-area: decades }
.year { grid-area: year }
.sawtooth { grid-area: sawtooth; --chart-height: min(clamp(26rem, 100vh - 36rem, 36rem), 85vw) }

@media (width < 76rem) {
  main {
    grid-template:
      "setup figures" auto
      "setup sawtooth" auto
      "setup year" auto
      "setup decades" 1fr
      "timber timber" auto
      / 18rem minmax(0, 1fr);
  }
}

@media (width < 58rem) {
  main { grid-template: "figures" "sawtooth" "year" "setup" "decades" "timber" / minmax(0, 1fr) }
  .setup { grid-template-columns: repeat(auto-fit, minmax(min(18.5rem, 100%), 1fr)) }
}

@media (width < 30rem) {
  .sawtooth > header h2 { width: 100% }
}

/* Lines that several charts draw, and their legends */

.plan-area { fill: var(--standing); opacity: 0.11 }
.plan-line { stroke: var(--standing); stroke-width: 2 }
.baseline-line { stroke: var(--baseline); stroke-width: 1.5; stroke-dasharray: 3 5 }

.legend {
  display: flex;
  flex-wrap: wrap;
  gap: 0.2rem 0.7rem;
  margin: 0.6rem 0 0;
  padding: 0;
  color: var(--muted-foreground);
  font-size: 0.75rem;
}

.legend li { display: flex; align-items: center; gap: 0.35rem; margin: 0 }
.legend li::before { content: ""; width: 0.95rem }
.now, .legend .key-now::before { width: 0.6rem; height: 0.6rem; border-radius: 50%; background: var(--foreground) }
.now { translate: -50% -50%; box-shadow: 0 0 0 2px var(--card) }
.key-plan::before { border-top: 3px solid var(--standing) }
.key-baseline::before { border-top: 2px dashed var(--baseline) }
.key-crowded::before { border-top: 3px solid var(--dying) }
.key-slender::before { border-top: 10px solid var(--slender); opacity: 0.6 }
.key-heavy::before { border-top: 4px solid var(--heavy) }
.key-too-close::before { border-top: 4px dotted var(--too-close) }
