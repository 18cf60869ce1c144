@import "stet/look";
@palette { color: #4a3f9e }

:root {
  --ink: #221a38;
  --cream: #fff6e3;
  --font-heading: Georgia, "Liberation Serif", serif;
}

html, body { height: 100%; overflow: hidden; background: #37806a; }
.scene { position: fixed; inset: 0; touch-action: none; }
canvas { display: block; width: 100%; height: 100%; cursor: pointer; }

.panel {
  margin: 0;
  padding: 0.4rem 0.7rem;
  color: var(--ink);
  background: var(--cream);
  border: 2px solid var(--ink);
  border-radius: 12px;
  box-shadow: 0 3px 0 var(--ink);
  user-select: none;
}

.notice { position: fixed; top: 50%; left: 50%; translate: -50% -50%; }

.controls {
  position: fixed;
  inset: auto 0.5rem 0.8rem;
  width: fit-content;
  margin: auto;
  display: flex;
  flex-wrap: wrap;
  justify-content: center;
  gap: 0.3rem;
  touch-action: manipulation;
}

.controls .ghost[aria-pressed="true"] { color: var(--ink); background: #4df3ff; }
.hint { width: 0; min-width: 100%; text-align: center; }

/* It floats above the buttons, so that they don't move under a drummer's finger. */
.tempo { position: absolute; bottom: calc(100% + 0.5rem); padding-block: 0.1rem; font-weight: 700; pointer-events: none; }

.top {
  position: fixed;
  inset: 0.7rem 0.7rem auto;
  display: flex;
  flex-wrap: wrap;
  justify-content: space-between;
  align-items: start;
  gap: 0.5rem;
  pointer-events: none;
}

.top .panel { pointer-events: auto; }

.scoreboard { width: 21rem; display: grid; grid-template-columns: 1fr auto; align-items: baseline; gap: 0.2rem; }
.scoreboard h1 { margin: 0; font-size: 1rem; font-weight: 700; }
.footnote { grid-column: 1 / -1; display: flex; justify-content: space-between; line-height: 1; }
.scoreboard :is(time, output) { font-variant-numeric: tabular-nums; }

.runner { grid-column: 1 / -1; display: grid; grid-template-columns: 1fr auto; gap: 0.1rem; }
.runner small { padding: 0 0.35rem; border-radius: 6px; font-weight: 700; color: var(--ink); background: var(--camp); }
.runner.rhubarb { --camp: #ff3d7f; }
.runner.custard { --camp: #ffcf33; }
.runner .bar { grid-column: 1 / -1; position: relative; }
.runner .bar i { position: absolute; top: -2px; width: 9px; height: calc(0.5rem + 4px); translate: -50%; box-sizing: border-box; border: 1px solid var(--ink); border-radius: 5px 5px 1px 1px; background: #e4f0ff; }
.runner progress { display: block; width: 100%; height: 0.5rem; appearance: none; border: 0; background: #352f55; }
.runner ::-webkit-progress-bar { height: 100%; background: none; }
.runner ::-webkit-progress-value { height: 100%; background: var(--camp); }
.runner ::-moz-progress-bar { background: var(--camp); }

.crier { max-width: 24rem; font: italic 1.1rem/1.3 var(--font-heading); }
.crier:empty { display: none; }

@media (max-width: 640px) {
  .scoreboard, .crier { width: 100%; max-width: none; }
  .crier { font-size: 0.95rem; }
  .controls { padding-inline: 0.3rem; }
  .controls > button:not(.icon) { padding-inline: 0.4rem; gap: 0.25rem; }
}

@media (max-height: 480px) {
  .hint { display: none; }
  .top { flex-wrap: nowrap; }
  .scoreboard, .scoreboard h1, .crier { font-size: 0.8rem; }
}
