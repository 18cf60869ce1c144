@import "stet/look";
@palette { color: #4a3f9e }

:root {
  --ink: #221a38;
  --cream: #fff6e3;
  --font-heading: Georgia, "Liberation Serif", serif;
}

html, body { height: 100%; overflow: hidden; background: #37806a; }
canvas { position: fixed; inset: 0; width: 100%; height: 100%; touch-action: none; cursor: pointer; }

.panel {
  margin: 0;
  padding: 0.4rem 0.7rem;
  color: var(--ink);
  background: var(--cream);
  border: 2px solid var(--ink);
  border-radius: 12px;
  box-shadow: 0 3px 0 var(--ink);
  user-select: none;
}

.notice { position: fixed; top: 50%; left: 50%; translate: -50% -50%; }

.controls {
  position: fixed;
  inset: auto 0.5rem 0.8rem;
  width: fit-content;
  margin: auto;
  display: flex;
  flex-wrap: wrap;
  justify-content: center;
  gap: 0.3rem;
  touch-action: manipulation;
}

.controls .ghost[aria-pressed="true"] { color: var(--ink); background: #4df3ff; }
