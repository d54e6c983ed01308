@import "stet/look";
@palette { color: #d9a441; gray: cool }

/* The background matches the room that the canvas draws round the cabinet. */
html, body { height: 100%; overflow: hidden; background: #161b22; }

main {
  display: grid;
  grid-template: auto minmax(0, 1fr) auto / minmax(0, 1fr);
  height: 100dvh;
  background: #161b22;
}

main > header { display: flex; align-items: center; gap: 0.25rem 2rem; padding: 0.6rem 1rem 0.2rem; }
h1 { margin: 0; font: italic 500 1.55rem/1.3 "Iowan Old Style", Palatino, Georgia, serif; color: #f0d9a6; white-space: nowrap; }

.stage { position: relative; }
canvas { position: absolute; inset: 0; width: 100%; height: 100%; touch-action: none; outline-offset: -2px; }
canvas.drawing { cursor: crosshair; }

.notices { position: absolute; inset: 0.5rem 1rem auto; display: grid; justify-items: center; gap: 0.3rem; pointer-events: none; }

.notice {
  margin: 0;
  padding: 0.5rem 1rem;
  border-radius: var(--radius);
  color: white;
  background: #a51d1d;
  box-shadow: 0 2px 12px #0008;
}

.notice.eddy { color: #2b1700; background: #ffab00; }

.key {
  position: absolute;
  inset: auto auto 0.5rem 0.5rem;
  display: grid;
  grid-template-columns: auto auto;
  gap: 2px;
  margin: 0;
  padding: 0.3rem 0.45rem;
  border-radius: var(--radius);
  font-size: 0.7rem;
  background: #161b22e6;
  pointer-events: none;
}

.key li { display: flex; align-items: center; gap: 0.3rem; margin: 0; line-height: 1; }
.key li:nth-child(odd) { flex-direction: row-reverse; }
.swatch { display: flex; padding: 1px; border-radius: 3px; color: #161b22; }
.swatch svg { width: 0.85rem; height: 0.85rem; }

.counts { display: flex; gap: 1.1rem; margin: 0 0 0 auto; }
.counts div { display: flex; flex-direction: column-reverse; min-width: 2.6rem; text-align: right; }
.counts dt { margin: 0; font-size: 0.7rem; font-weight: 400; line-height: 1.1; color: var(--muted-foreground); white-space: nowrap; }
.counts dd { margin: 0; font-size: 1rem; line-height: 1.2; font-variant-numeric: tabular-nums; }
.counts div:is(:first-child, :last-child) dd { color: #f0d9a6; }

main > footer { display: grid; grid-template-columns: auto auto; justify-content: space-between; gap: 0.375rem 1rem; padding: 0.35rem 1rem 0.65rem; }
main > footer > .row { --gap: 0.5rem; }
main > footer > :nth-child(even) { justify-content: end; }
footer input[type="range"] { width: 5.5rem; }
.history { display: flex; gap: var(--gap); }
.kept { display: grid; grid-template-columns: minmax(0, 1fr) auto; max-width: 20rem; }
.kept > :first-child { white-space: pre-wrap; overflow-wrap: anywhere; }
.screw { min-width: 9.5rem; }
.rate { min-width: 5.2rem; font-size: 0.8rem; }

.hint { margin: 0; font-size: 0.9rem; line-height: 1.1; color: var(--muted-foreground); }
.hint strong { font-weight: 500; color: #ffd75e; }
.toasts { --toasts-inset: auto 1rem 9.5rem auto; }

@media (width < 1100px) {
  :is(.segmented, .marbles) svg { display: none; }
  .counts div:not(:first-child, :nth-child(4), :last-child) { display: none; }
}

@media (width < 720px) {
  main > header { flex-wrap: wrap; column-gap: 0.5rem; }
  h1 { font-size: 1.3rem; }

  /* The hint's height is fixed, so that the wall doesn't move under a finger when its words change. */
  .hint { order: 1; width: 100%; height: 2.3em; font-size: 0.8rem; }

  /* A notice ends above the top row of cups, and a toast starts above the controls and the key. */
  .notice { padding: 0.3rem 0.7rem; font-size: 0.8rem; line-height: 1.25; }
  .toasts { --toasts-inset: auto 1rem 18rem auto; }
  main > footer { grid-template-columns: minmax(0, 1fr); padding-inline: 0.4rem; }
  main > footer > .row { --gap: 0.3rem; justify-content: center; }
  footer input[type="range"] { width: 4rem; }
  .tools button { padding-inline: 0.5rem; }
}
