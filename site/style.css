@import "stet/look";
@palette { color: #d9a441; gray: cool }

/* The background matches the room that the canvas draws round the cabinet. */
html, body { height: 100%; overflow: hidden; background: #161b22; }

main {
  display: grid;
  grid-template: auto minmax(0, 1fr) auto / minmax(0, 1fr);
  height: 100dvh;
  background: #161b22;
}

main > header { display: flex; align-items: center; gap: 0.25rem 2rem; padding: 0.6rem 1rem 0.2rem; }
h1 { margin: 0; font: italic 500 1.55rem/1.3 "Iowan Old Style", Palatino, Georgia, serif; color: #f0d9a6; white-space: nowrap; }

.stage { position: relative; }
canvas { position: absolute; inset: 0; width: 100%; height: 100%; touch-action: none; outline-offset: -2px; }
canvas.drawing { cursor: crosshair; }

.notices { position: absolute; inset: 0.5rem 1rem auto; display: grid; justify-items: center; gap: 0.3rem; pointer-events: none; }

.notice {
  margin: 0;
  padding: 0.5rem 1rem;
  border-radius: var(--radius);
  color: white;
  background: #a51d1d;
  box-shadow: 0 2px 12px #0008;
}

.notice.eddy { color: #2b1700; background: #ffab00; }

.key {
  position: absolute;
  inset: auto auto 0.5rem 0.5rem;
  display: grid;
  grid-template-columns: auto auto;
  gap: 2px;
  margin: 0;
  padding: 0.3rem 0.45rem;
  border-radius: var(--radius);
  font-size: 0.7rem;
  background: #161b22e6;
  pointer-events: none;
}

.key li { display: flex; align-items: center; gap: 0.3rem; margin: 0; line-height: 1; }
.key li:nth-child(odd) { flex-direction: row-reverse; }
.swatch { display: flex; padding: 1px; border-radius: 3px; color: #161b22; }
.swatch svg { width: 0.85rem; height: 0.85rem; }

.counts { display: flex; gap: 1.1rem; margin: 0 0 0 auto; }
.counts div { display: flex; flex-direction: column-reverse; min-width: 2.6rem; text-align: right; }
.counts dt { margin: 0; font-size: 0.7rem; font-weight: 400; line-height: 1.1; color: var(--muted-foreground); white-space: nowrap; }
.counts dd { margin: 0; font-size: 1rem; line-height: 1.2; font-variant-numeric: tabular-nums; }
.counts div:is(:first-child, :last-child) dd { color: #f0d9a6; }

main > footer { display: grid; grid-template-columns: auto auto; justify-content: space-between; gap: 0.375rem 1rem; padding: 0.35rem 1rem 0.65rem; }
main > footer > .row { --gap: 0.5rem; }
footer input[type="range"] { width: 5.5rem; }
.history { display: flex; gap: var(--gap); }
.kept { display: grid; grid-template-columns: minmax(0, 1fr) auto; max-width: 20rem; }
.kept > :first-child { white-space: pre-wrap; overflow-wrap: anywhere; }
.screw { min-width: 9.5rem; }
dialog h2:focus { outline: none; }
.rate { min-width: 5.2rem; font-size: 0.8rem; }

/* The handful's width is fixed, so that no control moves when its number changes. */
.segmented button.handful { width: 3.2em; gap: 0.1em; padding-inline: 0; color: #f0d9a6; }
.segmented .handful svg { display: block; width: 0.9em; height: 0.9em; }
.handfuls { display: grid; grid-template: repeat(5, auto) / repeat(4, 2.75rem); grid-auto-flow: column; }
.handfuls button { justify-content: center; }
.handfuls button::after { display: none; }
.handfuls [aria-checked="true"] { color: #161b22; background: #f0d9a6; }

.hint { margin: 0; font-size: 0.9rem; line-height: 1.1; color: var(--muted-foreground); }
.hint strong { font-weight: 500; color: #ffd75e; }
.toasts { --toasts-inset: auto 1rem 9.5rem auto; }

/* These may hold a name that has no spaces in it. */
.toast, dialog.confirm { overflow-wrap: anywhere; }

/* With room for two columns, the drawing tools stand under the other tools. */
@media (width >= 720px), (height < 500px) {
  main > footer > :nth-child(3) { order: 1; }
  main > footer > :is(:nth-child(2), :nth-child(3)) { justify-content: end; }
}

@media (width < 1280px) {
  :is(.segmented, .marbles, .rewind) svg { display: none; }
}

@media (width < 1100px) {
  .counts div:not(:first-child, :nth-child(4), :last-child) { display: none; }
  main > footer { --control-font: 0.875rem; column-gap: 0.3rem; padding-inline: 0.4rem; }
  main > footer > .row { --gap: 0.3rem; }
  main > footer > .row > button:not(.icon), .segmented button { flex: none; min-width: 2.6em; padding-inline: 0.55em; font-size: var(--control-font); }
  main > footer > .row > button.screw { min-width: 10em; }
  footer input[type="range"] { width: 4rem; }
}

@media (width < 900px) {
  .rate { display: none; }
}

@media (width < 720px) {
  main > header { column-gap: 0.5rem; }
  h1 { font-size: min(1.3rem, 5.3vw); }
  .hint { font-size: 0.8rem; }

  /* A notice ends above the top row of cups. */
  .notice { padding: 0.3rem 0.7rem; font-size: 0.8rem; line-height: 1.25; }
}

/* A phone that's held upright. */
@media (width < 720px) and (height >= 500px) {
  main > header { flex-wrap: wrap; }

  /* The hint's height is fixed, so that the wall doesn't move under a finger when its words change. */
  .hint { order: 1; width: 100%; height: 2.3em; }

  /* A toast starts above the controls and the key, or keeps clear of a dialog's buttons. */
  .toasts { --toasts-inset: auto 1rem 18rem auto; }
  :root:has(:modal) .toasts { --toasts-inset: 0.5rem 1rem auto auto; }
  main > footer { --control-font: min(3.75vw, 0.95rem); grid-template-columns: minmax(0, 1fr); }
  main > footer > .row { justify-content: center; }
}

/* The rest is for the smallest phones, where the wall still has to get over half of the height. */
@media (width < 390px) {
  main > header { padding-inline: 0.4rem; }
  h1 { font-size: 4.8vw; }
  .counts { gap: 0.5rem; }
  .history .icon { min-width: 0; width: 2.25rem; }
}

@media (width < 720px) and (height < 620px) {
  main > footer { --control-font: 0.75rem; }
  main > footer > .row > button, .history button { min-height: 0; height: 2.25rem; }
  main > footer .icon { min-width: 0; width: 2.25rem; }
  .segmented button { min-height: 0; height: 1.875rem; }
  footer input[type="range"] { min-height: 0; height: 2.25rem; width: 2.5rem; }
}

@media (width < 720px) and (height < 500px) {
  h1, main > footer > .row > button:not(.icon) svg { display: none; }
  main > footer { --control-font: min(2vw, 0.75rem); }
  main > footer > .row > button.screw { min-width: 8.5em; }
}
