@import "stet/look";

@palette { color: #a8452a; gray: warm }

:root {
  --font-heading: Georgia, "Liberation Serif", serif;
  --paper: #faf4e6;
  --rule: #e3d7bc;
}

body { margin: 0; background: var(--paper) }

main { display: grid; grid-template-columns: minmax(20rem, 1fr) minmax(20rem, 23rem); height: 100dvh }

.stage { position: relative; container-type: size; min-height: 0; overflow: clip; background: #2a4a49 }
.jar { position: absolute; width: 100%; height: 100%; touch-action: none; cursor: pointer }

.tools {
  position: absolute;
  inset: auto 0 0;
  display: flex;
  gap: 0.5rem;
  align-items: center;
  width: max-content;
  margin-inline: auto;
  padding: 0.6rem 0.4rem;
}

.jar:focus-visible { outline: 3px solid #f1c25f; outline-offset: -3px }

.hint {
  position: absolute;
  top: 0.8rem;
  left: 50%;
  translate: -50%;
  margin: 0;
  padding: 0.25rem 0.9rem;
  border-radius: 1rem;
  background: #12262699;
  color: var(--paper);
  font: italic 1.05rem/1.4 var(--font-heading);
  white-space: nowrap;
  pointer-events: none;
  transition: opacity 0.6s 3s;
}

.hint.faded { opacity: 0; transition: opacity 0.2s }
.keys { margin-top: auto; padding: 0; border: 0 }

.sound { position: absolute; top: 0.7rem; right: 0.7rem; border: 0; background: #0005; color: white }

.tools > button { background: var(--paper); border-color: transparent }
.tools > button:hover { background: white }
.tools > button:focus-visible { outline-color: #f1c25f }
.tools .segmented button { padding-inline: 0.8rem }

.panel {
  background: var(--paper);
  display: flex;
  flex-direction: column;
  gap: 0.85rem;
  padding: 1.1rem 1.4rem;
  overflow-y: auto;
}

.panel > section { padding-top: 0.85rem; border-top: 1px solid var(--rule) }
.panel :is(h1, h2, p, dl, ul) { margin: 0 }
h1 { font-size: 1.4rem; font-style: italic; font-weight: 400 }
.caption { font-size: 0.8rem; color: var(--muted-foreground) }

.settings { display: grid; grid-template-columns: auto 1fr; gap: 0.4rem 0.8rem; align-items: center }
.segmented { display: flex; width: auto; background: #eee4cd }
.segmented button { flex: auto; padding-inline: 0.4rem }

.segmented button[aria-pressed="true"] { background: #2f5452; color: white }

h2 { display: flex; justify-content: space-between; align-items: baseline }
h2 { font: 400 1.2rem/1.3 var(--font-heading) }
h2 span { font: 400 0.9rem var(--font-sans); font-variant-numeric: tabular-nums }

.condition h2 { font-size: 1.65rem; color: var(--primary-text) }
.condition p { min-height: 2lh; font-size: 0.92rem }

.figures { display: grid; grid-template-columns: repeat(3, 1fr); gap: 0 }
.figures dd { margin: 0; font-size: 1.05rem; font-variant-numeric: tabular-nums; white-space: nowrap }
.condition .figures { grid-template-columns: 1.4fr 1fr 1fr 0.8fr }

.dissolved { --hue: #4f9490 }
.trapped { --hue: #d6a040 }
.escaped { --hue: #b5543a }
.bar { display: flex; height: 0.7rem; margin: 0.5rem 0; overflow: hidden; border-radius: 1rem }
.bar span { background: var(--hue) }
.gas dt::before { content: "● " / ""; color: var(--hue) }

.mischief ul { padding: 0.3rem 0 0; list-style: none; font-size: 0.9rem }
.mischief li { position: relative; display: flex; gap: 0.5rem; align-items: center; margin: 0.2rem 0 }
.mischief svg { color: #b3a485; transition: color 0.4s, scale 0.4s }
.done svg { color: var(--primary-text); scale: 1.15 }
.done .deed { color: var(--muted-foreground); text-decoration: line-through #b5543a80 }

.board {
  position: absolute;
  inset: 0.4rem 0.4rem 3.8rem;
  display: flex;
  flex-direction: column;
  box-sizing: border-box;
  max-width: 34rem;
  height: fit-content;
  max-height: calc(100cqh - 4.2rem);
  margin: auto;
  overflow-y: auto;
  border-radius: 0.8rem;
  outline: none;
  background: var(--paper);
  box-shadow: 0 0 0 2px var(--paper), 0 0.4rem 1.6rem #0008;
}

.board > button { position: absolute; top: 0.4rem; left: 0.4rem; background: var(--paper) }
.board > button:focus-visible { outline-color: #f1c25f }
.board canvas { width: 100%; min-height: 5rem; object-fit: contain; background: linear-gradient(#243f3e, #3d6461) }
.board h2 { margin: 0.5rem 0.8rem 0; font-size: 1.5rem; color: var(--primary-text) }
.board p { margin: 0 0.8rem; font-size: 0.92rem }
.board .figures { margin: 0.4rem 0.8rem 0.6rem }
.stage:has(.board) .hint { visibility: hidden }

.loaves { display: grid; grid-template-columns: repeat(6, 1fr); gap: 0.2rem; height: 2.75rem; margin-top: 0.3rem }
.loaves p { grid-column: 1 / -1; align-self: center }
.loaves button { min-width: 0; min-height: 0; padding: 0; border-radius: 0.4rem; background: #2f5452 }
.loaves button:hover { background: #3d6461 }
.loaves canvas { display: block; width: 100%; height: 100%; object-fit: contain }
.loaves .best { grid-column: 6; box-shadow: inset 0 0 0 2px #d6a040 }

/* Where there's room for both, the jar moves over, so that the pour can be seen beside the loaf. */
@container (min-width: 40rem) and (min-aspect-ratio: 1) {
  .board { right: 52%; left: 1rem }
  .stage:has(.board) .jar { width: 148% }
}

@media (width < 40rem), ((max-width: 760px) and (orientation: portrait)) {
  main { display: block; height: auto }
  .stage { height: max(16rem, min(68svh, 140vw)) }
}

@container (max-width: 500px) {
  .tools svg { display: none }
}

@container (max-width: 420px) {
  .tools { gap: 0.3rem }
  .tools > button, .tools .segmented button { padding-inline: 0.55rem }
}
