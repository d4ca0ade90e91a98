.front {
  display: grid;
  grid-template:
    "poster ." minmax(16px, 1fr)
    "poster title" auto
    "poster shifts" auto
    "poster help" auto
    "poster ." minmax(16px, 1fr)
    / minmax(0, 1fr) minmax(0, 600px);
  min-height: 100dvh;
}
.poster { grid-area: poster; border-right: 3px double var(--brass); container-type: size }

hgroup { grid-area: title; padding: 0 32px }
h1 { margin: 0; color: var(--brass); font-size: clamp(1.9rem, 4vw, 3.1rem); letter-spacing: 0.07em; line-height: 1.1; text-transform: uppercase }
hgroup p { margin: 8px 0 0; color: var(--cream); font: italic 1.2rem/1.35 var(--font-heading) }

ol { grid-area: shifts; display: grid; gap: 8px; margin: 0; padding: 20px 32px; list-style: none }
li { margin: 0 }
footer { grid-area: help; padding: 0 32px }

.choice, .endless {
  display: grid;
  grid-template-columns: auto 1fr auto;
  align-items: center;
  gap: 14px;
  width: 100%;
  padding: 8px 14px 8px 8px;
  border: 1px solid var(--seam);
  border-radius: 10px;
  background: var(--lacquer);
  text-align: start;
}
.choice:hover, .choice.next { border-color: var(--brass) }
.choice:hover { background: var(--seam) }
b { font: 700 1.2rem var(--font-heading) }
small { display: block; color: var(--faded); font-size: 0.8rem; line-height: 1.3 }

.hour {
  display: grid;
  align-items: end;
  width: 54px;
  height: 58px;
  border-radius: 27px 27px 4px 4px;
  background: linear-gradient(var(--sky-high), var(--sky-low) 70%);
  font-size: 0.75rem;
  text-align: center;
}
.hour span { background: var(--ink) }
.record { display: grid; justify-items: end; white-space: nowrap }
.start { padding: 7px 16px; border-radius: 6px; background: var(--brass); color: var(--ink); font-weight: 700 }

.endless { row-gap: 6px; max-width: none }
.entry { grid-column: 2 / -1; display: flex; flex-wrap: wrap; align-items: center; gap: 4px 8px }
.entry label { display: flex; align-items: center; gap: 8px; color: var(--faded); font-size: 0.8rem }
.entry input { width: 6.8rem; font-variant-numeric: tabular-nums }
.entry p { flex-basis: 100%; margin: 0; color: var(--bad); font-size: 0.85rem }

@media (max-width: 900px) {
  .front { grid-template: "title" auto "poster" 300px "shifts" auto "help" 1fr / minmax(0, 1fr) }
  .poster { border: solid var(--brass); border-width: 1px 0 }
  hgroup, ol, footer { padding: 14px }
  hgroup p { font-size: 1.05rem }
  .entry { grid-column: 1 / -1 }
}
