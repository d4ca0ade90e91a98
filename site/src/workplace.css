.workplace {
  --lever-height: clamp(200px, 42dvh, 400px);
  display: grid;
  grid-template:
    "top top top" auto
    "tower stage controls" auto
    "tower stage manifest" minmax(0, 1fr)
    "tower stage keys" auto
    / 112px minmax(0, 1fr) 360px;
  height: 100dvh;
  background: var(--lacquer);
}

header {
  grid-area: top;
  display: flex;
  align-items: center;
  gap: 22px;
  padding: 6px 14px;
  border-bottom: 3px double var(--brass);
  background: var(--ink);
}
h1 { flex: 1; margin: 0; font-size: 1.3rem; line-height: 1.1 }
h1 span { margin-right: 16px; color: var(--brass); letter-spacing: 0.1em; text-transform: uppercase }
h1 em { font-weight: 400 }
header p { display: flex; align-items: baseline; gap: 8px; margin: 0; white-space: nowrap }
header small { color: var(--faded); font-size: 0.72rem; letter-spacing: 0.12em; text-transform: uppercase }
header b { font-size: 1.15rem; font-variant-numeric: tabular-nums }
header .shift-number { margin-left: 12px; font-family: var(--font-sans); font-weight: 400; white-space: nowrap }
.buttons { display: flex }
.tips { color: #ffe08a }

.stage { grid-area: stage; position: relative; min-height: 0; container-type: size }

.keys { grid-area: keys; display: flex; flex-wrap: wrap; gap: 2px 10px; margin: 0; padding: 8px 14px 12px; color: var(--faded); font-size: 0.85rem }
.keys kbd { border-color: var(--seam); background: var(--ink); color: var(--cream) }

.advice {
  position: absolute;
  inset: auto 12px 12px;
  width: fit-content;
  margin: 0 auto;
  padding: 8px 18px;
  border: 1px solid var(--brass);
  border-radius: 20px;
  background: #0e1a1ae6;
  text-align: center;
}

@media (max-width: 900px) {
  .workplace { --lever-height: clamp(200px, 42dvh, 280px); grid-template-columns: 96px minmax(0, 1fr) 280px }
}

@media (max-width: 760px) and (orientation: portrait) {
  .workplace {
    --lever-height: clamp(190px, 32dvh, 280px);
    grid-template:
      "top top" auto
      "tower stage" minmax(0, 1fr)
      "controls controls" auto
      / 74px minmax(0, 1fr);
  }
  h1 { font-size: 1.05rem }
  header p { display: grid; gap: 0; line-height: 1.15 }
  header b { font-size: 0.95rem }
}

@media (max-width: 760px), (max-height: 500px) {
  .keys { display: none }
  header { gap: 12px; padding: 4px 8px }
  .advice { inset: auto 4px 4px; padding: 4px 10px; border-radius: 10px; font-size: 0.8rem }
}

@media (max-height: 500px) {
  .workplace { --lever-height: calc(100dvh - 170px); grid-template-columns: 96px minmax(0, 1fr) 280px }
}

/* Full house has more to say in the same room. */
@media (max-width: 900px) {
  header:has(.shift-number) h1 span { display: none }
}

@media (max-width: 760px) {
  header:has(.shift-number) { gap: 9px }
  header:has(.shift-number) small { font-size: 0.62rem; letter-spacing: 0 }
  header .shift-number { display: block; margin: 0 }
}
