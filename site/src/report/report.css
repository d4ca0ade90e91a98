.report { max-width: 1240px; margin: 0 auto; padding: 28px clamp(10px, 3vw, 28px) 48px }

header {
  display: flex;
  flex-wrap: wrap;
  justify-content: space-between;
  gap: 16px 32px;
  padding-bottom: 20px;
  border-bottom: 3px double var(--brass);
}
h1 { margin: 0; color: var(--brass); font-size: clamp(1.7rem, 5vw, 2.5rem); outline: none }
.summary { margin: 4px 0 16px; color: var(--cream) }

.takings { display: grid; grid-template-columns: auto 1fr; align-items: center; align-content: start; gap: 0 16px; font-size: 1.9rem }
.total { color: #ffe08a; font: 700 3.4rem/1.1 var(--font-heading) }
.remark, .earlier { grid-column: 1 / -1; max-width: 19rem; margin: 0; color: var(--faded); font-size: 0.95rem }
.earlier { color: var(--cream) }

.losses { display: flex; flex-wrap: wrap; gap: 4px 28px; margin: 16px 0 }
.losses div { display: flex; align-items: baseline; gap: 8px }
dt { color: var(--faded); font-size: 0.9rem }
dd { margin: 0; color: var(--bad); font: 700 1.3rem var(--font-heading) }

.stair-takers ul { display: grid; grid-template-columns: repeat(auto-fill, minmax(min(100%, 18rem), 1fr)); margin: 4px 0 0; padding: 0; list-style: none }
.stair-takers li { margin: 0; font-size: 0.9rem }

.legend { margin: 16px 0; color: var(--faded); font-size: 0.9rem }

ol {
  display: grid;
  grid-template-columns: repeat(auto-fill, minmax(min(100%, 520px), 1fr));
  gap: 14px;
  margin: 0;
  padding: 0;
  list-style: none;
}

.approach {
  display: grid;
  grid-template-columns: minmax(0, 1fr) clamp(112px, 34%, 200px);
  gap: 10px;
  margin: 0;
  padding: 12px 10px 10px 14px;
  border-radius: 6px;
  background: var(--cream);
  color: #2a2417;
  break-inside: avoid;
}
h2 { margin: 0; font-size: 1.2rem }
.facts { margin: 0 0 4px; color: #6b6048; font-size: 0.8rem }

.earnings { display: grid; align-content: start; gap: 6px; padding-left: 10px; border-left: 1px dashed #a89970 }
.tip { color: #1c6641; font: 700 2rem/1 var(--font-heading) }
.earnings p { display: grid; margin: 0; font-size: 0.78rem; line-height: 1.3 }
.lost { color: #8f3423 }
.lost.nothing { color: #6b6048 }
.receipt { display: flex; align-items: start; gap: 7px }
.receipt svg { flex: none; width: 44px; border-radius: 4px; background: #6f9a90 }

@media (max-width: 560px) {
  .receipt svg { display: none }
}
