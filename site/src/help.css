.help { display: grid; grid-template-columns: auto 1fr; align-items: baseline; gap: 7px 14px; margin: 0; font-size: 0.9rem }
dt { display: flex; justify-content: end; gap: 4px }
dd { margin: 0; color: var(--faded); line-height: 1.35 }
kbd { padding: 1px 8px; border: 1px solid var(--brass); border-bottom-width: 3px; background: none; color: var(--cream); font: inherit }
.sample { padding: 1px 8px; border-radius: 12px; background: var(--cream); color: var(--ink); font-size: 0.8rem; font-weight: 700; white-space: nowrap }
.patience { border-radius: 4px; background: linear-gradient(to right, #3d7fb8 60%, var(--seam) 0); color: var(--cream) }
