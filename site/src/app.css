.workplace {
  --lever-height: clamp(220px, 42dvh, 380px);
  display: grid;
  grid-template: "stage controls" minmax(0, 1fr) / minmax(0, 1fr) 350px;
  height: 100dvh;
  background: var(--lacquer);
}

.stage { grid-area: stage; position: relative; min-height: 0 }
