/* Where the page's parts go. */

.app {
  display: grid;
  grid-template-rows: 1fr auto;
  height: 100dvh;
}

.sky {
  position: relative;
  overflow: hidden;
  color: #22304d;
}

.sky.is-dark {
  color: #fffaf0;
}

.stage {
  position: absolute;
  inset: 0;
}

.monastery {
  width: 100%;
  height: 100%;
  overflow: visible;
}

.clock-face {
  position: absolute;
  top: 14px;
  right: 18px;
  text-align: right;
  pointer-events: none;
}

.clock-face .hour {
  display: flex;
  flex-direction: row-reverse;
  align-items: baseline;
  gap: 10px;
  font: 1.25rem var(--font-heading);
}

.clock-face time {
  font-size: 1.9rem;
  font-variant-numeric: lining-nums tabular-nums;
}
