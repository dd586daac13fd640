/* Where the page's parts go. */

body { background: #fbf6ea }

.app {
  display: grid;
  grid-template:
    "sky      side" minmax(0, 1fr)
    "timeline side" auto
    / minmax(0, 1fr) 330px;
  height: 100dvh;
  min-height: 600px;
  background: #fbf6ea;
}

.app :is(h1, h2, h3, p, ul) { margin: 0 }

.sky {
  grid-area: sky;
  position: relative;
  overflow: clip;
  color: #22304d;
}

.sky.is-dark { color: #fffaf0 }

/* The picture stops short of the buttons along the bottom of the sky. */
.stage {
  position: absolute;
  inset: 0 0 var(--button-strip) 90px;
  height: auto;
  --button-strip: 48px;
}

.stage .zoomable-buttons { translate: 0 var(--button-strip) }
.stage .zoomable-frame { overflow: visible }

.monastery {
  width: 100%;
  height: 100%;
  overflow: visible;
  touch-action: none;
}

.side-panel {
  grid-area: side;
  display: flex;
  flex-direction: column;
  gap: 12px;
  padding: 16px 20px;
  overflow-y: auto;
  border-left: 1px solid var(--border);
}

.side-panel > * { flex-shrink: 0 }
