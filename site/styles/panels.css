/* The lesson, and the panels beside the sky. */

h1 {
  font-size: 1.6rem;
  font-weight: 600;
  line-height: 1.1;
  color: #9c3522;
}

.lesson-tabs {
  display: flex;
  justify-content: space-between;
  gap: 0;
  margin: 0;
  border: 0;
  box-shadow: none;
  overflow: visible;
}

.lesson-tabs [role="tab"] {
  min-height: 0;
  margin: 0;
  padding: 0;
  border: 0;
  border-radius: 50%;
  box-shadow: none;
}

.seal {
  display: grid;
  place-items: center;
  width: 30px;
  height: 30px;
  border: 1px solid #d9cbb0;
  border-radius: 50%;
  color: #5d4a38;
}

.seal.is-passed { border-color: #27794a; background: #d5e9c8; color: #1f5a37 }

[aria-selected="true"] > .seal {
  border-color: var(--primary);
  background: var(--primary);
  color: white;
}

.lesson {
  display: grid;
  gap: 10px;
  margin: 0;
  padding: 0;
}

.app :is(h2, h3) { font: 600 1.3rem var(--font-heading); letter-spacing: 0 }
.app h3 { font-size: 1.15rem }
.brief { color: #54473b; line-height: 1.45 }

.goals { padding: 0; list-style: none }

.goals li {
  display: flex;
  align-items: center;
  gap: 8px;
  margin: 0;
  padding: 3px 0;
  border-top: 1px solid #eadfc8;
}

.goals [role="img"] { display: flex; color: #a08e74 }
.goals .is-met [role="img"] { color: #27794a }

.goals .figure {
  margin-left: auto;
  color: #b3123a;
  font-variant-numeric: tabular-nums;
  white-space: nowrap;
}

.goals .is-met .figure { color: #6b5d4d }

.lesson > .link { justify-self: start }

.advice { display: grid; justify-items: start; font-size: 13px }
.advice .row { --gap: 8px; flex-wrap: nowrap; width: 100% }
.advice .row button { background: #f3ead5 }
.advice .row button:hover { background: #eadfc8 }
.advice progress { flex: 1; min-width: 0; height: 6px }
.advice small { color: #54473b; font-variant-numeric: tabular-nums; white-space: nowrap }
.advice ul { padding-left: 18px }
.advice li { margin: 0 }
.advice > .primary { margin-top: 8px }

/* Its edge has the color of the outline round the piece. */
.advice [role="status"]:has(:where(p:not(.sr-only))) { margin-top: 8px; padding-left: 10px; border-left: 4px solid #d9cbb0 }
.advice [role="status"]:has(p > strong) { border-color: #00c2a8 }

.passed {
  display: grid;
  gap: 6px;
  padding: 10px 12px 12px;
  border-radius: var(--radius);
  background: #e5f0dc;
  color: #1f5a37;
}

.passed strong { font: 600 1.15rem var(--font-heading) }

.tray, .toolbar, .prompt {
  position: absolute;
  z-index: 1;
  border-radius: 12px;
  background: #fbf6eaf0;
  box-shadow: 0 2px 12px #1d215026;
  color: var(--foreground);
}

.tray {
  top: 12px;
  left: 12px;
  display: grid;
  width: 78px;
  max-height: calc(100% - 76px);
  padding: 4px;
  overflow-y: auto;
  scrollbar-width: thin;
}

.tray button {
  display: grid;
  justify-items: center;
  gap: 0;
  padding: 5px 0 4px;
  border-radius: 9px;
  font-size: 12px;
  line-height: 1.2;
}

.tray button:hover { background: #f1e6cf }
.tray button[aria-pressed="true"] { background: #fbe2a8; box-shadow: inset 0 0 0 2px var(--primary) }
.tray small { color: #6b5d4d; font-size: 11px }
.tray .is-too-heavy .thumbnail { filter: grayscale(0.8); opacity: 0.55 }
.tray .is-too-heavy small { text-decoration: line-through }
.thumbnail { --night: 0; width: 56px; height: clamp(20px, (100dvh - 510px) / 6, 40px) }

.toolbar {
  bottom: 12px;
  left: 12px;
  display: flex;
  padding: 3px;
}

.prompt {
  top: 12px;
  left: 50%;
  display: flex;
  align-items: center;
  gap: 12px;
  width: max-content;
  max-width: calc(100% - 24px);
  padding: 6px 6px 6px 14px;
  translate: -50%;
}

.lift p {
  display: flex;
  justify-content: space-between;
  color: #54473b;
  font-size: 13px;
}

.lift progress { display: block; width: 100%; height: 6px; margin-top: 4px }

.toasts { --toasts-inset: 16px 346px auto auto }

/* In a short window, the settings stay in view and the lesson scrolls behind them. */
.inspector:has(.setting) { position: sticky; bottom: -4px; box-shadow: 0 0 0 8px #fbf6ea }

.inspector {
  display: grid;
  gap: 6px;
  padding: 10px 12px 12px;
  border-radius: 10px;
  background: #f3ead5;
}

.inspector header { display: flex; align-items: center; justify-content: space-between }
.inspector .row { --gap: 8px; margin-top: 2px }
.inspector .row button { background: #fffaf0 }
.reading { color: #54473b; font-size: 13px; font-variant-numeric: tabular-nums }

.setting {
  display: grid;
  grid-template-columns: 38px 1fr 46px;
  align-items: center;
  gap: 8px;
  margin: 0;
}

.setting > * { grid-column: auto }
.setting input { width: 100%; height: 26px; min-height: 0; min-width: 0 }
.setting output { text-align: right; font-variant-numeric: tabular-nums }

.hints { display: grid; gap: 8px; padding: 0; color: #54473b; font-size: 13px; list-style: none }
.hints li { display: flex; gap: 10px; margin: 0 }
.hints svg { flex: none; margin-top: 2px; color: #9c3522 }

dialog { background: #fbf6ea }
.help { width: min(780px, 100vw - 32px); max-width: none }
.help h2 { outline: none }
.help .columns { --column-width: 280px; margin: 14px 0 }
