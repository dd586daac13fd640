/* In a narrow window, the page is one column that scrolls. */

@media (max-width: 1180px) {
  .timeline { --names: 180px; grid-template-columns: 120px minmax(0, 1fr) }
  .heading [role="tablist"] { gap: 6px }
  .heading [role="tab"] { font-size: 12px }
  .dial { font-size: 11px }
  .dial > span { padding-left: 3px }
  .app .legend { padding-left: 0 }
}

@media (max-width: 860px) {
  .app { display: flex; flex-direction: column; gap: 12px; height: auto; padding: 14px 0 24px }
  .side-panel, .lesson { display: contents }
  .app :is(.side-panel, .lesson) > * { margin-inline: 16px }

  /* The browser would scroll to keep what's below the settings still as they open, and move the sky. */
  .app { overflow-anchor: none }

  /* Only the lesson's words come before the sky. */
  .sky { order: 1 }
  .inspector:has(.setting) { order: 2; position: static; box-shadow: none }
  .advice, .timeline { order: 3 }
  .lesson > :not(h2, .brief, .advice), .lift, .inspector { order: 4 }

  .lesson-tabs { max-width: 360px }
  .sky { height: min(100vw + 100px, 85dvh); min-height: 340px }
  .stage { inset: 6px 0 calc(84px + var(--button-strip)) }
  .land { bottom: 76px; height: 13% }
  .toasts { --toasts-inset: auto 16px 16px }

  /* The toolbar's buttons get narrower where they would reach the zoom buttons. */
  .toolbar { bottom: 88px; left: 8px; max-width: calc(100% - 126px); padding: 0 }
  .toolbar > button { flex-shrink: 1; min-width: 0; padding-inline: 0 }

  .tray {
    inset: auto 0 0;
    grid-template-columns: repeat(6, minmax(0, 1fr));
    width: auto;
    max-height: none;
    border-radius: 0;
    box-shadow: none;
  }

  /* The tray mustn't scroll, since its scrollbar would push it up into the toolbar. */
  .tray button { grid-template-columns: minmax(0, 1fr); font-size: min(12px, 3.3vw); white-space: nowrap }
  .tray .thumbnail { max-width: 100% }

  .timeline {
    grid-template: "clock" auto "chart" auto "legend" auto / minmax(0, 1fr);
    padding: 0 9px 0 16px;
    border: 0;
  }

  .clock { display: flex; align-items: center; justify-content: space-between }
  .clock-face .hour { display: flex; align-items: baseline; gap: 8px }
  .clock-face time { font-size: 1.8rem }
  .troubles button { padding-block: 8px }
}

/* Where a column of names would leave no room for "Meditation", the tabs go above the dial, and
   each lane has the whole width, with its name written on it. */
@media (max-width: 600px), (860px < width <= 1060px) {
  .timeline { --names: 0px }
  .lane { position: relative; grid-template-columns: minmax(0, 1fr) }
  .lane > span { position: absolute; right: 0; padding-right: 4px; color: #241c14; pointer-events: none }
  .dial { font-size: min(10.5px, 2.85vw) }
  .playhead { top: 32px }
}

/* Beside the panel, the tabs' row is taken from the sky. The lanes scroll, and the playhead passes
   behind the tabs. */
@media (860px < width <= 1060px) {
  .timeline { grid-template-rows: 182px auto }
  .thumbnail { height: clamp(20px, (100dvh - 552px) / 6, 40px) }
  .chart { scroll-padding-top: 68px }
  .lane { height: 14px }
  .lane > svg { height: 13px }
  .lane.heading { display: contents }
  .heading [role="tablist"] { position: sticky; z-index: 2; top: 0; padding-bottom: 4px; background: #fbf6ea }
  .dial { position: sticky; z-index: 1; top: 32px; margin-bottom: 5px; box-shadow: 0 5px #fbf6ea }
  .playhead { z-index: 1 }
}

@media (max-width: 600px) {
  .lane { line-height: 16px }
  .lane > svg { height: 16px; margin-bottom: 2px }
  .lane.heading { gap: 4px }
}
