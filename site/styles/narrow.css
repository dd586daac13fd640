/* In a narrow window, the page is one column that scrolls. */

@media (max-width: 1100px) {
  .timeline { --names: 180px; grid-template-columns: 120px minmax(0, 1fr) }
  .heading [role="tablist"] { gap: 6px }
  .heading [role="tab"] { font-size: 12px }
  .dial { font-size: 11px }
  .dial > span { padding-left: 3px }
  .app .legend { padding-left: 0 }
}

@media (max-width: 860px) {
  .app { display: flex; flex-direction: column; gap: 12px; height: auto; padding: 14px 0 24px }
  .side-panel, .lesson { display: contents }
  .app :is(.side-panel, .lesson) > * { margin-inline: 16px }

  /* Only the lesson's words come before the sky. */
  .sky { order: 1 }
  .inspector:has(.setting) { order: 2; position: static; box-shadow: none }
  .advice, .timeline { order: 3 }
  .lesson > :not(h2, .brief, .advice), .lift, .inspector { order: 4 }

  .lesson-tabs { max-width: 360px }
  .sky { height: min(100vw + 100px, 85dvh); min-height: 340px }
  .stage { inset: 6px 0 calc(84px + var(--button-strip)) }
  .land { bottom: 76px; height: 13% }
  .toolbar { bottom: 88px; left: 8px; padding: 0 }
  .toasts { --toasts-inset: auto 16px 16px }

  .tray {
    inset: auto 0 0;
    grid-template-columns: repeat(6, 1fr);
    width: auto;
    max-height: none;
    border-radius: 0;
    box-shadow: none;
  }

  .timeline {
    grid-template: "clock" auto "chart" auto "legend" auto / minmax(0, 1fr);
    padding: 0 9px 0 16px;
    border: 0;
  }

  .clock { display: flex; align-items: center; justify-content: space-between }
  .clock-face .hour { display: flex; align-items: baseline; gap: 8px }
  .clock-face time { font-size: 1.8rem }
  .troubles button { padding-block: 8px }
}

/* A phone gives each lane the whole width, with its name written on it. */
@media (max-width: 560px) {
  .timeline { --names: 0px }
  .lane { position: relative; grid-template-columns: minmax(0, 1fr); line-height: 16px }
  .lane > span { position: absolute; right: 0; padding-right: 4px; color: #241c14; pointer-events: none }
  .lane > svg { height: 16px; margin-bottom: 2px }
  .lane.heading { gap: 4px }
  .dial { font-size: 10.5px }
  .playhead { top: 32px }
}
