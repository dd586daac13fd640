/* The clock, and the chart of the day. */

.timeline {
  --names: 204px;
  grid-area: timeline;
  display: grid;
  grid-template:
    "clock chart" 150px
    "clock legend" auto
    / 146px minmax(0, 1fr);
  gap: 4px 12px;
  padding: 8px 16px 8px 18px;
  border-top: 1px solid var(--border);
}

.clock {
  grid-area: clock;
  display: grid;
  align-content: space-between;
  padding-bottom: 4px;
}

.clock-face .hour { display: grid; font: 1.25rem / 1.15 var(--font-heading) }
.clock-face time { font-size: 2.3rem; font-variant-numeric: lining-nums tabular-nums }
.clock-face .roll-call { margin-top: 3px; color: #54473b; font-size: 12px; line-height: 1.3 }
.play-buttons { display: flex; gap: 4px }

.chart { grid-area: chart; overflow: hidden auto; padding-right: 7px; scroll-padding-top: 36px; scrollbar-width: thin }
.sheet { position: relative }
.lanes { margin: 0; padding: 0 }
.lanes .no-lanes { padding: 40px 0 0 var(--names); color: #6b5d4d; text-align: center }

.lane {
  display: grid;
  grid-template-columns: var(--names) minmax(0, 1fr);
  align-items: center;
  font-size: 11.5px;
  line-height: 14px;
}

.lane > span {
  overflow: hidden;
  padding-right: 10px;
  color: #54473b;
  text-align: right;
  text-overflow: ellipsis;
  white-space: nowrap;
}

.lane > svg { width: 100%; height: 11px; border-radius: 2px; background: #efe6d1; cursor: pointer; touch-action: pan-y pinch-zoom }
.standing { fill: #dcb06a; background: #dcb06a }
.crossing { fill: #4d4258; background: #4d4258 }

.troubles { padding: 0; font-size: 12.5px; line-height: 16px; list-style: none }
.troubles li { margin: 0; border-top: 1px solid #eadfc8 }

.troubles button {
  display: grid;
  grid-template-columns: 84px minmax(0, 1fr);
  align-items: start;
  gap: 0;
  width: 100%;
  min-height: 0;
  padding: 3px 4px;
  border-radius: 3px;
  outline-offset: -2px;
}

.troubles strong { color: #9c3522 }
.troubles button:hover { background: #f1e6cf }
.troubles button[aria-current="true"] { background: #fbe2a8 }

.lane.heading { position: sticky; top: 0; padding-bottom: 5px; background: #fbf6ea }
.heading [role="tablist"] { gap: 12px; margin: 0; border: 0; box-shadow: none }
.heading [role="tab"] { min-height: 28px; padding: 0 2px; font-size: 13px }

.dial { position: relative; display: flex; height: 30px; line-height: 14px; font-size: 12.5px }

.dial > span {
  overflow: hidden;
  padding: 1px 0 0 6px;
  border-left: 1px solid #c9b896;
  background: #f3ead5;
  white-space: nowrap;
}

.dial small { display: block; color: #6b5d4d; font-size: 10.5px }

/* The slider lies unseen over the dial, with its thumb centered on the playhead. */
.dial input {
  position: absolute;
  inset: 0 -7px;
  width: calc(100% + 14px);
  height: 100%;
  opacity: 0;
  cursor: ew-resize;
}

.dial input::-webkit-slider-thumb { width: 14px }
.dial input::-moz-range-thumb { width: 14px }
.dial:has(:focus-visible) { outline: 2px solid var(--primary); outline-offset: -2px }

.playhead { position: absolute; inset: 0 0 0 var(--names); pointer-events: none }
.playhead div { position: absolute; height: 100%; margin-left: -1px; border-left: 2px solid #9c3522 }

/* The list has no axis of time, so there the playhead keeps to the dial. */
.is-list .playhead { height: 30px }

.playhead div::before {
  content: "";
  position: absolute;
  left: -8px;
  border: 7px solid transparent;
  border-top: 9px solid #9c3522;
}

.app .legend {
  grid-area: legend;
  display: flex;
  flex-wrap: wrap;
  gap: 0 12px;
  padding: 0 7px 0 var(--names);
  color: #54473b;
  font-size: 11.5px;
  list-style: none;
}

.legend li { display: flex; align-items: center; gap: 4px; margin: 0 }
.legend i { width: 9px; height: 9px; border-radius: 2px }
.legend .harmony { margin-left: auto; color: var(--foreground); font-weight: 600 }
