// The whole day as a chart, with a lane for each resident or each bridge, or with its troubles.
import widgets/tabs
import ./clock
import ./controls { ClockFace, PlayButtons, TimeSlider }
import ./hours { Office, clock_time, day_length }
import ./names { activity_text, all_activities, bridge_name, resident_name, stretches_text }
import ./report { Activity, BridgeDiary, Stretch }
import ./sky
import ./swipes { follow_finger }
import ./trouble_list { TroubleList }

table Lanes | title: Str {
  residents | "Residents"
  bridges   | "Bridges"
  troubles  | "Troubles"
}

table color_of(activity: Activity) -> Literal {
  :settled(:garden)    => "#8fc07c"
  :settled(:refectory) => "#f0b64a"
  :settled(:tower)     => "#5cb3b0"
  :settled(_)          => "#c3cbe2"
  :walking             => "#4d4258"
  :waiting             => "#d81f4b"
}

fn percent(minutes: F64) -> F64 { (minutes * 100.0 / F64(day_length)).round_to(2) }

pub view Timeline() {
  var lanes = Lanes.residents

  <section class="timeline" aria-label="The day">
    <div class="clock"><ClockFace/><PlayButtons/></div>
    <div class="chart">
      <div class="sheet" class.is-list={@lanes == :troubles}>
        <div class="lane heading">
          <tabs.Tabs
            id="lanes"
            aria-label="Chart"
            items={Lanes.all}
            selected={@lanes}
            on.select={@lanes = value}
          >
            view label(choice) { {choice.title} }
          </tabs.Tabs>
          <Dial/>
        </div>
        <tabs.Panel id="lanes" class="lanes">
          match @lanes {
            :residents => <ResidentLanes/>
            :bridges => <BridgeLanes/>
            :troubles => <TroubleList/>
          }
        </tabs.Panel>
        <div class="playhead"><div style.left="{percent(clock.time)}%"></div></div>
      </div>
    </div>
    <Legend lanes={@lanes}/>
  </section>
}

view Dial() {
  <div class="dial">
    for office in Office.all {
      <span style.width="{percent(F64(office.ends - office.begins))}%">
        <small>{clock_time(office.begins)}</small>{office.title}
      </span>
    }
    <TimeSlider/>
  </div>
}

view ResidentLanes() {
  if sky.report.diaries.is_empty() {
    <p class="no-lanes">"Hang a cell, and two residents will move in."</p>
  }
  for number, diary in sky.report.diaries key number {
    waits = diary.filter(stretch => stretch.state == :waiting)
    <Lane
      name={resident_name(number)}
      summary={if waits.is_empty() { "never waits" } else { "waits {stretches_text(waits)}" }}
    >
      for at, stretch in diary key at {
        <rect
          x={stretch.from}
          width={stretch.to - stretch.from}
          height="1"
          fill={color_of(stretch.state)}
        />
      }
    </Lane>
  }
}

view BridgeLanes() {
  if sky.report.bridges.is_empty() {
    <p class="no-lanes">"No two doorways come level all day."</p>
  }
  for bridge in sky.report.bridges key bridge.link { <BridgeLane bridge={bridge}/> }
}

view BridgeLane(bridge: BridgeDiary) {
  standing = bridge.stands.filter(stretch => stretch.state)

  <Lane name={bridge_name(sky.mobile, bridge.link)} summary="stands {stretches_text(standing)}">
    for at, stretch in standing key at {
      <rect class="standing" x={stretch.from} width={stretch.to - stretch.from} height="1"/>
    }
    for minute in bridge.crossings { <rect class="crossing" x={minute} width="5" height="1"/> }
  </Lane>
}

// Pressing a lane, or dragging along it, moves the clock there.
view Lane(name: Str, summary: Str, children: view()) {
  live finger = follow_finger(on.tap: seek(value))

  fn seek(event: PointerEvent) {
    clock.stop_at((event.x / event.width * F64(day_length)).round().to_int_clamped())
  }

  <div class="lane">
    <span aria-hidden="true">{name}</span>
    <svg
      viewBox="0 0 {day_length} 1"
      preserveAspectRatio="none"
      role="img"
      aria-label="{name} {summary}"
      on.pointerdown={
        @finger.land(event)
        if not @finger.is_undecided { seek(event) }
      }
      on.pointermove={
        @finger.move(event)
        if not @finger.is_undecided and event.pressure > 0.0 { seek(event) }
      }
      on.pointerup={@finger.lift(event)}
      on.pointercancel={@finger.cancel()}
    >
      children()
    </svg>
  </div>
}

view Legend(lanes: Lanes) {
  <ul class="legend" aria-label="Key">
    match lanes {
      :residents => for at, activity in all_activities key at {
        <li><i style.background-color={color_of(activity)}></i>{activity_text(activity)}</li>
      }
      :bridges => {
        <li><i class="standing"></i>"the bridge stands"</li>
        <li><i class="crossing"></i>"someone crosses"</li>
      }
      :troubles => if not trouble_list.listed.is_empty() {
        <li class="line-count">
          <strong>"{trouble_list.listed.size.with_noun("line", "lines")} in all."</strong>
          " Press a line to see it at the closing bell."
        </li>
      }
    }
    <li class="harmony" data-tip="The share of all four offices that the residents keep">
      "Harmony {sky.report.harmony()}%"
    </li>
  </ul>
}
