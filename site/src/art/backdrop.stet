// All that's behind the monastery: the sun and moon, the stars, and the land far below.
import ../daylight { Color, Light, arc_position }

pub view Backdrop(light: Light, time: F64) {
  <svg class="backdrop" aria-hidden="true">
    <linearGradient id="air" x2="0" y2="1">
      <Stop offset={0.0} color={light.zenith}/>
      <Stop offset={0.5} color={light.middle()}/>
      <Stop offset={0.92} color={light.horizon}/>
    </linearGradient>
    <radialGradient id="glow">
      <stop offset="0.2" stop-color="#fff6d8" stop-opacity="0.7"/>
      <stop offset="1" stop-color="#fff6d8" stop-opacity="0"/>
    </radialGradient>
    <rect width="100%" height="100%" fill="url(#air)"/>
    <Stars/>
    if arc_position(time, 1370.0, 810.0) is some((x, y)) {
      <circle cx="{x}%" cy="{y}%" r="120" fill="url(#glow)"/>
      <circle class="sun" cx="{x}%" cy="{y}%" r="32"/>
    }
    if arc_position(time, 830.0, 1380.0) is some((x, y)) {
      <circle cx="{x}%" cy="{y}%" r="70" fill="url(#glow)" opacity="0.4"/>
      <circle class="moon" cx="{x}%" cy="{y}%" r="22"/>
    }
  </svg>
  <Land/>
  for cloud in 1..=4 {
    <svg class="cloud cloud-{cloud}" viewBox="0 0 240 60" aria-hidden="true">
      <path d="M 14 58 a 13 13 0 0 1 2 -26 h 22 a 22 22 0 0 1 38 -12 a 28 28 0 0 1 52 6 a 18 18 0 0 1 30 10 h 30 a 7 7 0 0 1 0 14 h 44 a 4 4 0 0 1 0 8 Z"/>
    </svg>
  }
}

view Stop(offset: F64, color: Color) {
  <stop
    offset={offset}
    stop-color="rgb({color.red.round()} {color.green.round()} {color.blue.round()})"
  />
}

// Squaring each star's number scatters them, with no need for random numbers.
view Stars() {
  <g class="stars">
    for star in 1..=70 {
      <circle
        cx="{(star * star * 37 + star * 11) % 101}%"
        cy="{(star * star * 17 + star * 29) % 79}%"
        r={0.6 + F64(star % 4) * 0.3}
      />
    }
  </g>
}

view Land() {
  <svg class="land" viewBox="0 0 1600 260" preserveAspectRatio="none" aria-hidden="true">
    <path
      class="far-peaks"
      d="M 0 260 V 170 l 90 -50 l 60 30 l 110 -100 l 70 70 l 50 -24 l 130 100 l 120 -40 l 110 50 l 150 -60 l 90 44 l 130 -90 l 60 36 l 100 -106 l 90 96 l 60 -30 l 180 90 V 260 Z"
    />
    <path
      class="near-peaks"
      d="M 0 260 V 200 l 150 -20 l 120 30 l 110 -66 l 60 40 l 150 60 l 350 -10 l 130 -30 l 110 -70 l 80 62 l 70 -26 l 120 50 l 150 -70 V 260 Z"
    />
    <path
      class="far-mist"
      d="M 0 260 V 212 q 60 -36 130 -6 q 70 -30 150 4 q 80 -26 150 2 q 90 -40 190 -6 q 70 -28 160 0 q 80 -30 170 2 q 90 -24 160 4 q 80 -34 170 -4 q 70 -26 150 0 q 90 -32 170 2 V 260 Z"
    />
    <path
      class="near-mist"
      d="M 0 260 V 240 q 100 -30 200 0 q 80 -24 170 2 q 110 -34 220 -2 q 90 -22 180 4 q 100 -32 210 -4 q 90 -22 180 2 q 110 -30 230 0 q 100 -24 210 0 V 260 Z"
    />
  </svg>
}
