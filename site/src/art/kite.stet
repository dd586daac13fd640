// The kite, which is a paper swallow. Its hook is at the origin.

const wing = "M 0 -560 C 150 -640 330 -665 500 -648 C 700 -626 880 -590 1010 -540"
  + " Q 900 -505 835 -425 Q 720 -445 645 -358 Q 525 -392 438 -305 Q 318 -350 222 -272"
  + " Q 110 -322 0 -262 Z"

pub view Kite(scale: F64) {
  <g class="kite" transform="scale({scale})">
    <clipPath id="wing"><path d={wing}/></clipPath>
    <Half/>
    <g transform="scale(-1 1)"><Half/></g>
    <path
      class="indigo"
      d="M 0 -660 C 70 -600 96 -520 84 -420 Q 66 -300 118 -150 L 0 -252 L -118 -150 Q -66 -300 -84 -420 C -96 -520 -70 -600 0 -660 Z"
    />
    <circle class="gold" cy="-455" r="58"/>
    <circle class="vermilion" cy="-455" r="44"/>
    <circle class="paper" cy="-455" r="17"/>
    <path
      class="paper"
      d="M 0 -610 l 16 30 l -16 30 l -16 -30 Z M 0 -372 l 14 30 l -14 30 l -14 -30 Z"
    />
    <path class="bridle" d="M 0 0 V -252"/>
    <circle class="gold" r="13"/>
  </g>
}

view Half() {
  <path class="bridle" d="M 0 0 L 222 -272 M 0 0 L 438 -305 M 0 0 L 645 -358 M 0 0 L 835 -425"/>
  <g transform="translate(1006 -540)">
    <path
      class="streamer vermilion"
      d="M 0 0 C 50 70 -20 130 34 210 S 30 330 70 400 C 8 340 50 270 14 215 S 26 70 0 0 Z"
    />
  </g>
  <g transform="translate(835 -425)">
    <path
      class="streamer slow gold"
      d="M 0 0 C 40 50 -14 100 26 160 S 24 240 52 290 C 6 245 38 205 10 165 S 20 50 0 0 Z"
    />
  </g>
  <g clip-path="url(#wing)">
    <rect class="indigo" x="-2" y="-700" width="1100" height="500"/>
    <ellipse class="paper" cy="-690" rx="905" ry="430"/>
    <ellipse class="vermilion" cy="-690" rx="875" ry="405"/>
    <ellipse class="gold" cy="-690" rx="470" ry="290"/>
    <ellipse class="paper" cy="-690" rx="440" ry="268"/>
    <path
      class="ribs"
      d="M 0 -560 L 222 -272 M 0 -560 L 438 -305 M 0 -560 L 645 -358 M 0 -560 L 835 -425 M 0 -560 L 1010 -540"
    />
  </g>
  <circle class="paper" cx="600" cy="-520" r="62"/>
  <circle class="indigo" cx="600" cy="-520" r="46"/>
  <circle class="gold" cx="600" cy="-520" r="20"/>
  <path class="spar" d="M 0 -560 C 150 -640 330 -665 500 -648 C 700 -626 880 -590 1010 -540"/>
}
