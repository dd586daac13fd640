// The pieces. Each is drawn below the origin, which is where its rope is tied.
import ../pieces { Kind, Piece }
import ../pose { left_arm }

pub view Drawing(kind: Kind) {
  match kind {
    :beam => <Beam left={-200} right={200}/>
    :cell => <Cell/>
    :garden => <Garden/>
    :refectory => <Refectory/>
    :tower => <Tower/>
    :stone => <Stone/>
  }
}

// A beam is drawn here with its own span and knot.
pub view Hung(piece: Piece) {
  if piece.kind == :beam {
    <Beam left={-left_arm(piece)} right={piece.span - left_arm(piece)}/>
  } else {
    <Drawing kind={piece.kind}/>
  }
}

// A bamboo pole, whose ends are at `left` and `right`.
view Beam(left: Int, right: Int) {
  <rect class="bamboo" x={left - 24} y="-15" width={right - left + 48} height="30" rx="15"/>
  <line class="joints" x1={left + 60} x2={right} y1="0" y2="0"/>
  <circle class="timber" cx={left} r="19"/>
  <circle class="timber" cx={right} r="19"/>
  <rect class="vermilion" x="-22" y="-25" width="44" height="50" rx="14"/>
}

// A roof with upturned eaves, which reach `half` to each side.
view Roof(half: Int, top: Int, eaves: Int, ridge: Int) {
  <path d="M {-ridge} {top} Q {-ridge - (half - ridge) / 3} {eaves - 34} {-half - 14} {eaves - 36} Q {-half + 6} {eaves} {-half + 50} {eaves} H {half - 50} Q {half - 6} {eaves} {half + 14} {eaves - 36} Q {ridge + (half - ridge) / 3} {eaves - 34} {ridge} {top} Z"/>
  <rect class="timber" x={-half + 40} y={eaves - 3} width={2 * half - 80} height="13"/>
}

view Walls(half: Int, top: Int, floor: Int) {
  <rect class="wall" x={-half} y={top} width={2 * half} height={floor - top}/>
  <rect class="vermilion" x={-half - 8} y={top} width="16" height={floor - top}/>
  <rect class="vermilion" x={half - 8} y={top} width="16" height={floor - top}/>
}

view Deck(half: Int, floor: Int) {
  <path
    class="dark-timber"
    d="M {-half + 30} {floor + 18} H {half - 30} l -36 22 H {-half + 66} Z"
  />
  <rect class="timber" x={-half} y={floor} width={2 * half} height="20" rx="5"/>
}

view Lantern(x: Int, y: Int) {
  <circle class="halo" cx={x} cy={y + 44} r="70"/>
  <path class="cord" d="M {x} {y} v 26"/>
  <ellipse class="lantern" cx={x} cy={y + 44} rx="17" ry="21"/>
}

view Finial() {
  <circle class="gold" cy="10" r="17"/>
}

view Cell() {
  <Walls half={165} top={130} floor={340}/>
  <circle class="window" cy="212" r="44"/>
  <path class="lattice" d="M -44 212 h 88 M 0 168 v 88"/>
  <g class="slate"><Roof half={200} top={14} eaves={132} ridge={22}/></g>
  <Finial/>
  <Deck half={200} floor={340}/>
}

view Garden() {
  <path class="cord" d="M -262 150 L 0 6 L 262 150"/>
  <path class="bough" d="M -70 340 C -50 280 -100 250 -70 190 M -72 250 C -40 230 -10 225 10 190"/>
  <g class="blossom">
    <circle cx="-120" cy="180" r="48"/>
    <circle cx="-58" cy="140" r="58"/>
    <circle cx="14" cy="172" r="46"/>
  </g>
  <g class="pale-blossom">
    <circle cx="-84" cy="132" r="26"/>
    <circle cx="-130" cy="172" r="17"/>
    <circle cx="4" cy="158" r="20"/>
  </g>
  <path class="canes" d="M 150 340 V 170 M 184 340 V 200 M 118 340 V 225"/>
  <path
    class="leaf"
    d="M 150 200 q 22 -40 58 -34 q -20 32 -58 34 M 150 186 q -16 -40 -52 -40 q 14 34 52 40 M 184 240 q 20 -30 52 -22 q -22 26 -52 22 M 118 256 q -20 -30 -52 -22 q 22 26 52 22"
  />
  <path
    class="leaf"
    d="M -250 340 a 36 40 0 0 1 72 0 a 28 28 0 0 1 56 0 M -10 340 a 32 30 0 0 1 64 0 a 24 20 0 0 1 48 0 M 170 340 a 38 34 0 0 1 76 0"
  />
  <rect class="timber" x="-269" y="144" width="14" height="198" rx="6"/>
  <rect class="timber" x="255" y="144" width="14" height="198" rx="6"/>
  <Lantern x={-190} y={110}/>
  <Finial/>
  <Deck half={280} floor={340}/>
  <rect class="leaf" x="-262" y="334" width="524" height="12" rx="6"/>
  <path class="vines" d="M -200 356 q -14 34 2 66 M -168 356 q 10 22 0 42 M 190 356 q 14 30 -2 56"/>
}

view Refectory() {
  <Walls half={282} top={150} floor={380}/>
  for x in [-180, 0, 180] {
    <rect class="window" x={x - 52} y="190" width="104" height="76" rx="8"/>
    <path class="lattice" d="M {x - 17} 190 v 76 M {x + 17} 190 v 76"/>
  }
  <rect class="timber" x="-230" y="318" width="460" height="14" rx="6"/>
  <path class="timber" d="M -200 330 h 14 v 50 h -14 Z M 186 330 h 14 v 50 h -14 Z"/>
  <g class="vermilion"><Roof half={320} top={24} eaves={152} ridge={150}/></g>
  <rect class="dark-timber" x="-172" y="14" width="344" height="18" rx="9"/>
  <Lantern x={-90} y={160}/>
  <Lantern x={90} y={160}/>
  <Finial/>
  <Deck half={320} floor={380}/>
}

view Tower() {
  <Walls half={165} top={540} floor={900}/>
  <circle class="window" cx="-96" cy="680" r="32"/>
  <circle class="window" cx="96" cy="680" r="32"/>
  <Walls half={150} top={140} floor={420}/>
  <g transform="translate(0 150)">
    <path
      class="bell gold"
      d="M -5 0 h 10 v 14 C 44 18 36 76 56 104 H -56 C -36 76 -44 18 -5 14 Z M -12 104 a 12 12 0 0 0 24 0"
    />
  </g>
  <path class="ladder" d="M -22 560 V 900 M 22 560 V 900"/>
  <path class="rungs" d="M 0 590 V 890"/>
  <g class="jade">
    <Roof half={196} top={10} eaves={142} ridge={10}/>
    <Roof half={200} top={440} eaves={560} ridge={120}/>
  </g>
  <Finial/>
  <Deck half={200} floor={420}/>
  <Deck half={200} floor={900}/>
}

view Stone() {
  <path class="rock" d="M -18 18 L 44 28 L 80 84 L 62 148 L 4 170 L -60 152 L -80 92 L -56 40 Z"/>
  <path class="moss" d="M -56 40 L -18 18 L 44 28 L 58 50 Q 10 40 -16 58 T -68 66 Z"/>
  <path class="lashing" d="M 0 4 C -34 60 -34 120 0 170 C 34 120 34 60 0 4 M -78 98 Q 0 122 78 92"/>
}
