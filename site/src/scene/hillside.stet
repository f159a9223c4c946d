// The yard at dusk, with the hill on one side and the lights of town far below on the other.

data House { x: Int, y: Int, paint: Literal }

const houses = [
  House { x: 18, y: 92, paint: "#7c4a78" },
  House { x: 92, y: 108, paint: "#3f6b7c" },
  House { x: 168, y: 132, paint: "#8a5a4a" },
  House { x: 44, y: 146, paint: "#4f7460" },
  House { x: 246, y: 156, paint: "#6a4d8c" },
  House { x: 122, y: 166, paint: "#93506a" },
]

// The gradients that every backdrop may use.
pub view Lighting() {
  <defs>
    <linearGradient id="dusk" x2="0" y2="1">
      <stop offset="0" stop-color="#15123a"/>
      <stop offset="0.38" stop-color="#4b2468"/>
      <stop offset="0.68" stop-color="#c2486a"/>
      <stop offset="0.9" stop-color="#ffab5e"/>
    </linearGradient>
    <radialGradient id="lamplight">
      <stop offset="0" stop-color="#ffd98a" stop-opacity="0.55"/>
      <stop offset="1" stop-color="#ffd98a" stop-opacity="0"/>
    </radialGradient>
  </defs>
}

pub view Sky() {
  <rect width="1200" height="220" fill="url(#dusk)"/>
  for n in 0..46 {
    <circle
      cx={n * n * 53 % 1200}
      cy={n * 37 % 84 + 32}
      r={if n % 5 == 0 { 1.3 } else { 0.8 }}
      fill="#fff"
      opacity="0.6"
    />
  }
  <path d="M 1032 82 a 15 15 0 1 0 19 19 a 14 14 0 0 1 -19 -19" fill="#fff1c9"/>
}

pub view Hillside() {
  <Sky/>
  <rect x="600" y="178" width="600" height="60" fill="#53306b"/>
  <path d="M 0 60 Q 150 40 300 104 T 560 138 T 820 186 V 240 H 0 Z" fill="#3a2260"/>
  <path d="M 700 200 Q 900 184 1200 194 V 240 H 700 Z" fill="#261a48"/>
  for n in 0..70 {
    <circle cx={790 + n * n * 31 % 410} cy={196 + n * 7 % 24} r="1.1" fill="#ffd98a"/>
  }
  <path d="M 0 104 Q 130 104 270 166 T 560 216 V 240 H 0 Z" fill="#211a45"/>
  for house in houses key house.x { <Cottage house={house}/> }
  <Fence/>
  <rect y="262" width="1200" height="68" fill="#30243f"/>
  <ellipse cx="610" cy="292" rx="520" ry="52" fill="url(#lamplight)"/>
  <Palm x={1128} lean={-6}/>
  <Palm x={1178} lean={7}/>
  <Drums/>
  <Bulbs/>
}

view Cottage(house: House) {
  <g transform="translate({house.x} {house.y})">
    <path d="M 4 22 v 14 M 40 22 v 22" stroke="#151030" stroke-width="2"/>
    <rect width="44" height="24" fill={house.paint}/>
    <path d="M -5 1 L 22 -14 L 49 1 Z" fill="#171233"/>
    <path d="M 7 7 h 9 v 9 h -9 Z M 28 7 h 9 v 9 h -9 Z" fill="#ffd479"/>
  </g>
}

// Sheets of galvanize, in whatever paint was left over.
view Fence() {
  for n in 0..20 {
    top = 212 + n * 5 % 7
    <rect
      x={n * 60}
      y={top}
      width="60"
      height={264 - top}
      fill="hsl({190 + n * 47 % 150} 26% 25%)"
    />
    for rib in 0..6 {
      <rect x={n * 60 + rib * 10} y={top} width="3" height={264 - top} opacity="0.2"/>
    }
  }
}

view Palm(x: Int, lean: Int) {
  <g transform="translate({x} 268) rotate({lean})" fill="#120e2a">
    <path d="M -6 0 Q 4 -80 -3 -160 h 6 Q 13 -80 6 0 Z"/>
    for turn in [-200, -165, -125, -80, -40, -5, 28] {
      <path d="M 0 0 Q 34 -20 68 10 Q 34 -5 0 3 Z" transform="translate(0 -160) rotate({turn})"/>
    }
  </g>
}

// Oil drums that are waiting to be made into pans.
view Drums() {
  for (x, y) in [(58, 258), (98, 258), (78, 208)] key x {
    <g transform="translate({x} {y})">
      <rect width="38" height="50" rx="3" fill="hsl({x * 9} 38% 32%)"/>
      <path d="M 0 2 h 38 M 0 17 h 38 M 0 33 h 38" stroke="#151030" stroke-width="2" opacity="0.5"/>
    </g>
  }
}

view Bulbs() {
  for swag in 0..3 {
    <path d="M {swag * 400} 34 q 200 48 400 0" fill="none" stroke="#0e0b24" stroke-width="1.5"/>
    for n in 1..8 {
      (x, y) = (swag * 400 + n * 50, 38 + 96 * n * (8 - n) / 64)
      <circle cx={x} cy={y} r="16" fill="url(#lamplight)"/>
      <circle cx={x} cy={y} r="4" fill="hsl({[45, 350, 45, 165][(swag + n) % 4]} 100% 76%)"/>
    }
  }
}
