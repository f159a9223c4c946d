// The backdrop for a gig: a party tent, with its guests on either side.

pub view Marquee() {
  <rect width="1200" height="330" fill="#153a45"/>
  for n in 0..16 {
    <path
      d="M {n * 75} 0 h 75 V 84 a 37.5 24 0 0 1 -75 0 Z"
      fill={if n % 2 == 0 { "#f3e6cc" } else { "#d9565f" }}
    />
  }
  <rect y="262" width="1200" height="68" fill="#54382f"/>
  <ellipse cx="600" cy="230" rx="380" ry="150" fill="url(#lamplight)"/>
  for n in 0..5 {
    <Guest x={50 + n * 62} n={n}/>
    <Guest x={1150 - n * 62} n={n + 1}/>
  }
}

view Guest(x: Int, n: Int) {
  <g transform="translate({x} {300 + n % 2 * 18})" fill="#0b222c">
    <circle cy="-104" r="14"/>
    <path d="M -14 0 L -20 -70 q 0 -18 20 -18 t 20 18 L 14 0 Z"/>
    <path
      d="M 16 -80 l 16 {-8 - n % 3 * 12}"
      stroke="#0b222c"
      stroke-width="8"
      stroke-linecap="round"
    />
  </g>
}
