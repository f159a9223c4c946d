// The backdrop for Panorama: the big stage, its floodlights, and a stand full of flags.

pub view Savannah(is_cheering: Bool) {
  <rect width="1200" height="330" fill="#0d0b26"/>
  <path d="M 0 120 Q 180 50 380 96 T 800 84 T 1200 104 V 270 H 0 Z" fill="#1b1745"/>
  <g class.cheering={is_cheering}>
    for row in 0..5 {
      <g class="crowd" style.animation-delay="{row * -130}ms">
        for n in 0..48 {
          <Fan x={n * 26 + row * 9 % 26 - 10} y={152 + row * 22} n={n * 7 + row * 11}/>
        }
      </g>
    }
  </g>
  <rect y="140" width="1200" height="122" fill="#0d0b26" opacity="0.45"/>
  for x in [70, 330, 870, 1130] {
    <path d="M {x} 44 L {x + (600 - x) / 2 - 150} 330 h 300 Z" fill="#fff3c9" opacity="0.08"/>
    <circle cx={x} cy="48" r="40" fill="url(#lamplight)"/>
    <rect x={x - 15} y="42" width="30" height="12" rx="4" fill="#fff8e0"/>
  }
  <rect y="258" width="1200" height="72" fill="#3b2f5c"/>
  <path d="M 0 258 H 1200" stroke="#d8343f" stroke-width="8"/>
  <ellipse cx="610" cy="296" rx="560" ry="56" fill="url(#lamplight)"/>
  <text x="600" y="66">"PANORAMA"</text>
}

// Now and then a fan waves the flag of Trinidad and Tobago.
view Fan(x: Int, y: Int, n: Int) {
  <g transform="translate({x} {y + n % 5})">
    <path d="M -11 26 v -12 a 11 9 0 0 1 22 0 v 12 Z" fill="hsl({n * 53 % 360} 55% 48%)"/>
    <circle r="6" fill="hsl(24 45% {24 + n % 4 * 7}%)"/>
    if n % 13 == 0 {
      <path d="M 9 8 V -26" stroke="#ddd"/>
      <rect x="9" y="-26" width="22" height="14" fill="#e0303c"/>
      <path d="M 9 -26 h 7 l 15 14 h -7 Z" fill="#111" stroke="#fff"/>
    }
  </g>
}
