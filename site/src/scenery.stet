// The sky, the houses and the lawn. None of it takes part in the rules.
import ./yard { ground, left_wall, right_wall }
import ./yard_plan { Sky }

// app.css has the same shape, as --picture-shape.
pub const width: Int = right_wall + left_wall
pub const height = 800

// Each sky has its sun somewhere else, and at night the moon stands in for it.
table sun_place(sky: Sky) -> (Int, Int) {
  :morning   => (850, 190)
  :noon      => (860, 68)
  :afternoon => (300, 60)
  :sunset    => (185, 665)
  :night     => (500, 55)
}

pub view Scenery(sky: Sky) {
  <defs>
    <linearGradient id="sky" x2="0" y2="1">
      <stop class="sky-top" offset="0"/>
      <stop class="sky-middle" offset="0.58"/>
      <stop class="sky-bottom" offset="0.9"/>
    </linearGradient>
    <pattern id="bricks" width="72" height="64" patternUnits="userSpaceOnUse">
      <path class="brick" d="M6 6h22v8H6z M17 17h22v8H17z M46 44h22v8H46z"/>
    </pattern>
    <pattern id="tufts" width="130" height="44" patternUnits="userSpaceOnUse">
      <path class="tuft" d="M20 16l-3-7m3 7v-9m0 9l4-7 M90 38l-3-7m3 7v-9m0 9l4-7"/>
    </pattern>
  </defs>
  <rect width={width} height={height} fill="url(#sky)"/>
  if sky == :night { <NightStars/> }
  <path class="far-hill" d="M0 640Q170 560 380 625T760 610T1080 600V740H0Z"/>
  <Sun sky={sky}/>
  <Village/>
  <rect class="lawn" y={ground} width={width} height={height - ground}/>
  <rect y={ground} width={width} height={height - ground} fill="url(#tufts)"/>
  <g class="left-house"><House/></g>
  <g class="right-house" transform="translate({width} 0) scale(-1 1)"><House/></g>
}

view Sun(sky: Sky) {
  (x, y) = sun_place(sky)

  <g class="sun" transform="translate({x} {y})">
    <circle r="66" opacity="0.12"/>
    <circle r="46" opacity="0.2"/>
    if sky == :night {
      <path d="M8-29A30 30 0 1 0 27 13A24 24 0 0 1 8-29Z"/>
    } else {
      <circle r="30"/>
    }
  </g>
}

view NightStars() {
  for i in 1..=60 {
    <circle class="star" cx={i * i * 137 % width} cy={i * 211 % 560} r={F64(2 + i % 3) * 0.45}/>
  }
}

view Village() {
  <g class="near-hill">
    <path d="M0 670Q220 690 430 665T820 670T1080 650V740H0Z"/>
    <path d="M250 685v-42l16-15 16 15v8h10v-34l9-34 9 34v30h26l10 14v24z"/>
    <path d="M720 675v-28l18-14 18 14v28z"/>
    <ellipse cx="785" cy="645" rx="13" ry="36"/>
    <ellipse cx="812" cy="655" rx="11" ry="27"/>
  </g>
  <path class="fence-rail" d="M0 706H{width}M0 721H{width}"/>
  <path class="fence" d="M0 714H{width}"/>
}

view House() {
  <rect class="roof" x="22" y="14" width="24" height="60" rx="2"/>
  <rect class="wall" y="85" width={left_wall} height={ground - 75}/>
  <rect y="85" width={left_wall} height={ground - 75} fill="url(#bricks)"/>
  <rect class="brick" x={left_wall - 8} y="85" width="8" height={ground - 75}/>
  <path class="roof" d="M0 34L{left_wall + 14} 86v10H0Z"/>
  for floor in 0..4 {
    <g transform="translate(24 {135 + floor * 135})">
      <path class="window" d="M0 70V22a24 22 0 0 1 48 0V70Z M24 0V70 M0 32H48"/>
      <path class="flowers" d="M3 66h.1M14 62h.1M25 66h.1M35 62h.1M45 66h.1"/>
      <rect class="roof" x="-6" y="68" width="60" height="11" rx="2"/>
    </g>
  }
}
