// All that never changes: the night, the street, and the shell of the house.
import ../rules/house { Flat }
import ./furniture { Furniture }
import ./layout { Point, floor_y, outer_wall, roof_y, stair_wall, street_y }

pub view Night() {
  <defs>
    <linearGradient id="night" x1="0" y1="0" x2="0" y2="800" gradientUnits="userSpaceOnUse">
      <stop offset="0" stop-color="#16213f"/>
      <stop offset="0.6" stop-color="#2c3763"/>
      <stop offset="1" stop-color="#5d4a72"/>
    </linearGradient>
    <pattern id="stars" width="310" height="190" patternUnits="userSpaceOnUse">
      <path
        class="stars"
        d="M 20 30 h 0 M 130 70 h 0 M 250 22 h 0 M 200 150 h 0 M 70 128 h 0 M 290 104 h 0"
      />
    </pattern>
    <pattern id="skyline" y="492" width="430" height="300" patternUnits="userSpaceOnUse">
      <path
        class="skyline"
        d="M 0 300 V 120 h 60 V 60 h 70 V 150 h 50 V 20 h 64 V 100 h 80 V 170 h 46 V 80 h 60 V 300 Z"
      />
      <path
        class="far-lights"
        d="M 80 90 h 7 M 104 140 h 7 M 198 60 h 7 M 220 130 h 7 M 280 150 h 7 M 24 190 h 7 M 394 120 h 7"
      />
    </pattern>
  </defs>
  <rect x="-2000" y="-1000" width="4000" height="1800" fill="url(#night)"/>
  <rect x="-2000" y="-1000" width="4000" height="1450" fill="url(#stars)"/>
  <path class="moon" d="M -500 22 a 22 22 0 1 0 24 30 a 19 19 0 0 1 -24 -30 Z"/>
  <rect x="-2000" y="492" width="4000" height="300" fill="url(#skyline)"/>
  <rect class="road" x="-2000" y={street_y} width="4000" height="1000"/>
  <rect class="pavement" x="-2000" y={street_y} width="4000" height="14"/>
}

// The back walls, and what stands against them.
pub view Interior() {
  <pattern id="bricks" width="36" height="22" patternUnits="userSpaceOnUse">
    <rect class="stone" width="36" height="22"/>
    <path class="mortar" d="M 0 0.5 h 36 M 0 11.5 h 36 M 6 0 v 11 M 24 11 v 11"/>
  </pattern>
  <rect class="cut" x={-outer_wall} y={roof_y} width={2.0 * outer_wall} height={street_y - roof_y}/>
  <rect fill="url(#bricks)" x="-452" y={floor_y(1)} width="904" height={street_y - floor_y(1)}/>
  <rect
    class="well"
    x={-stair_wall}
    y={roof_y}
    width={2.0 * stair_wall}
    height={street_y - roof_y}
  />
  for flat in house.flats key flat.name() { <Furniture flat={flat}/> }
  <Flight from={Point(14.0, street_y)} to={layout.landing(1)}/>
  for floor in 1..=house.top_floor {
    <text class="floor-number" x={-layout.landing(floor).x * 0.84} y={floor_y(floor) - 20.0}>
      "{floor}"
    </text>
    if floor < house.top_floor {
      <Flight from={layout.landing(floor)} to={layout.landing(floor + 1)}/>
    }
  }
  <path class="rungs" d="M -10 {floor_y(6)} V {roof_y} m 20 0 V {floor_y(6)}"/>
  <path class="rungs treads" d="M 0 {floor_y(6) - 8.0} V {roof_y}"/>
}

view Flight(from: Point, to: Point) {
  live steps = " v {(to.y - from.y) / 10.0} h {(to.x - from.x) / 10.0}".repeat(10)

  <path
    class="flight"
    d="M {from.text()}{@steps} v 8 L {from.x + (to.x - from.x) / 12.0} {from.y} Z"
  />
  <path class="banister" d="M {from.text()} v -30 L {to.moved(0.0, -30.0).text()} v 30"/>
}

// The walls and floors that the cutaway slices through. They're drawn over the smoke.
pub view Structure() {
  for flat in house.flats key flat.name() {
    <g transform={layout.flat_transform(flat)}>
      <path class="cut" d="M 72 0 H 248 v 8 H 72 Z M 264 0 H 452 v 8 H 264 Z"/>
      if flat.floor == 1 { <path class="cut" d="M 247 0 h 18 v 8 h -18 Z"/> }
      <path
        class="cut"
        d="M 72 -97 h 8 v 25 h -8 Z M 152 -97 h 8 v 25 h -8 Z M 292 -97 h 8 v 25 h -8 Z"
      />
      <path class="cut brick" d="M 441 -97 h 11 v 19 h -11 Z M 441 -22 h 11 v 23 h -11 Z"/>
      <path class="landing" d="M 0 0 H 72 v 4 H 0 Z"/>
      if flat.floor > 1 { <path class="grille" d="M 252 0 v 8 m 4 0 v -8 m 4 0 v 8"/> }
    </g>
    if flat.has_escape() { <FireEscape flat={flat}/> }
  }
  for side in house.Side.all {
    <g transform="translate(0 {roof_y}) scale({layout.sign(side)} 1)">
      <path class="cut" d="M 24 -4 H 248 v 12 H 24 Z M 264 -4 H 452 v 12 H 264 Z"/>
      <path class="cut brick" d="M 436 -18 h 24 v 7 h -8 v 19 h -11 v -12 h -5 Z"/>
      <path class="vent" d="M 248 8 v -30 m 16 0 v 30 M 242 -26 l 14 -8 l 14 8 Z"/>
    </g>
  }
  <g class="tank" transform="translate(350 {roof_y - 4.0})">
    <path class="legs" d="M -18 0 v -22 l 36 22 v -22 l -36 22"/>
    <path d="M -24 -22 v -38 l 24 -14 l 24 14 v 38 Z"/>
    <path class="legs" d="M -24 -34 h 48 M -24 -50 h 48"/>
  </g>
}

view FireEscape(flat: Flat) {
  live line = layout.line_through([layout.escape_ladder_foot(flat), layout.escape_ladder_top(flat)])

  <path class="iron ladder" d={@line}/>
  <path class="iron" d={@line} transform="translate(-6 0)"/>
  <path class="iron" d={@line} transform="translate(6 0)"/>
  <g transform={layout.flat_transform(flat)}>
    <path class="iron deck" d="M 452 2 h 72"/>
    <path class="iron" d="M 452 -26 h 72 v 28 M 452 22 l 20 -20"/>
    <path class="iron bars" d="M 462 -12 h 62"/>
  </g>
}
