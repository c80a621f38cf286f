// The wallpaper and furniture of one flat and its hall. They're drawn from the floor up.
import ../rules/house { Flat }
import ./layout

pub view Furniture(flat: Flat) {
  // Each household has its own taste, which is really just its place in the house.
  live taste = flat.floor * 2 + Int(flat.side) * 7

  <g transform={layout.flat_transform(flat)} style.--hue="{@taste * 47 % 360}">
    <Hall/>
    <Kitchen has_plant={@taste % 3 == 0}/>
    <Bedroom has_shelf={flat.floor % 2 == Int(flat.side)}/>
  </g>
  <text class="flat-name" x={layout.on_floor(flat, 116.0).x} y={layout.floor_y(flat.floor) - 58.0}>
    {flat.name()}
  </text>
}

view Hall() {
  <rect class="hall" x="76" y="-96" width="80" height="96"/>
  <rect class="wainscot" x="76" y="-28" width="80" height="28"/>
  <path class="lamp" d="M 107 -96 a 9 7 0 0 0 18 0 Z"/>
}

view Kitchen(has_plant: Bool) {
  <rect class="kitchen" x="156" y="-96" width="140" height="96"/>
  <path class="fitting" d="M 196 -80 h 36 v 22 h -36 Z M 196 -30 h 42 v 30 h -42 Z"/>
  <path class="detail" d="M 214 -80 v 22 M 217 -28 v 28 M 194 -30 h 44"/>
  <path class="steel" d="M 249 -96 h 14 v 22 l 11 10 h -36 l 11 -10 Z"/>
  <rect class="enamel" x="239" y="-31" width="34" height="31" rx="2"/>
  <path
    class="steel"
    d="M 244 -21 h 24 v 15 h -24 Z M 246 -39 h 15 v 8 h -15 Z m 15 1 h 9 v 2 h -9 Z"
  />
  if has_plant {
    <path class="leaves" d="M 208 -39 q -12 -8 -8 -15 q 8 4 8 12 q 1 -10 9 -12 q 3 8 -9 15 Z"/>
    <path class="cloth" d="M 203 -39 h 10 l -1 8 h -8 Z"/>
  } else {
    <path class="cloth" d="M 204 -31 v -9 q 7 -7 14 0 l 5 -3 l -5 8 v 4 Z"/>
  }
}

view Bedroom(has_shelf: Bool) {
  <rect class="bedroom" x="296" y="-96" width="150" height="96"/>
  <path class="wood" d="M 336 0 v -34 h 4 v 22 h 68 v -12 h 4 v 24 h -4 v -6 h -68 v 6 Z"/>
  <rect class="enamel" x="340" y="-20" width="68" height="8" rx="3"/>
  <rect class="enamel" x="341" y="-25" width="18" height="6" rx="3"/>
  if has_shelf {
    <path class="wood" d="M 352 -60 h 46 v 3 h -46 Z"/>
    <path
      class="cloth"
      d="M 356 -60 v -14 h 5 v 14 m 1 0 v -11 h 4 v 11 m 1 0 v -15 h 5 v 15 m 12 0 v -9 h 9 v 9"
    />
  } else {
    <rect class="frame" x="358" y="-78" width="32" height="22"/>
    <path class="cloth" d="M 360 -58 l 9 -12 l 6 7 l 5 -4 l 8 9 Z"/>
  }
  <path class="cloth" d="M 428 -84 h 13 v 66 h -8 q 4 -22 -5 -66 Z"/>
}
