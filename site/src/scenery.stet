// The parts of the picture that play doesn't change: the town, the wall, the windows and the sign.
import ./house { Color, House }
import ./layout { sill_y, wall_width }
import ./parcel { Sill }

// The town runs on past the edges of the view box, to fill a window of any shape.
pub view Town() {
  <circle class="sun" cx="-70" cy="-560" r="46"/>
  <g class="clouds">
    <path d="M-260 -470 a26 26 0 0 1 24 -34 a38 38 0 0 1 72 -6 a24 24 0 0 1 30 40 Z"/>
    <path d="M900 -600 a22 22 0 0 1 20 -30 a34 34 0 0 1 64 -4 a21 21 0 0 1 28 34 Z"/>
  </g>
  for block in -10..17 {
    (x, height) = (block * 130 - 30, 230 + (block * 67).floor_mod(190))
    <g class="block" transform="translate({x} {-height})">
      <path d="M0 {height} V16 L14 0 H84 V-20 H98 V0 H110 L124 16 V{height} Z"/>
      <rect x="10" y="24" width="104" height={height - 40} fill="url(#far-windows)"/>
    </g>
  }
  <pattern id="far-windows" x="8" width="36" height="52" patternUnits="userSpaceOnUse">
    <rect class="far-window" x="10" y="34" width="16" height="18" rx="2"/>
  </pattern>
  <rect class="pavement" x="-1400" width="3700" height="500"/>
  <path class="curb" d="M-1400 2 H2300"/>
}

pub view Facade(house: House) {
  live roof = layout.roof_y(house.top_floor())

  <pattern id="bricks" width="64" height="26" patternUnits="userSpaceOnUse">
    <path class="mortar" d="M0 0.5 H64 M0 13.5 H64 M16 0 V13 M48 13 V26"/>
  </pattern>
  <rect class="wall" y={@roof} width={wall_width} height={-@roof}/>
  <rect fill="url(#bricks)" y={@roof} width={wall_width} height={-@roof}/>
  <rect class="trim" x="-10" y={@roof} width={wall_width + 20.0} height="26" rx="3"/>
  <rect class="shade" y={@roof + 26.0} width={wall_width} height="6"/>
  <rect class="shade" y="-12" width={wall_width} height="12"/>
  for floor in 1..=house.top_floor() {
    <g transform="translate(0 {sill_y(F64(floor))})">
      <rect class="course" y="1" width={wall_width} height="5"/>
      <rect class="plaque" x="8" y="-50" width="30" height="32" rx="6"/>
      <text class="floor-number" x="23" y="-26">"{floor}"</text>
      for bay, color in Color.all key bay {
        <g class="tint-{color.name}" transform="translate({layout.window_x(bay)} 0)">
          <Casement variety={(house.number() * 7 + floor * floor * 3 + bay * (floor + 2)) % 5}/>
        </g>
      }
    </g>
  }
  for sill in house.start.shared key (sill.bay, sill.floor) { <SharedWindow sill={sill}/> }
  <Sign friction={house.start.friction}/>
}

// A window's sill has the color of the basket that serves it. The varieties are only for show.
view Casement(variety: Int) {
  <rect class="trim" x="-42" y="-76" width="84" height="78" rx="5"/>
  <rect class="glass" x="-37" y="-71" width="74" height="71" rx="2"/>
  match variety {
    0 => <path class="curtain" d="M-37 -71 H-8 Q-12 -42 -37 -30 Z M37 -71 H8 Q12 -42 37 -30 Z"/>
    1 => <path class="curtain" d="M-37 -71 H37 V-50 H1 V-42 H-1 V-50 H-37 Z"/>
    2 => <path
      class="curtain"
      d="M-37 -71 H37 V-60 q-9 10 -18.5 0 q-9 10 -18.5 0 q-9 10 -18.5 0 q-9 10 -18.5 0 Z"
    />
    else => <path class="gleam" d="M-28 -48 l14 -14 M-27 -38 l24 -24"/>
  }
  <rect class="sill" x="-45" width="90" height="7" rx="2"/>
  <rect class="shade" x="-43" y="7" width="86" height="4"/>
}

// Each half has the color of the basket on that side, and the sill is an arrow that points at both.
view SharedWindow(sill: Sill) {
  <g
    class="shared-window"
    transform="translate({layout.window_x(sill.bay)} {sill_y(F64(sill.floor))})"
  >
    for (bay, facing) in [(sill.bay - 1, -1), (sill.bay, 1)] key bay {
      <g class="half tint-{Color.all[bay].name}" transform="scale({facing} 1)">
        <path d="M0 -82 H45 V0 H36 V-71 H0 Z"/>
        <path d="M0 -1 H33 V-9 L52 6 L33 21 V13 H0 Z"/>
        <path class="chevrons" d="M9 2 l5 4 l-5 4 M20 2 l5 4 l-5 4 M31 2 l5 4 l-5 4"/>
      </g>
    }
  </g>
}

view Sign(friction: Int) {
  <g transform="translate({wall_width / 2.0} 31)">
    <rect class="plaque" x="-130" y="-21" width="260" height="42" rx="9"/>
    <text class="sign" y="8">"Friction: {friction} lb"</text>
  </g>
}

// Multiplying by primes scatters the scraps well enough, and a view can't ask for random numbers.
pub view Confetti(top: F64) {
  for scrap in 0..70 {
    <g transform="translate({scrap * 137 % 920} {top - F64(scrap * 29 % 70)})">
      <rect
        class="scrap tint-{Color.all[scrap % Color.all.size].name}"
        width="13"
        height="8"
        style.animation-delay="{scrap * 53 % 900}ms"
        style.animation-duration="{2200 + scrap * 211 % 1500}ms"
      />
    </g>
  }
}
