// The rope, and the pulleys, stops and baskets that go with it.
import math { pi }
import ./house { Color }
import ./layout { basket_pulley_radius, basket_x, handle_height, roof_pulley_radius, sill_y }
import ./rope { Basket }

// A painted strip shows how far a basket can travel, and has a stop at each end.
pub view Track(bay: Int, basket: Basket) {
  live top = sill_y(F64(basket.highest)) - handle_height - 15.0
  live bottom = sill_y(F64(basket.lowest)) + 30.0

  <g class="track tint-{Color.all[bay].name}" transform="translate({basket_x(bay)} 0)">
    <rect class="strip" x="-27" y={@top} width="54" height={@bottom - @top}/>
    <rect class="stop" x="-31" y={@top - 8.0} width="62" height="8" rx="3"/>
    <rect class="stop" x="-31" y={@bottom} width="62" height="8" rx="3"/>
  </g>
}

pub view Rope(floors: [F64], top_floor: Int) {
  live path = layout.rope_path(floors, top_floor)
  live axle = layout.axle_y(top_floor)

  for bay, color in Color.all key bay {
    <text class="bay-name tint-{color.name}" x={basket_x(bay) - 50.0} y={@axle + 49.0}>
      {color.label}
    </text>
    for side in 0..2 {
      x = basket_x(bay) + F64(side * 2 - 1) * (basket_pulley_radius + roof_pulley_radius)
      <g transform="translate({x} {@axle})">
        <path class="post" d="M0 0 L-9 30 H9 Z"/>
        <Wheel radius={roof_pulley_radius} rope_run={-layout.rope_before(floors, bay + side)}/>
      </g>
    }
  }
  <path class="rope" d={@path}/>

  // The dashes are measured from the rope's fixed end, so they run over the pulleys as a rope
  // would.
  <path class="twist" d={@path}/>
  for bay in 0..floors.size { <Handle bay={bay} floors={floors}/> }
  <rect class="post" x="34" y={@axle - 24.0} width="10" height="54" rx="3"/>
  <rect class="post" x={layout.wall_width - 6.0} y={@axle - 24.0} width="10" height="54" rx="3"/>
}

// `rope_run` is how much rope has passed over it, from left to right.
view Wheel(radius: F64, rope_run: F64) {
  <g transform="rotate({rope_run / radius * 180.0 / pi})">
    <circle class="wheel" r={radius - 1.0}/>
    <path class="spokes" d="M{2.0 - radius} 0 H{radius - 2.0} M0 {2.0 - radius} V{radius - 2.0}"/>
    <circle class="post" r="3"/>
  </g>
}

// A basket's handle is drawn behind its parcels, and its body in front of them.
view Handle(bay: Int, floors: [F64]) {
  live rope_run = layout.rope_before(floors, bay) - floors[bay] * layout.floor_height

  <g transform="translate({basket_x(bay)} {sill_y(floors[bay]) - handle_height})">
    <path class="handle" d="M-34 {handle_height} Q-36 20 0 14 Q36 20 34 {handle_height} M0 14 V0"/>
    <Wheel radius={basket_pulley_radius} rope_run={@rope_run}/>
  </g>
}

pub view Wicker(bay: Int, floor: F64, pounds: Int) {
  <g
    class="basket tint-{Color.all[bay].name}"
    transform="translate({basket_x(bay)} {sill_y(floor)})"
  >
    <path class="wicker" d="M-36 0 H36 L31 25 Q30 30 25 30 H-25 Q-30 30 -31 25 Z"/>
    <path class="weave" d="M-33 11 H33 M-31 20 H31 M-28 3 l3 26 M28 3 l-3 26"/>
    <rect class="rim" x="-39" y="-3" width="78" height="8" rx="4"/>
    <rect class="tag" x="-25" y="5" width="50" height="23" rx="6"/>
    <text class="pounds" y="23.5">"{pounds}"<tspan>" lb"</tspan></text>
  </g>
}

// The outline of a basket at the floor where it would come to rest, with an arrow for its
// direction.
pub view Ghost(bay: Int, from: Int, basket: Basket) {
  <g
    class="forecast tint-{Color.all[bay].name}"
    transform="translate({basket_x(bay)} {sill_y(F64(basket.floor))})"
  >
    <path class="outline" d="M-37 -2 H37 L31 25 Q30 30 25 30 H-25 Q-30 30 -31 25 Z"/>
    <path
      class="arrow"
      d={if basket.floor < from { "M-11 8 L0 20 L11 8" } else { "M-11 20 L0 8 L11 20" }}
    />
  </g>
}
