// The parcels as they're drawn in the picture, and the neighbors who are waiting for them.
import math { pi }
import ./item_art { ItemArt }
import ./layout { parcel_height, parcel_width }
import ./move { Index }
import ./parcel { Item, Sill }
import ./pose { Spot }
import ./presses { PickShape }

// A parcel crosses from the sill to the basket in a small hop.
fn placement(spot: Spot) -> Text {
  hop = if 0.0 < spot.aboard < 1.0 { 24.0 * (pi * spot.aboard).sin() } else { 0.0 }
  "translate({spot.slot.x} {layout.sill_y(spot.floor) - spot.slot.lift - hop})"
}

pub view Cargo(at: Index, item: Item, spot: Spot, is_ready: Bool, is_hinted: Bool, ...PickShape) {
  live is_in_pile = spot.slot.scale < 1.0

  <PickShape
    target={:parcel(at)}
    class="parcel {item.name}"
    class.ready={is_ready}
    class.singled-out={is_hinted}
    transform={placement(spot)}
    ...
  >
    <g transform="scale({spot.slot.scale})">
      // A parcel is small for a finger, so it takes presses from a taller area if there's room.
      <rect
        class="reach"
        x={-parcel_width / 2.0}
        y={if @is_in_pile { -parcel_height } else { -84.0 + 10.0 * spot.aboard }}
        width={parcel_width}
        height={if @is_in_pile { parcel_height } else { 96.0 }}
      />
      <circle class="halo" cy="-20" r="23"/>
      <g class="body"><ItemArt item={item}/></g>
      <path class="weight-tag" d="M-16 -63 H16 L19 -44 H-19 Z"/>
      <text class="weight" y="-47.5">"{item.pounds}"<tspan>" lb"</tspan></text>
    </g>
    // In a pile the arrow would hide the parcel above.
    if is_hinted and not @is_in_pile {
      <path class="pointer" d="M0 -65 L-17 -83 H-7 V-98 H7 V-83 H17 Z"/>
    }
  </PickShape>
}

table Look | skin: Literal | hair: Literal | shirt: Literal {
  bun      | "#f2c6a0"     | "#c9c6c2"     | "#8a5aa8"
  cap      | "#a96c45"     | "#2f5d8c"     | "#d9654b"
  curls    | "#7a4a30"     | "#2b1d1a"     | "#3f9a8a"
  fringe   | "#f6d2b8"     | "#c2562b"     | "#4677b8"
  mustache | "#dfa878"     | "#4a3528"     | "#6f9445"
}

// The neighbor and the wish keep to the left of the window, and leave the right for parcels.
pub view Neighbor(item: Item, home: Sill, variety: Int, is_happy: Bool) {
  <g
    class="neighbor wants-{item.name}"
    class.happy={is_happy}
    transform="translate({layout.window_x(home.bay)} {layout.sill_y(F64(home.floor))})"
  >
    <rect class="lamplight" x="-37" y="-71" width="74" height="71" rx="2"/>
    <g transform="translate(-21 0)">
      <Person look={Look.all[variety % Look.all.size]} is_happy={is_happy}/>
      if is_happy {
        <path class="heart" d="M0 -55 C-16 -65 -8 -77 0 -70 C8 -77 16 -65 0 -55 Z"/>
      } else {
        <g class="wish">
          <circle class="bubble" cx="-16" cy="-47" r="3.5"/>
          <rect class="bubble" x="-24" y="-90" width="43" height="38" rx="16"/>
          <g transform="translate(-2.5 -58) scale(0.7)"><ItemArt item={item}/></g>
        </g>
      }
    </g>
  </g>
}

view Person(look: Look, is_happy: Bool) {
  <g class="person">
    <path fill={look.shirt} d="M-17 0 Q-17 -19 0 -19 Q17 -19 17 0 Z"/>
    match look {
      :bun => <circle fill={look.hair} cy="-46" r="6"/>
      :curls => <circle fill={look.hair} cy="-34" r="16"/>
      :fringe => <path fill={look.hair} d="M-15 -18 V-31 a15 15 0 0 1 30 0 V-18 Z"/>
      else => {}
    }
    <circle fill={look.skin} cy="-30" r="12"/>
    <path fill={look.hair} d="M-12.5 -32 a12.5 12 0 0 1 25 0 Q0 -40 -12.5 -32 Z"/>
    if look == :cap { <path fill={look.hair} d="M-15 -33 Q0 -42 19 -34 V-32 Z"/> }
    if look == :mustache {
      <path fill={look.hair} d="M-7 -24 Q0 -31 7 -24 Q0 -26 -7 -24 Z"/>
    }
    <path class="features" d="M-4.5 -31 v1.5 M4.5 -31 v1.5"/>
    <path class="features" d={if is_happy { "M-5 -24 q5 5 10 0" } else { "M-2 -22.5 h4" }}/>
  </g>
}
