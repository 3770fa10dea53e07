// The parcels as they're drawn in the picture, and the neighbors who are waiting for them.
import math { pi }
import ./item_art { ItemArt }
import ./layout
import ./parcel { Parcel, Sill }
import ./pose { Spot }

// A parcel crosses from the sill to the basket in a small hop.
fn placement(parcels: [Parcel], at: Int, spot: Spot) -> Text {
  (bay, side) = (parcels[at].bay, layout.side(parcels, at))
  is_alone = parcels.count(other => other.bay == bay) == 1
  on_sill = layout.window_x(bay) + 18.0 * side
  in_basket = layout.basket_x(bay) + (if is_alone { 0.0 } else { 17.0 * side })
  hop = if 0.0 < spot.aboard < 1.0 { 24.0 * (pi * spot.aboard).sin() } else { 0.0 }
  "translate({on_sill + (in_basket - on_sill) * spot.aboard} {layout.sill_y(spot.floor) - hop})"
}

pub view Cargo(parcels: [Parcel], at: Int, spot: Spot, is_ready: Bool, is_hinted: Bool, ...g) {
  live item = parcels[at].item

  <g
    class="parcel {@item.name}"
    role="presentation"
    class.ready={is_ready}
    transform={placement(parcels, at, spot)}
    ...
  >
    // A parcel is small for a finger, so it takes presses from a taller area.
    <rect class="reach" x="-22" y="-74" width="44" height="96"/>
    <circle class="halo" cy="-19" r="27"/>
    <g class="body"><ItemArt item={@item}/></g>
    <circle class="badge-disc" cx="9" cy="-47" r="11.5"/>
    <text class="weight" x="9" y="-41">"{@item.pounds}"</text>
    if is_hinted {
      <path class="pointer" d="M0 -58 L-17 -78 H-7 V-96 H7 V-78 H17 Z"/>
    }
  </g>
}

table Look | skin: Literal | hair: Literal | shirt: Literal {
  bun      | "#f2c6a0"     | "#c9c6c2"     | "#8a5aa8"
  cap      | "#a96c45"     | "#2f5d8c"     | "#d9654b"
  curls    | "#7a4a30"     | "#2b1d1a"     | "#3f9a8a"
  fringe   | "#f6d2b8"     | "#c2562b"     | "#4677b8"
  mustache | "#dfa878"     | "#4a3528"     | "#6f9445"
}

// The neighbor stands to one side of the window, and leaves the other for the parcel.
pub view Neighbor(parcels: [Parcel], at: Int, home: Sill, variety: Int, is_happy: Bool) {
  live side = layout.side(parcels, at)
  live item = parcels[at].item

  <g
    class="neighbor wants-{@item.name}"
    class.happy={is_happy}
    transform="translate({layout.window_x(home.bay)} {layout.sill_y(F64(home.floor))})"
  >
    <rect class="lamplight" x="-37" y="-71" width="74" height="71" rx="2"/>
    <g transform="translate({-18.0 * @side} 0)">
      <Person look={Look.all[variety % Look.all.size]} is_happy={is_happy}/>
      if is_happy {
        <path class="heart" d="M0 -55 C-16 -65 -8 -77 0 -70 C8 -77 16 -65 0 -55 Z"/>
      }
    </g>
    if not is_happy {
      <g transform="translate({17.0 * @side} -66)">
        <g class="wish">
          <circle class="bubble" cx={-15.0 * @side} cy="24" r="3.5"/>
          <rect class="bubble" x="-23" y="-20" width="46" height="40" rx="17"/>
          <g transform="translate(0 12) scale(0.72)"><ItemArt item={@item}/></g>
        </g>
      </g>
    }
  </g>
}

view Person(look: Look, is_happy: Bool) {
  <g class="person">
    <path fill={look.shirt} d="M-17 0 Q-17 -19 0 -19 Q17 -19 17 0 Z"/>
    match look {
      :bun => <circle fill={look.hair} cy="-46" r="6"/>
      :curls => <circle fill={look.hair} cy="-34" r="16"/>
      :fringe => <path fill={look.hair} d="M-15 -18 V-31 a15 15 0 0 1 30 0 V-18 Z"/>
      else => {}
    }
    <circle fill={look.skin} cy="-30" r="12"/>
    <path fill={look.hair} d="M-12.5 -32 a12.5 12 0 0 1 25 0 Q0 -40 -12.5 -32 Z"/>
    if look == :cap { <path fill={look.hair} d="M-15 -33 Q0 -42 19 -34 V-32 Z"/> }
    if look == :mustache {
      <path fill={look.hair} d="M-7 -24 Q0 -31 7 -24 Q0 -26 -7 -24 Z"/>
    }
    <path class="features" d="M-4.5 -31 v1.5 M4.5 -31 v1.5"/>
    <path class="features" d={if is_happy { "M-5 -24 q5 5 10 0" } else { "M-2 -22.5 h4" }}/>
  </g>
}
