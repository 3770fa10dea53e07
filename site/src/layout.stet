// The measurements of the picture. The pavement is at y = 0, so the house has negative y.
import ./parcel { Parcel }

pub const floor_height = 104.0
pub const wall_width = 920.0
const bay_width = 172.0
const first_bay = 54.0

// A basket hangs from a small pulley, which is this far above its rim.
pub const handle_height = 64.0
pub const basket_pulley_radius = 10.0
pub const roof_pulley_radius = 14.0

// The height of a floor's window sills, and of the rim of a basket that's level with them.
pub fn sill_y(floor: F64) -> F64 { -42.0 - (floor - 1.0) * floor_height }

pub fn roof_y(top_floor: Int) -> F64 { sill_y(F64(top_floor)) - 118.0 }
pub fn axle_y(top_floor: Int) -> F64 { roof_y(top_floor) - 30.0 }

pub fn window_x(bay: Int) -> F64 { first_bay + F64(bay) * bay_width + 42.0 }
pub fn basket_x(bay: Int) -> F64 { window_x(bay) + 83.0 }

pub fn view_box(top_floor: Int) -> Text {
  top = roof_y(top_floor) - 76.0
  "-14 {top} {wall_width + 28.0} {62.0 - top}"
}

// The rope is tied off at both ends of the roof, and dips down in a loop for each basket.
pub fn rope_path(floors: [F64], top_floor: Int) -> Text {
  (big, small, axle) = (roof_pulley_radius, basket_pulley_radius, axle_y(top_floor))
  var path = "M 40 {axle - big}"
  for bay, floor in floors {
    path.add(" H {basket_x(bay) - small - big} a {big} {big} 0 0 1 {big} {big}")
    path.add(" V {sill_y(floor) - handle_height} a {small} {small} 0 0 0 {2.0 * small} 0")
    path.add(" V {axle} a {big} {big} 0 0 1 {big} {-big}")
  }

  path + " H {wall_width - 4.0}"
}

// How much rope has run in over the roof to fill the loops to the left of this bay.
pub fn rope_before(floors: [F64], bay: Int) -> F64 {
  floors[..bay].sum(floor => -2.0 * floor * floor_height)
}

// The room that a parcel takes at full size, with its weight above it.
pub const parcel_width = 40.0
pub const parcel_height = 64.0

// A pile any higher than this would reach the sill above.
const pile_height = 92.0

// Where a parcel stands, how far that is above the sill or the basket's rim, and how big it's
// drawn.
pub data Slot { x: F64, lift: F64, scale: F64 }

// Parcels that are together stand in rows, from the right, and shrink as far as they must to fit. A
// window or a basket is two parcels wide, and a neighbor has the left half of a window.
pub fn slot(parcels: [Parcel], at: Int) -> Slot {
  parcel = parcels[at]
  count = parcels.count(other => are_together(other, parcel))
  turn = parcels[..at].count(other => are_together(other, parcel))
  has_neighbor = parcels.any(other => other.home is some(home) and parcel.is_at(home))
  room = if has_neighbor { 1.0 } else { 2.0 }

  var columns = 1
  for more in 2..=count {
    if fit(count, more, room) > fit(count, columns, room) { columns = more }
  }

  scale = fit(count, columns, room)
  right = if parcel.place == :basket {
    basket_x(parcel.bay) + F64(columns) * scale * parcel_width / 2.0
  } else {
    window_x(parcel.bay) + parcel_width
  }

  Slot {
    x: right - (F64(turn % columns) + 0.5) * scale * parcel_width,
    lift: F64(turn / columns) * scale * parcel_height,
    scale,
  }
}

fn are_together(a: Parcel, b: Parcel) -> Bool { a.bay == b.bay and a.place == b.place }

// The scale at which so many parcels fit in so many columns. `room` is measured in parcels.
fn fit(count: Int, columns: Int, room: F64) -> F64 {
  rows = F64(count.ceil_div(columns))
  min(1.0, min(room / F64(columns), pile_height / (rows * parcel_height)))
}
