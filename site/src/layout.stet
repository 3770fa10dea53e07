// The measurements of the picture. The pavement is at y = 0, so the house has negative y.
import ./parcel { Parcel }

pub const floor_height = 104.0
pub const wall_width = 920.0
const bay_width = 172.0
const first_bay = 54.0

// A basket hangs from a small pulley, which is this far above its rim.
pub const handle_height = 64.0
pub const basket_pulley_radius = 10.0
pub const roof_pulley_radius = 14.0

// The height of a floor's window sills, and of the rim of a basket that's level with them.
pub fn sill_y(floor: F64) -> F64 { -42.0 - (floor - 1.0) * floor_height }

pub fn roof_y(top_floor: Int) -> F64 { sill_y(F64(top_floor)) - 118.0 }
pub fn axle_y(top_floor: Int) -> F64 { roof_y(top_floor) - 30.0 }

pub fn window_x(bay: Int) -> F64 { first_bay + F64(bay) * bay_width + 42.0 }
pub fn basket_x(bay: Int) -> F64 { window_x(bay) + 83.0 }

pub fn view_box(top_floor: Int) -> Text {
  top = roof_y(top_floor) - 76.0
  "-14 {top} {wall_width + 28.0} {62.0 - top}"
}

// The rope is tied off at both ends of the roof, and dips down in a loop for each basket.
pub fn rope_path(floors: [F64], top_floor: Int) -> Text {
  (big, small, axle) = (roof_pulley_radius, basket_pulley_radius, axle_y(top_floor))
  var path = "M 40 {axle - big}"
  for bay, floor in floors {
    path.add(" H {basket_x(bay) - small - big} a {big} {big} 0 0 1 {big} {big}")
    path.add(" V {sill_y(floor) - handle_height} a {small} {small} 0 0 0 {2.0 * small} 0")
    path.add(" V {axle} a {big} {big} 0 0 1 {big} {-big}")
  }

  path + " H {wall_width - 4.0}"
}

// How much rope has run in over the roof to fill the loops to the left of this bay.
pub fn rope_before(floors: [F64], bay: Int) -> F64 {
  floors[..bay].sum(floor => -2.0 * floor * floor_height)
}

// Two parcels can share a bay, so each keeps to its own side: 1 for the right, and -1 for the left.
pub fn side(parcels: [Parcel], at: Int) -> F64 {
  if parcels[..at].any(other => other.bay == parcels[at].bay) { -1.0 } else { 1.0 }
}
