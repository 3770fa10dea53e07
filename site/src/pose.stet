// Where everything is drawn at one instant, which may be partway through a move.
import ./building { Building }
import ./parcel { Parcel }

// `aboard` goes from 0, on the window sill, to 1, in the basket.
pub data Spot { floor: F64, aboard: F64 }

// There's a floor for each basket, and a spot for each parcel.
pub data Pose { floors: List<F64>, spots: List<Spot> }

pub fn Pose.new(floors: [Int], parcels: [Parcel]) -> Pose {
  spots = parcels.map(parcel => match parcel.place {
    :basket => Spot { floor: F64(floors[parcel.bay]), aboard: 1.0 }
    :window(floor) => Spot { floor: F64(floor), aboard: 0.0 }
  })

  Pose { floors: floors.map(floor => F64(floor)), spots }
}

pub fn at_rest(building: Building) -> Pose { Pose(building.floors(), building.parcels) }
