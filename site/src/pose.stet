// Where everything is drawn at one instant, which may be partway through a move.
import ./building { Building }
import ./layout { Slot }
import ./parcel { Parcel }

// `aboard` goes from 0, on the window sill, to 1, in the basket.
pub data Spot { floor: F64, aboard: F64, slot: Slot }

// There's a floor for each basket, and a spot for each parcel.
pub data Pose { floors: List<F64>, spots: List<Spot> }

pub fn Pose.new(floors: [Int], parcels: [Parcel]) -> Pose {
  spots = List.filled_by(parcels.size, at => {
    slot = layout.slot(parcels, at)
    match parcels[at].place {
      :basket => Spot { floor: F64(floors[parcels[at].bay]), aboard: 1.0, slot }
      :window(floor) => Spot { floor: F64(floor), aboard: 0.0, slot }
    }
  })

  Pose { floors: floors.map(floor => F64(floor)), spots }
}

pub fn at_rest(building: Building) -> Pose { Pose(building.floors(), building.parcels) }

// The pose that's `share` of the way to another. Everything moves by the same share, so the rope
// keeps its length on the way, and a parcel stays in its basket.
pub fn Pose.toward(self, goal: Pose, share: F64) -> Pose {
  Pose {
    floors: List.filled_by(@floors.size, i => between(@floors[i], goal.floors[i], share)),
    spots: List.filled_by(@spots.size, i => @spots[i].toward(goal.spots[i], share)),
  }
}

fn Spot.toward(self, goal: Spot, share: F64) -> Spot {
  Spot {
    floor: between(@floor, goal.floor, share),
    aboard: between(@aboard, goal.aboard, share),
    slot: Slot {
      x: between(@slot.x, goal.slot.x, share),
      lift: between(@slot.lift, goal.slot.lift, share),
      scale: between(@slot.scale, goal.slot.scale, share),
    },
  }
}

fn between(from: F64, to: F64, share: F64) -> F64 { from + (to - from) * share }
