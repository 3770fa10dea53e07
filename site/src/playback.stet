// A transfer takes effect at once, and the picture then catches up with it, a beat at a time.
import ./building { Building }
import ./pose { Pose }
import ./rope { Pull }

const hop_ms = 300.0
const rewind_ms = 350.0
const hurried_ms = 80.0

pub type Motion = hop | pull | rewind

data Beat { motion: Motion, goal: Pose, ms: F64 }

// The first beat began at `from`, and `progress` is the share of it that has been played.
pub type Playback { from: Pose, progress: F64 = 0.0, beats: List<Beat> = [] }

pub fn Playback.new(building: Building) -> Playback { Playback { from: pose.at_rest(building) } }

pub fn Playback.is_moving(self) -> Bool { not @beats.is_empty() }

pub fn Playback.pose(self) -> Pose {
  beat = @beats.first() else return @from

  // Things start slowly, and are still moving when they meet a stop.
  @from.toward(beat.goal, @progress * @progress * (2.0 - @progress))
}

// The parcel hops while the baskets are where they were, and then each pull has its turn.
pub fn Playback.add_transfer(edit self, before: Building, after: Building, pulls: [Pull]) {
  // A quick player shouldn't have to wait for the earlier transfers to play out.
  for edit beat in @beats { beat.ms = hurried_ms }

  var floors = before.floors()
  @beats.push(Beat { motion: :hop, goal: Pose(floors, after.parcels), ms: hop_ms })
  for pull in pulls {
    for bay, edit floor in floors { floor += pull.lift(bay) }
    ms = 430.0 * F64(pull.floors).sqrt()
    @beats.push(Beat { motion: :pull, goal: Pose(floors, after.parcels), ms })
  }
}

// Drops whatever is still to play, and goes straight to another position, as for Undo.
pub fn Playback.rewind_to(edit self, building: Building) {
  @from = @pose()
  @progress = 0.0
  @beats = [Beat { motion: :rewind, goal: pose.at_rest(building), ms: rewind_ms }]
}

// Returns the motion that has just ended, if one has.
pub fn Playback.advance(edit self, ms: F64) -> Motion? {
  @progress += ms / (try @beats.first()).ms
  if @progress < 1.0 { return none }
  ended = @beats.remove(0)
  @from = ended.goal
  @progress = 0.0
  ended.motion
}
