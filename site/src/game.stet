// The game that's being played, and the things that a player can do to it.
import ./building { Building }
import ./first_houses { houses }
import ./playback { Playback }

pub var house = houses[0]
pub var building: Building = houses[0].start
var motion = Playback(houses[0].start)

pub live pose = @motion.pose()
pub live is_moving = @motion.is_moving()

pub action transfer(at: Int) {
  skip if running for at

  before = copy @building
  pulls = @building.transfer(at) catch _ { return }
  @motion.add_transfer(before, @building, pulls)

  // The second half of a double click would take the parcel straight out again.
  await sleep(350ms)
}

task animate {
  run while @is_moving

  is_instant = Window.matches_media("(prefers-reduced-motion: reduce)")
  var last_frame = await Window.next_frame()
  loop {
    now = await Window.next_frame()
    _ = @motion.advance(if is_instant { 10_000.0 } else { now - last_frame })
    last_frame = now
  }
}
