import ./first_houses { houses }
import ./move { Move }

type Step = transfer(u8) | rewind | frames(u8)

fn is_near(a: F64, b: F64) -> Bool { (a - b).abs() < 0.000001 }

fn expect_possible(shown: Pose, start: Building) {
  expect is_near(shown.floors.sum(), F64(start.floors().sum()))
  for bay, basket in start.baskets {
    expect F64(basket.lowest) - 0.000001 < shown.floors[bay] < F64(basket.highest) + 0.000001
  }

  for at, spot in shown.spots {
    if spot.aboard == 1.0 {
      expect is_near(spot.floor, shown.floors[start.parcels[at].bay])
    }
  }
}

test "however it's interrupted, the picture keeps the rope's length and then catches up" (
  steps: List<Step>,
) {
  start = houses[11].start
  var building = copy start, playback = Playback(start)
  for step in steps {
    match step {
      :transfer(choice) => {
        before = copy building
        pulls = building.transfer(Move { at: Int(choice) % start.parcels.size }) catch _ {
          continue
        }

        playback.add_transfer(before, building, pulls)
      }
      :rewind => {
        building = start
        playback.rewind_to(building)
      }
      :frames(count) => for _ in 0..count {
        _ = playback.advance(16.0)
        expect_possible(playback.pose(), start)
      }
    }
  }

  while playback.is_moving() { _ = playback.advance(16.0) }
  expect playback.pose() == pose.at_rest(building)
}

test "the baskets wait for the hop, and then move a pair at a time" {
  var building = copy houses[0].start, playback = Playback(building)
  pulls = building.transfer(Move { at: 0 })
  playback.add_transfer(houses[0].start, building, pulls)
  expect playback.advance(1000.0) == some(:hop)
  expect playback.pose().floors == [4.0, 3.0, 5.0, 3.0, 2.0]
  expect playback.advance(1000.0) == some(:pull)
  expect playback.pose().floors == [5.0, 3.0, 4.0, 3.0, 2.0]
}
