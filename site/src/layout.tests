import test_tabs { BoundingBox, css, open_tab }
import ./first_houses
import ./house { House }
import ./lane_houses
import ./move { Move }
import ./opening { resume }
import ./parcel { Item, Place, Sill }
import ./reading { score }
import ./search

test "any number of parcels fit in one place, clear of each other and of a neighbor" {
  (count, has_neighbor) = (each(1..=Item.all.size), each(true, false))
  place = each(Place.basket, Place.window(3))
  home = Sill { bay: 1, floor: if has_neighbor { 3 } else { 2 } }
  parcels = List.filled_by(count, i => Parcel { item: Item.all[i], bay: 1, place, home })
  (left, right) = if place == :basket {
    (311.0, 391.0)
  } else {
    (if has_neighbor { 268.0 } else { 228.0 }, 308.0)
  }

  slack = 0.001
  slots = List.filled_by(count, at => slot(parcels, at))
  for i, a in slots {
    (width, height) = (40.0 * a.scale, 64.0 * a.scale)
    expect a.scale >= if count <= 6 { 0.47 } else { 0.33 }
    expect a.x - width / 2.0 > left - slack and a.x + width / 2.0 < right + slack
    expect a.lift >= 0.0 and a.lift + height < 92.0 + slack
    for b in slots[..i] {
      expect (a.x - b.x).abs() > width - slack or (a.lift - b.lift).abs() > height - slack
    }
  }
}

// For each kind of gathering in a house, a route to the first position that has it. The kinds
// differ in how many parcels there are, whether they're in a basket, and whether a neighbor waits.
fn gatherings(house: House) -> List<List<Move>> {
  var routes = Map<(Int, Bool, Bool), List<Move>>()
  for position in search.explore(house.start, it => it.is_solved()) {
    if position.building.is_solved() { break }
    parcels = position.building.parcels
    for parcel in parcels {
      count = parcels.count(other => other.bay == parcel.bay and other.place == parcel.place)
      is_waited_at = parcels.any(other => {
        other.home is some(home) and parcel.is_at(home) and not other.is_at(home)
      })

      kind = (count, parcel.place == :basket, is_waited_at)
      if (count > 1 or is_waited_at) and not routes.has(kind) { routes[kind] = position.route }
    }
  }

  routes.values()
}

// Outlines may touch.
fn inset(box: BoundingBox) -> BoundingBox {
  BoundingBox { x: box.x + 1.5, y: box.y + 1.5, width: box.width - 3.0, height: box.height - 3.0 }
}

test "in the picture, no parcel hides another, a face or a wish, and each takes its own clicks"
    with test_tabs {
  set_time_limit(120s)
  house = (first_houses.houses + lane_houses.houses)[each(4, 8, 10, 11, 13, 16, 18, 19)]
  tab = open_tab("/")
  tab.set_reduced_motion(true)
  routes = gatherings(house)
  expect not routes.is_empty()
  for route in routes {
    resume(tab, house.address, route.map(move => move.code()))
    expect score(tab)[0] == "{route.size}"
    neighbors = tab.bounding_boxes(css(".person circle, .wish rect"))
    drawn = house.start.parcels.map(parcel => {
      tab.bounding_boxes(css(".parcel.{parcel.item.name} :is(.body, .weight-tag)")).map(inset)
    })

    for at, parcel in house.start.parcels {
      others = neighbors + drawn[..at].flat_map(boxes => boxes)
      expect drawn[at].size == 2
      expect drawn[at].all(box => not others.any(other => box.overlaps(other)))

      // This fails if anything else would get the click.
      tab.hover(css(".parcel.{parcel.item.name} .weight"))
    }
  }
}
