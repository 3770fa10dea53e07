// Past the first houses, the street goes on with ones that are made up from their numbers. A house
// is drawn at random and then searched, and its neighbors ask for what the search found a way to
// bring them. So it can always be solved, and its par is known.
import random { Rng }
import ./building { Building }
import ./house { Color, House, Number }
import ./parcel { Item, Parcel, Place, Sill }
import ./rope { Basket }
import ./search

const errands = 3
const least_par = 9

// The search of a house gives up here, so that a visitor never waits long.
const most_positions = 400

const groceries: List<Item> = [:keys, :bread, :fish, :cheese, :cake, :melon, :dog]
const weights: List<Item> = [:books, :geranium, :brick, :flatiron]
const trees: List<Text> = ["Linden", "Maple", "Chestnut", "Willow", "Quince", "Juniper", "Elder"]
const homes: List<Text> = ["Court", "Mansions", "House", "Buildings", "Terrace", "Tower"]

pub fn make(number: Number) -> House {
  claim result.address == :street(number) and result.has_true_par()

  var rng = random.new(number)
  name = "{trees[rng.below(trees.size)]} {homes[rng.below(homes.size)]}"
  loop {
    var draft = random_draft(edit rng)
    goal = hardest_goal(draft.built()) else continue
    if goal.par < least_par { continue }
    for at, place in goal.places {
      edit parcel = draft.parcels[at]
      if place is :window(floor) { parcel.home = Sill { bay: parcel.bay, floor } }
    }

    // Par comes from the finished house, and not from the draft, so that the search's proof covers
    // it.
    start = draft.built()
    route = search.shortest_route(start) else panic("the draft's search found a way")
    return House {
      address: :street(number),
      name,
      story: story(draft.parcels),
      start,
      par: route.size,
    }
  }
}

// The parcels that will be given homes come first.
data Draft { baskets: List<Basket>, parcels: List<Parcel>, friction: rope.Friction }

fn Draft.built(self) -> Building { Building(@baskets, @parcels, @friction) }

fn random_draft(edit rng: Rng) -> Draft {
  top = 6 + rng.below(2)
  friction = 1 + rng.below(2)
  var baskets = List.filled_by(Color.all.size, _ => random_basket(edit rng, top))
  _ = rope.settle(edit baskets, friction)

  var bays = List.filled_by(baskets.size, bay => bay)
  rng.shuffle(edit bays)
  var parcels = List<Parcel>()
  for at, item in rng.sample(groceries, errands) + rng.sample(weights, bays.size - errands) {
    // Height is what drives the rope, so a parcel starts no lower than its basket.
    basket = baskets[bays[at]]
    floor = if rng.chance(0.6) { basket.floor } else { basket.highest }
    parcels.push(Parcel { item, bay: bays[at], place: :window(floor) })
  }

  Draft { baskets, parcels, friction }
}

fn random_basket(edit rng: Rng, top: Int) -> Basket {
  (lowest, highest) = (1 + rng.below(2), top - rng.below(3))
  floor = lowest + rng.below(highest - lowest + 1)
  Basket { pounds: 2 + rng.below(3), floor, lowest, highest }
}

data Goal { places: List<Place>, par: Int }

fn errand_places(building: Building) -> List<Place> {
  building.parcels[..errands].map(parcel => parcel.place)
}

// Of the ways to leave each errand at a new window, finds the one that takes the most transfers.
fn hardest_goal(start: Building) -> Goal? {
  origins = errand_places(start)
  var seen = Set<List<Place>>(), hardest: Goal? = none
  for position in search.explore(start, _ => false, most: most_positions) {
    places = errand_places(position.building)
    has_moved = places.all(place => place != :basket)
      and every at in 0..errands { places[at] != origins[at] }

    // Positions come nearest first, so only the first with these places gives their par.
    if has_moved and not seen.has(places) {
      seen.add(places)
      hardest = Goal { places, par: position.route.size }
    }
  }

  hardest
}

fn story(parcels: [Parcel]) -> Text {
  "Word has got round about your way with a rope. The neighbors here are waiting for the "
    + "{parcels[0].item.name}, the {parcels[1].item.name} and the {parcels[2].item.name}."
}
