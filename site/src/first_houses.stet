// The twelve houses that begin the street, from the easiest to the hardest.
import ./building { Building }
import ./house { House }
import ./parcel { Item, Parcel, Sill }
import ./rope { Basket, Floor }

pub fn basket(pounds: Size, floor: Floor, stops: (Floor, Floor)) -> Basket {
  Basket { pounds, floor, lowest: stops.0, highest: stops.1 }
}

fn errand(item: Item, bay: Size, from: Floor, to: Floor) -> Parcel {
  Parcel { item, bay, place: :window(from), home: Sill { bay, floor: to } }
}

fn spare(item: Item, bay: Size, floor: Floor) -> Parcel {
  Parcel { item, bay, place: :window(floor) }
}

// A Building takes its baskets, its parcels and its friction. The tests check each par by a search.
pub const houses: List<House> = [
  House {
    address: :street(1),
    name: "Still Warm",
    story: "Madame Olive on the fifth floor has baked one loaf too many. Put it in the basket, watch the rope, and take it out at the bottom.",
    par: 2,
    start: Building(
      [
        basket(2, 4, (3, 5)),
        basket(3, 3, (2, 4)),
        basket(3, 5, (1, 5)),
        basket(2, 3, (1, 4)),
        basket(3, 2, (2, 5)),
      ],
      [errand(:bread, 2, 5, 1)],
      1,
    ),
  },
  House {
    address: :street(2),
    name: "Locked Out",
    story: "Nothing goes up unless something heavier comes down. Those keys are wanted on the top floor, and somebody has left a brick there.",
    par: 3,
    start: Building(
      [
        basket(5, 2, (2, 5)),
        basket(1, 4, (3, 5)),
        basket(4, 2, (2, 4)),
        basket(1, 3, (1, 5)),
        basket(2, 5, (1, 5)),
      ],
      [
        errand(:keys, 3, 3, 5),
        spare(:brick, 4, 5),
      ],
      1,
    ),
  },
  House {
    address: :street(3),
    name: "Rusty Pulleys",
    story: "Nobody has oiled these pulleys in years, so it takes a big difference to shift them. The cake is late for a birthday.",
    par: 5,
    start: Building(
      [
        basket(5, 3, (1, 4)),
        basket(4, 2, (1, 5)),
        basket(6, 3, (2, 4)),
        basket(3, 3, (1, 5)),
        basket(5, 5, (1, 5)),
      ],
      [
        errand(:cake, 0, 4, 1),
        spare(:flatiron, 3, 5),
        spare(:geranium, 4, 5),
      ],
      3,
    ),
  },
  House {
    address: :street(4),
    name: "A Small Dog",
    story: "Bread, keys and Biscuit, who would like his walk. All three are going down, and the order matters.",
    par: 6,
    start: Building(
      [
        basket(1, 5, (1, 5)),
        basket(1, 2, (2, 4)),
        basket(2, 4, (1, 4)),
        basket(5, 1, (1, 4)),
        basket(2, 5, (1, 5)),
      ],
      [
        errand(:dog, 0, 5, 1),
        errand(:keys, 2, 4, 2),
        errand(:bread, 4, 5, 3),
      ],
      1,
    ),
  },
  House {
    address: :street(5),
    name: "Freshly Oiled",
    story: "The caretaker has been busy with the oil can. Here a single pound is enough to set everything moving.",
    par: 7,
    start: Building(
      [
        basket(6, 2, (2, 4)),
        basket(3, 5, (1, 5)),
        basket(3, 3, (2, 4)),
        basket(1, 5, (3, 5)),
        basket(4, 3, (3, 5)),
      ],
      [
        errand(:cheese, 1, 5, 1),
        errand(:fish, 1, 5, 2),
        spare(:brick, 3, 5),
      ],
      0,
    ),
  },
  House {
    address: :street(6),
    name: "The Attic Key",
    story: "The cake goes all the way down and the keys go up to the attic. Height is your only fuel, so spend it with care.",
    par: 8,
    start: Building(
      [
        basket(1, 3, (1, 6)),
        basket(3, 5, (1, 5)),
        basket(3, 4, (1, 5)),
        basket(3, 5, (2, 5)),
        basket(1, 4, (2, 6)),
      ],
      [
        errand(:keys, 0, 3, 6),
        errand(:cake, 2, 5, 1),
        spare(:books, 1, 5),
        spare(:flatiron, 3, 5),
      ],
      2,
    ),
  },
  House {
    address: :street(7),
    name: "Market Day",
    story: "Everyone bought something for someone else. Luckily, a basket can carry two things at once.",
    par: 10,
    start: Building(
      [
        basket(4, 3, (1, 4)),
        basket(4, 4, (2, 4)),
        basket(1, 3, (1, 6)),
        basket(2, 3, (2, 6)),
        basket(3, 4, (3, 5)),
      ],
      [
        errand(:bread, 0, 3, 1),
        errand(:melon, 1, 4, 2),
        errand(:cheese, 4, 5, 3),
        spare(:brick, 2, 6),
        spare(:books, 2, 6),
      ],
      3,
    ),
  },
  House {
    address: :street(8),
    name: "Breakfast Upstairs",
    story: "The bread has to climb two floors, and the best counterweight in the house is wagging its tail.",
    par: 10,
    start: Building(
      [
        basket(4, 2, (1, 5)),
        basket(5, 3, (2, 5)),
        basket(3, 6, (1, 6)),
        basket(5, 5, (3, 6)),
        basket(4, 4, (2, 5)),
      ],
      [
        errand(:bread, 0, 2, 4),
        errand(:keys, 1, 5, 2),
        errand(:dog, 2, 6, 1),
        spare(:geranium, 3, 5),
      ],
      1,
    ),
  },
  House {
    address: :street(9),
    name: "Sunday Lunch",
    story: "Fish for the first floor, cake for the second, and the dog well away from both. The geranium is going to see a good deal of the building.",
    par: 12,
    start: Building(
      [
        basket(4, 3, (3, 5)),
        basket(3, 2, (1, 3)),
        basket(3, 3, (2, 5)),
        basket(2, 5, (1, 6)),
        basket(3, 4, (2, 4)),
      ],
      [
        errand(:dog, 0, 5, 3),
        errand(:fish, 1, 3, 1),
        errand(:cake, 4, 4, 2),
        spare(:geranium, 3, 5),
        spare(:brick, 3, 6),
      ],
      2,
    ),
  },
  House {
    address: :street(10),
    name: "The Tall House",
    story: "Seven floors and four neighbors waiting. A parcel may have to stop at a stranger's window on the way.",
    par: 15,
    start: Building(
      [
        basket(3, 3, (2, 4)),
        basket(3, 4, (3, 7)),
        basket(2, 4, (1, 4)),
        basket(3, 5, (2, 6)),
        basket(2, 1, (1, 4)),
      ],
      [
        errand(:bread, 0, 3, 2),
        errand(:keys, 1, 4, 6),
        errand(:melon, 2, 4, 1),
        errand(:cheese, 3, 6, 3),
        spare(:flatiron, 4, 4),
      ],
      1,
    ),
  },
  House {
    address: :street(11),
    name: "Moving Day",
    story: "The stairs are blocked by a piano, so everything goes by rope. Even a parcel that's going down can do some lifting.",
    par: 17,
    start: Building(
      [
        basket(1, 5, (1, 5)),
        basket(2, 1, (1, 6)),
        basket(4, 6, (4, 7)),
        basket(3, 5, (1, 7)),
        basket(2, 5, (2, 5)),
      ],
      [
        errand(:dog, 0, 5, 1),
        errand(:fish, 1, 4, 6),
        errand(:keys, 1, 1, 3),
        errand(:cake, 3, 6, 2),
        spare(:books, 2, 4),
        spare(:brick, 4, 5),
      ],
      2,
    ),
  },
  House {
    address: :street(12),
    name: "The Street Party",
    story: "Five deliveries, one geranium, and the whole street watching. Biscuit has been told to be brave.",
    par: 20,
    start: Building(
      [
        basket(5, 6, (4, 7)),
        basket(3, 3, (1, 6)),
        basket(2, 6, (3, 6)),
        basket(4, 3, (2, 7)),
        basket(5, 2, (1, 6)),
      ],
      [
        errand(:keys, 0, 6, 4),
        errand(:cheese, 1, 6, 2),
        errand(:dog, 2, 6, 3),
        errand(:cake, 3, 6, 2),
        errand(:bread, 4, 6, 2),
        spare(:geranium, 1, 3),
      ],
      2,
    ),
  },
]
