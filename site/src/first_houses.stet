// The twelve houses that begin the street, from the easiest to the hardest.
import ./building { Building }
import ./house { House }
import ./house_parts { basket, parcel, window }

pub const houses: List<House> = [
  House {
    address: :street(1),
    name: "Still Warm",
    story: "Madame Olive on the fifth floor has baked one loaf too many. Put it in the basket, watch the rope, and take it out at the bottom.",
    par: 2,
    start: Building(
      [
        basket(2, 4, (3, 5)),
        basket(3, 3, (2, 4)),
        basket(3, 5, (1, 5)),
        basket(2, 3, (1, 4)),
        basket(3, 2, (2, 5)),
      ],
      [parcel(:bread, window(:green, 5), to: window(:green, 1))],
      1,
    ),
  },
  House {
    address: :street(2),
    name: "Locked Out",
    story: "Nothing goes up unless something heavier comes down. Those keys are wanted on the top floor, and somebody has left a brick there.",
    par: 3,
    start: Building(
      [
        basket(5, 2, (2, 5)),
        basket(1, 4, (3, 5)),
        basket(4, 2, (2, 4)),
        basket(1, 3, (1, 5)),
        basket(2, 5, (1, 5)),
      ],
      [parcel(:keys, window(:blue, 3), to: window(:blue, 5)), parcel(:brick, window(:violet, 5))],
      1,
    ),
  },
  House {
    address: :street(3),
    name: "Rusty Pulleys",
    story: "Nobody has oiled these pulleys in years, so it takes a big difference to shift them. The cake is late for a birthday.",
    par: 5,
    start: Building(
      [
        basket(5, 3, (1, 4)),
        basket(4, 2, (1, 5)),
        basket(6, 3, (2, 4)),
        basket(3, 3, (1, 5)),
        basket(5, 5, (1, 5)),
      ],
      [
        parcel(:cake, window(:red, 4), to: window(:red, 1)),
        parcel(:flatiron, window(:blue, 5)),
        parcel(:geranium, window(:violet, 5)),
      ],
      3,
    ),
  },
  House {
    address: :street(4),
    name: "A Small Dog",
    story: "Bread, keys and Biscuit, who would like his walk. All three are going down, and the order matters.",
    par: 6,
    start: Building(
      [
        basket(1, 5, (1, 5)),
        basket(1, 2, (2, 4)),
        basket(2, 4, (1, 4)),
        basket(5, 1, (1, 4)),
        basket(2, 5, (1, 5)),
      ],
      [
        parcel(:dog, window(:red, 5), to: window(:red, 1)),
        parcel(:keys, window(:green, 4), to: window(:green, 2)),
        parcel(:bread, window(:violet, 5), to: window(:violet, 3)),
      ],
      1,
    ),
  },
  House {
    address: :street(5),
    name: "Freshly Oiled",
    story: "The caretaker has been busy with the oil can. Here a single pound is enough to set everything moving.",
    par: 7,
    start: Building(
      [
        basket(6, 2, (2, 4)),
        basket(3, 5, (1, 5)),
        basket(3, 3, (2, 4)),
        basket(1, 5, (3, 5)),
        basket(4, 3, (3, 5)),
      ],
      [
        parcel(:cheese, window(:yellow, 5), to: window(:yellow, 1)),
        parcel(:fish, window(:yellow, 5), to: window(:yellow, 2)),
        parcel(:brick, window(:blue, 5)),
      ],
      0,
    ),
  },
  House {
    address: :street(6),
    name: "The Attic Key",
    story: "The cake goes all the way down and the keys go up to the attic. Height is your only fuel, so spend it with care.",
    par: 8,
    start: Building(
      [
        basket(1, 3, (1, 6)),
        basket(3, 5, (1, 5)),
        basket(3, 4, (1, 5)),
        basket(3, 5, (2, 5)),
        basket(1, 4, (2, 6)),
      ],
      [
        parcel(:keys, window(:red, 3), to: window(:red, 6)),
        parcel(:cake, window(:green, 5), to: window(:green, 1)),
        parcel(:books, window(:yellow, 5)),
        parcel(:flatiron, window(:blue, 5)),
      ],
      2,
    ),
  },
  House {
    address: :street(7),
    name: "Market Day",
    story: "Everyone bought something for someone else. Luckily, a basket can carry two things at once.",
    par: 10,
    start: Building(
      [
        basket(4, 3, (1, 4)),
        basket(4, 4, (2, 4)),
        basket(1, 3, (1, 6)),
        basket(2, 3, (2, 6)),
        basket(3, 4, (3, 5)),
      ],
      [
        parcel(:bread, window(:red, 3), to: window(:red, 1)),
        parcel(:melon, window(:yellow, 4), to: window(:yellow, 2)),
        parcel(:cheese, window(:violet, 5), to: window(:violet, 3)),
        parcel(:brick, window(:green, 6)),
        parcel(:books, window(:green, 6)),
      ],
      3,
    ),
  },
  House {
    address: :street(8),
    name: "Breakfast Upstairs",
    story: "The bread has to climb two floors, and the best counterweight in the house is wagging its tail.",
    par: 10,
    start: Building(
      [
        basket(4, 2, (1, 5)),
        basket(5, 3, (2, 5)),
        basket(3, 6, (1, 6)),
        basket(5, 5, (3, 6)),
        basket(4, 4, (2, 5)),
      ],
      [
        parcel(:bread, window(:red, 2), to: window(:red, 4)),
        parcel(:keys, window(:yellow, 5), to: window(:yellow, 2)),
        parcel(:dog, window(:green, 6), to: window(:green, 1)),
        parcel(:geranium, window(:blue, 5)),
      ],
      1,
    ),
  },
  House {
    address: :street(9),
    name: "Sunday Lunch",
    story: "Fish for the first floor, cake for the second, and the dog well away from both. The geranium is going to see a good deal of the building.",
    par: 12,
    start: Building(
      [
        basket(4, 3, (3, 5)),
        basket(3, 2, (1, 3)),
        basket(3, 3, (2, 5)),
        basket(2, 5, (1, 6)),
        basket(3, 4, (2, 4)),
      ],
      [
        parcel(:dog, window(:red, 5), to: window(:red, 3)),
        parcel(:fish, window(:yellow, 3), to: window(:yellow, 1)),
        parcel(:cake, window(:violet, 4), to: window(:violet, 2)),
        parcel(:geranium, window(:blue, 5)),
        parcel(:brick, window(:blue, 6)),
      ],
      2,
    ),
  },
  House {
    address: :street(10),
    name: "The Tall House",
    story: "Seven floors and four neighbors waiting. A parcel may have to stop at a stranger's window on the way.",
    par: 15,
    start: Building(
      [
        basket(3, 3, (2, 4)),
        basket(3, 4, (3, 7)),
        basket(2, 4, (1, 4)),
        basket(3, 5, (2, 6)),
        basket(2, 1, (1, 4)),
      ],
      [
        parcel(:bread, window(:red, 3), to: window(:red, 2)),
        parcel(:keys, window(:yellow, 4), to: window(:yellow, 6)),
        parcel(:melon, window(:green, 4), to: window(:green, 1)),
        parcel(:cheese, window(:blue, 6), to: window(:blue, 3)),
        parcel(:flatiron, window(:violet, 4)),
      ],
      1,
    ),
  },
  House {
    address: :street(11),
    name: "Moving Day",
    story: "The stairs are blocked by a piano, so everything goes by rope. Even a parcel that's going down can do some lifting.",
    par: 17,
    start: Building(
      [
        basket(1, 5, (1, 5)),
        basket(2, 1, (1, 6)),
        basket(4, 6, (4, 7)),
        basket(3, 5, (1, 7)),
        basket(2, 5, (2, 5)),
      ],
      [
        parcel(:dog, window(:red, 5), to: window(:red, 1)),
        parcel(:fish, window(:yellow, 4), to: window(:yellow, 6)),
        parcel(:keys, window(:yellow, 1), to: window(:yellow, 3)),
        parcel(:cake, window(:blue, 6), to: window(:blue, 2)),
        parcel(:books, window(:green, 4)),
        parcel(:brick, window(:violet, 5)),
      ],
      2,
    ),
  },
  House {
    address: :street(12),
    name: "The Street Party",
    story: "Five deliveries, one geranium, and the whole street watching. Biscuit has been told to be brave.",
    par: 20,
    start: Building(
      [
        basket(5, 6, (4, 7)),
        basket(3, 3, (1, 6)),
        basket(2, 6, (3, 6)),
        basket(4, 3, (2, 7)),
        basket(5, 2, (1, 6)),
      ],
      [
        parcel(:keys, window(:red, 6), to: window(:red, 4)),
        parcel(:cheese, window(:yellow, 6), to: window(:yellow, 2)),
        parcel(:dog, window(:green, 6), to: window(:green, 3)),
        parcel(:cake, window(:blue, 6), to: window(:blue, 2)),
        parcel(:bread, window(:violet, 6), to: window(:violet, 2)),
        parcel(:geranium, window(:yellow, 3)),
      ],
      2,
    ),
  },
]
