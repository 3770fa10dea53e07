// The eight houses of the Lane, where parcels are handed from basket to basket.
import ./building { Building }
import ./house { House }
import ./house_parts { basket, parcel, window }

pub const houses: List<House> = [
  House {
    address: :lane(1),
    name: "Pass It On",
    story: "The bread is upstairs in one column and wanted downstairs in the next. Happily, the people on the third floor open their window to both baskets.",
    par: 4,
    start: Building(
      [
        basket(2, 5, (3, 5)),
        basket(4, 5, (3, 5)),
        basket(4, 1, (1, 3)),
        basket(4, 2, (2, 4)),
        basket(1, 4, (2, 4)),
      ],
      [parcel(:bread, window(:yellow, 5), to: window(:green, 1))],
      1,
      shared: [window(:green, 3)],
    ),
  },
  House {
    address: :lane(2),
    name: "Crossed Paths",
    story: "Biscuit is going one way and the keys the other. There's one window where they can change baskets, and room on its sill for both.",
    par: 8,
    start: Building(
      [
        basket(5, 5, (3, 5)),
        basket(4, 4, (3, 5)),
        basket(3, 4, (1, 4)),
        basket(4, 5, (1, 5)),
        basket(4, 2, (1, 3)),
      ],
      [
        parcel(:dog, window(:blue, 5), to: window(:violet, 1)),
        parcel(:keys, window(:violet, 2), to: window(:blue, 3)),
      ],
      2,
      shared: [window(:violet, 3)],
    ),
  },
  House {
    address: :lane(3),
    name: "Hand to Hand",
    story: "The cheese is wanted two columns away, so it will need three baskets and two obliging neighbors.",
    par: 9,
    start: Building(
      [
        basket(2, 3, (1, 4)),
        basket(1, 5, (3, 5)),
        basket(4, 3, (3, 5)),
        basket(4, 2, (2, 5)),
        basket(3, 5, (3, 5)),
      ],
      [
        parcel(:cheese, window(:green, 5), to: window(:red, 1)),
        parcel(:geranium, window(:yellow, 5)),
      ],
      1,
      shared: [window(:yellow, 4), window(:green, 5)],
    ),
  },
  House {
    address: :lane(4),
    name: "The Borrowed Iron",
    story: "The cake only has to go down two floors, in its own basket. It's the weights that will have to call next door.",
    par: 11,
    start: Building(
      [
        basket(4, 1, (1, 3)),
        basket(1, 3, (1, 3)),
        basket(3, 5, (3, 5)),
        basket(4, 2, (1, 3)),
        basket(2, 5, (2, 5)),
      ],
      [
        parcel(:cake, window(:violet, 5), to: window(:violet, 3)),
        parcel(:brick, window(:yellow, 3)),
        parcel(:flatiron, window(:green, 5)),
      ],
      1,
      shared: [window(:green, 3)],
    ),
  },
  House {
    address: :lane(5),
    name: "Biscuit Goes Visiting",
    story: "Biscuit has been asked to tea on the fifth floor next door. He's no lightweight, and a melon is coming the other way.",
    par: 13,
    start: Building(
      [
        basket(4, 2, (1, 4)),
        basket(1, 6, (3, 6)),
        basket(4, 4, (3, 6)),
        basket(2, 4, (1, 4)),
        basket(2, 5, (1, 5)),
      ],
      [
        parcel(:dog, window(:red, 2), to: window(:yellow, 5)),
        parcel(:melon, window(:green, 6), to: window(:red, 3)),
        parcel(:flatiron, window(:yellow, 6)),
      ],
      1,
      shared: [window(:yellow, 3), window(:green, 6)],
    ),
  },
  House {
    address: :lane(6),
    name: "The Long Way Round",
    story: "The bread is wanted just one floor up, and two columns along. It will see the top of the house before it gets there.",
    par: 15,
    start: Building(
      [
        basket(1, 6, (2, 6)),
        basket(3, 4, (1, 6)),
        basket(4, 3, (1, 6)),
        basket(2, 6, (3, 6)),
        basket(3, 5, (2, 6)),
      ],
      [
        parcel(:bread, window(:yellow, 4), to: window(:blue, 5)),
        parcel(:melon, window(:violet, 6), to: window(:violet, 2)),
        parcel(:flatiron, window(:green, 6)),
        parcel(:geranium, window(:blue, 6)),
      ],
      1,
      shared: [window(:green, 6), window(:blue, 3)],
    ),
  },
  House {
    address: :lane(7),
    name: "Fair Exchange",
    story: "A fish for a cake, by way of the busiest floor in the Lane. Biscuit would like to be let out before he smells either.",
    par: 18,
    start: Building(
      [
        basket(5, 3, (3, 5)),
        basket(5, 3, (3, 5)),
        basket(5, 5, (1, 6)),
        basket(1, 5, (2, 5)),
        basket(1, 5, (1, 5)),
      ],
      [
        parcel(:fish, window(:green, 6), to: window(:red, 3)),
        parcel(:cake, window(:red, 5), to: window(:green, 1)),
        parcel(:dog, window(:violet, 5), to: window(:violet, 1)),
        parcel(:flatiron, window(:blue, 5)),
      ],
      1,
      shared: [window(:yellow, 3), window(:green, 3)],
    ),
  },
  House {
    address: :lane(8),
    name: "The Lane Supper",
    story: "Everyone is bringing something, and every window that can be opened is open. The cheese has the farthest to go.",
    par: 22,
    start: Building(
      [
        basket(4, 3, (1, 4)),
        basket(1, 4, (1, 4)),
        basket(4, 4, (3, 5)),
        basket(5, 4, (3, 5)),
        basket(4, 6, (3, 6)),
      ],
      [
        parcel(:cheese, window(:blue, 4), to: window(:red, 1)),
        parcel(:melon, window(:yellow, 4), to: window(:blue, 3)),
        parcel(:cake, window(:violet, 6), to: window(:violet, 3)),
        parcel(:flatiron, window(:green, 5)),
      ],
      1,
      shared: [window(:yellow, 3), window(:green, 3), window(:blue, 5)],
    ),
  },
]
