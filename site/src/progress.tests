test "a bad value is all that's lost from what was saved" {
  bad = each("-1", "1.5", `"2"`, "[[]]", `{"best":1}`, "99999999999999999999")
  good = `[1,{"best":2,"route":[0]}]`
  read = Progress.read(
    `{"visits":[GOOD,[2,{"best":BAD,"route":[1]}],[3,{"best":5,"route":BAD}]],"last_house":BAD}`
      .replace("GOOD", good)
      .replace("BAD", bad)
  ) else panic("nothing was read")
  expect read.visit(:street(1)) == Visit { best: 2, route: [0] }
  expect read.visit(:street(2)) == Visit { route: [1] }
    and read.visit(:street(3)) == Visit { best: 5 }
  expect read.last_house == 1
}

test "an entry of the wrong shape is skipped, and those on both sides of it are kept" {
  bad = each("null", "7", "[]", `["two",{}]`, `{"2":{}}`, "[".repeat(200) + "]".repeat(200))
  read = Progress.read(`{"visits":[[1,{"best":2}],BAD,[3,{"best":5}]]}`.replace("BAD", bad))
  expect read?.visits == Map.of([(1, 2), (3, 5)], ((number, best)) => (number, Visit { best }))
}

test "a house that's saved twice keeps its better score" {
  read = Progress.read(`{"visits":[[1,{"best":4}],[1,{"best":2}],[1,{"best":6}]]}`)
  expect read?.visit(:street(1)).best == 2
}

test "the settings outlast scores that can't be read" {
  expect Progress.read(`{"visits":3,"last_house":7,"warns_of_dead_ends":false,"has_sound":"no"}`)
    == Progress { last_house: 7, warns_of_dead_ends: false }
}

// This also fails if Progress gets a field that `read` doesn't rescue.
test "whatever was saved outlasts a bad entry that's added to it" (progress: Progress) {
  text = json.encode(progress)
  expect Progress.read(text) == progress

  bad = if progress.visits.is_empty() { "null" } else { "null," }
  damaged = text.replace(`"visits":[`, `"visits":[` + bad)
  expect json.try_decode<Progress>(damaged) is none and Progress.read(damaged) == progress
}

test "text that isn't JSON isn't read, so that the browser keeps a copy of it" {
  expect Progress.read(each("", "hello", `{"visits":[[1,{"best":2}]`)) is none
}

test "a bad value in the Lane costs nothing else, there or in the street" {
  read = Progress.read(
    `{"visits":[[1,{"best":2}]],"lane_visits":[[1,{"best":-1,"route":[0,-1]}],7,[2,{"best":8}]],"last_house":5,"last_lane":9}`
  ) else panic("nothing was read")
  expect read.visit(:street(1)) == Visit { best: 2 } and read.visit(:street(2)) == Visit {}
  expect read.visit(:lane(1)).moves() == [Move { at: 0 }, Move { at: 0, crosses: true }]
  expect read.visit(:lane(2)) == Visit { best: 8 } and read.last_address() == :street(5)
}
