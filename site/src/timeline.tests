import random
import test_tabs { BrowserTab, css, open_tab, wait }
import ./first_houses { houses }
import ./model { State }
import ./opening { open_silent }
import ./reading { basket_floors, score }

// House 4 has three parcels, and a dead end is never far away.
const start = houses[3].start
const distances = model.distances(start)

type Step = dog | keys | bread | undo | redo | restart | reload | back_up

fn state_after(route: [Int]) -> State? {
  var state = model.state_of(start)
  for at in route { state = try model.moved(start, state, Move { at }) }
  state
}

fn transfers_left(route: [Int]) -> Int? { distances.get(try state_after(route)) }

// How many transfers have to come off the end of a route before it can be won.
fn steps_back(route: [Int]) -> Int {
  if transfers_left(route) is none { 1 + steps_back(route[..route.size - 1]) } else { 0 }
}

// The model keeps only routes, in two stacks, and works out the rest afresh each time.
data Stacks {
  route: List<Int> = [],
  past: List<List<Int>> = [],
  future: List<List<Int>> = [],
  // The latest change was another tab's, and took this one to the start.
  was_reset: Bool = false,
}

fn Stacks.go_to(edit self, take route: List<Int>) {
  @past.push(replace(edit @route, route))
  @future = []
}

fn Stacks.follow(edit self, step: Step) {
  (is_won, earlier_steps) = (transfers_left(@route) == 0, @past.size)
  match step {
    :dog | :keys | :bread => {
      longer = @route + [Int(step)]
      if not is_won and state_after(longer) is not none { @go_to(longer) }
    }
    :undo => if @past.pop() is some(earlier) { @future.push(replace(edit @route, earlier)) }
    :redo => if @future.pop() is some(later) { @past.push(replace(edit @route, later)) }
    :restart => if not @route.is_empty() { @go_to([]) }
    :reload => {
      if is_won { @route = [] }
      @past = List.filled_by(@route.size, done => @route[..done].list())
      @future = []
    }
    :back_up => for _ in 0..steps_back(@route) { @follow(:undo) }
  }

  if step == :reload or @past.size != earlier_steps { @was_reset = false }
}

test "a Timeline agrees with two stacks of routes" (steps: List<Step>) {
  var timeline = Timeline.resume(start, []), stacks = Stacks {}
  for step in steps {
    match step {
      :dog | :keys | :bread => _ = timeline.transfer(Move { at: Int(step) })
      :undo => _ = timeline.undo()
      :redo => _ = timeline.redo()
      :restart => _ = timeline.start_over()
      :reload => {
        is_won = timeline.turn().building.is_solved()
        timeline = Timeline.resume(start, if is_won { [] } else { timeline.turn().route })
      }
      :back_up => timeline.back_up(steps_back(stacks.route))
    }

    stacks.follow(step)
    expect timeline.turn().route == stacks.route.map(at => Move { at })
    expect model.state_of(timeline.turn().building) == state_after(stacks.route)
    expect timeline.can_undo() != stacks.past.is_empty()
    expect timeline.can_redo() != stacks.future.is_empty()
  }
}

fn take_step(tab: BrowserTab, edit stacks: Stacks, step: Step) {
  match step {
    :dog | :keys | :bread => tab.press("{Int(step) + 1}")
    :undo => tab.press("z")
    :redo => tab.press("y")
    :restart => tab.press("r")
    :reload => tab.reload()
    :back_up => if steps_back(stacks.route) > 0 { tab.click(css(".dead-end button")) }
  }

  stacks.follow(step)
  wait(5s)
}

// Compares what a player would see with the model.
fn expect_shown(tab: BrowserTab, stacks: Stacks) {
  count = steps_back(stacks.route)
  expect score(tab)[0] == "{stacks.route.size}"
  expect state_after(stacks.route)?.floors.map(floor => F64(floor)) == basket_floors(tab)
  expect tab.texts(css(".dead-end button")).first()
    == if count > 0 { "Back up {count}" } else { none }
  expect tab.is_disabled("Undo") == stacks.past.is_empty()
  expect tab.is_disabled("Redo") == stacks.future.is_empty()
  expect tab.has_text(css(".news"), "in another tab") == stacks.was_reset
}

fn expect_page_to_follow(steps: [Step]) {
  tab = open_silent("/?house=4")
  var stacks = Stacks {}
  for step in steps {
    take_step(tab, edit stacks, step)
    expect_shown(tab, stacks)
  }
}

test "Back up finds its way after Restart, Redo and a reload" with test_tabs {
  set_time_limit(120s)
  dead_end: List<Step> = [:dog, :dog, :bread, :keys, :keys]
  expect steps_back([0, 0, 2, 1, 1]) == 3
  sequels: List<List<Step>> = [
    [:restart, :undo, :back_up, :redo, :redo, :back_up],
    [:restart, :bread, :dog, :dog, :back_up, :undo, :undo, :undo, :undo, :back_up],
    [:undo, :reload, :back_up, :redo, :keys, :back_up],
    [:back_up, :keys, :bread, :bread, :keys, :undo, :redo, :reload],
  ]

  expect_page_to_follow(dead_end + sequels[each(0..4)])
}

type Side = left | right

fn Stacks.unfinished(self) -> List<Int> {
  if transfers_left(@route) == 0 { [] } else { @route }
}

// A house has one game. A tab that's behind catches up as its player would, by a restart if it has
// to and then a transfer at a time, so Undo can bring back whatever it showed.
fn Stacks.catch_up(edit self, route: [Int]) {
  if @unfinished() == route { return }
  if route.size < @route.size or route[..@route.size] != @route { @go_to([]) }
  while @route.size < route.size { @go_to(route[..@route.size + 1].list()) }
  @was_reset = route.is_empty()
}

fn expect_tabs_to_share(moves: [(Side, Step)]) {
  tabs = [open_silent("/?house=4"), open_silent("/?house=4")]
  var models = [Stacks {}, Stacks {}]
  for (side, step) in moves {
    (acting, watching) = (Int(side), 1 - Int(side))
    take_step(tabs[acting], edit models[acting], step)
    route = models[acting].unfinished()
    models[watching].catch_up(route)
    for i, tab in tabs { expect_shown(tab, models[i]) }
  }
}

// These run in Chromium, where a test with parameters would take many minutes.
test "two tabs at one house play one game, and neither loses a position" with test_tabs {
  set_time_limit(120s)
  var rng = random.new(each(0..5))
  expect_tabs_to_share(
    List.filled_by(20, _ => (Side.all[rng.below(2)], Step.all[rng.below(Step.all.size)]))
  )
}

test "so they do around a win, which random steps seldom reach" with test_tabs {
  set_time_limit(120s)
  win: List<Step> = [:bread, :bread, :keys, :dog, :dog, :keys]
  sequels: List<List<(Side, Step)>> = [
    [(:right, :undo), (:left, :keys), (:left, :undo), (:right, :redo)],
    [(:right, :dog), (:left, :undo), (:left, :undo), (:right, :undo)],
    [(:left, :restart), (:right, :reload), (:left, :undo), (:left, :undo)],
  ]

  expect_tabs_to_share(win.map(step => (Side.left, step)) + sequels[each(0..3)])
}

// What a player can do without playing or leaving the house.
type Aside = street | back_and_forth | hint | warnings | other_house_in_other_tab

fn take_aside(tab: BrowserTab, aside: Aside) {
  match aside {
    :street => {
      tab.click("Houses")
      tab.click(css("nav a[aria-current]"))
    }
    :back_and_forth => {
      tab.back()
      tab.forward()
    }
    :hint => tab.press("h")
    :warnings => for _ in 0..2 { tab.click("Warn me at dead ends") }
    :other_house_in_other_tab => {
      other = open_tab("/?house=2")
      other.press("1")
      other.close()
    }
  }
}

test "nothing but playing changes the game or its history" with test_tabs {
  set_time_limit(120s)
  games: List<List<Step>> = [
    [:bread, :bread, :restart, :keys, :undo],
    [:dog, :dog, :bread, :keys, :undo],
    [:bread, :bread, :keys, :dog, :dog, :keys],
  ]

  tab = open_silent(each("/?house=4&from=mail", "/?house=04#top"))
  var stacks = Stacks {}
  for step in games[each(0..3)] { take_step(tab, edit stacks, step) }
  for aside in Aside.all {
    take_aside(tab, aside)
    expect_shown(tab, stacks)
  }
}

test "a tab that was taken to the start says so until its game changes, whatever the cause"
    with test_tabs {
  set_time_limit(120s)
  causes: List<List<Step>> = [
    [:bread, :restart],
    [:bread, :undo],
    [:bread, :bread, :keys, :dog, :dog, :keys],
  ]

  tab = open_silent("/?house=4&from=mail")
  (elsewhere, other) = (open_silent("/?house=3"), open_silent("/?house=4"))
  var stacks = Stacks {}, others = Stacks {}
  for step in causes[each(0..3)] {
    take_step(other, edit others, step)
    stacks.catch_up(others.unfinished())
  }

  expect stacks.was_reset
  for aside in Aside.all {
    take_aside(tab, aside)
    expect_shown(tab, stacks)
  }

  expect not elsewhere.has_text(css(".news"), "in another tab")
  take_step(tab, edit stacks, each(Step.undo, Step.bread, Step.reload))
  expect not stacks.was_reset
  expect_shown(tab, stacks)
}
