// The sentences that tell a player what has happened, and why.
import ./building { Building }
import ./delivery
import ./house { Address, Color, House }
import ./move { Move }
import ./parcel { Parcel, Sill, capitalized }
import ./rope { Pull }
import ./timeline { Timeline }
import ./turn { Turn }

const opening: List<Text> = [
  "Pick a glowing parcel to move it in or out of its basket.",
  "The heaviest basket sinks and lifts the lightest, if they differ by more than the friction.",
]

pub const reset_by_other_tab =
  "This game was won or started over in another tab, and Undo brings it back."

fn color(bay: Int) -> Str { Color.all[bay].label }

fn name(sill: Sill) -> Text { "{color(sill.bay)} {sill.floor}" }

// Where no parcel can leave its column, the floor is enough to tell a window by.
fn window(building: Building, sill: Sill) -> Text {
  if building.shared.is_empty() { "floor {sill.floor}" } else { name(sill) }
}

fn at_window(building: Building, sill: Sill) -> Text {
  "{if building.shared.is_empty() { "on" } else { "at" }} {window(building, sill)}"
}

// Says where the last parcel went, and then has a line for each pull.
pub fn report(turn: Turn) -> List<Text> {
  move = turn.route.last() else return opening
  [arrival(turn.building, move.at)] + aftermath([turn])
}

// The same for a press of Deliver, which made the last `count` transfers.
pub fn report_press(timeline: Timeline, count: Int) -> List<Text> {
  after = timeline.turn()
  delivered = after.route[after.route.size - count..].map(move => arrival(after.building, move.at))
  turns = List.filled_by(count, done => copy timeline.earlier(count - 1 - done))
  [delivered.join(" ")] + aftermath(turns)
}

// Says why each parcel that was waiting before that press is still aboard.
pub fn why_aboard(timeline: Timeline, count: Int) -> List<Text> {
  before = timeline.earlier(count).building
  var reasons = List<Text>()
  for at, parcel in timeline.turn().building.parcels {
    if delivery.handover(before, at) is none or parcel.is_delivered() { continue }
    reasons.push("{color(parcel.bay)} moved away before the {parcel.item.name} could be delivered.")
  }

  reasons
}

fn arrival(building: Building, at: Int) -> Text {
  parcel = building.parcels[at]
  match parcel.place {
    :basket => "{parcel.item.title()} loaded into {color(parcel.bay)}."
    :window(floor) => {
      sill = Sill { bay: parcel.bay, floor }
      if parcel.is_delivered() {
        "{parcel.item.title()} delivered to {window(building, sill)}."
      } else {
        "{parcel.item.title()} left {at_window(building, sill)}."
      }
    }
  }
}

// What the rope did in these turns, with the weights as they were in each.
fn aftermath(turns: [Turn]) -> List<Text> {
  end = turns[turns.size - 1].building
  if end.is_solved() { return ["That's everything."] }
  pulls = turns.flat_map(turn => turn.pulls.map(pull => describe_pull(pull, turn.building)))
  if pulls.is_empty() { [why_still(end)] } else { pulls }
}

fn describe_pull(pull: Pull, building: Building) -> Text {
  (sinker, riser) = (weighed(building, pull.sinker), weighed(building, pull.riser))
  "{sinker} lifts {riser} by {pull.floors.with_noun("floor", "floors")}."
}

fn weighed(building: Building, bay: Int) -> Text {
  "{color(bay)} ({building.baskets[bay].pounds} lb)"
}

fn why_still(building: Building) -> Text {
  baskets = building.baskets
  if rope.heaviest(baskets) is some(heavy) and rope.lightest(baskets) is some(light) {
    difference = baskets[heavy].pounds - baskets[light].pounds
    if difference > 0 {
      return "Nothing moves: {color(heavy)} outweighs {color(light)} by {difference} lb, and friction holds that."
    }
  }

  "Nothing moves: no basket with room to sink outweighs one with room to rise."
}

pub fn why_refused(building: Building, at: Int) -> Text {
  parcel = building.parcels[at]
  own = hanging(building, parcel.bay)
  if building.shared.any(sill => parcel.is_at(sill)) {
    return "{hanging(building, parcel.bay - 1)} and {own}, so neither can reach the {parcel.item.name}."
  }

  "{own}, so it can't reach the {parcel.item.name}."
}

fn hanging(building: Building, bay: Int) -> Text {
  "{color(bay)} is on floor {building.baskets[bay].floor}"
}

// Where a parcel is, and where it has to go.
pub fn whereabouts(building: Building, parcel: Parcel) -> Text {
  now = match parcel.place {
    :basket => "In {color(parcel.bay)}"
    :window(floor) => {
      sill = Sill { bay: parcel.bay, floor }
      if parcel.is_delivered() { return "Delivered to {window(building, sill)}" }
      capitalized(at_window(building, sill))
    }
  }

  home = parcel.home else return "{now}, just a weight"
  "{now}, wanted {at_window(building, home)}"
}

// Just where it has to go, for a narrow screen.
pub fn wanted(building: Building, parcel: Parcel) -> Text {
  if parcel.home is some(home) { "to {window(building, home)}" } else { "a weight" }
}

pub fn verb(parcel: Parcel) -> Str {
  if parcel.place == :basket { "Unload" } else { "Load" }
}

// The basket or the window that a move takes its parcel to, as in "into Green" or "at Green 3".
pub fn destination(building: Building, move: Move) -> Text {
  parcel = building.parcels[move.at]
  bay = building.bay_after(move) else panic("only a move that's allowed is described")
  if parcel.place != :basket { return "into {color(bay)}" }
  "at {name(Sill { bay, floor: building.baskets[parcel.bay].floor })}"
}

// In the street a parcel has only one place to go, which needs no saying.
pub fn instruction(building: Building, move: Move) -> Text {
  parcel = building.parcels[move.at]
  text = "{verb(parcel)} the {parcel.item.name}"
  if building.shared.is_empty() { text } else { "{text} {destination(building, move)}" }
}

// Where the baskets would go, as the picture shows it in outline.
pub fn forecast(building: Building, move: Move) -> Text {
  next = building.after(move) else panic("only a move that's allowed is described")
  var changes = List<Text>()
  for bay, basket in next.building.baskets {
    from = building.baskets[bay].floor
    if basket.floor == from { continue }
    changes.push(
      "{color(bay)} {if basket.floor < from { "sinks" } else { "rises" }} to {basket.floor}"
    )
  }

  if changes.is_empty() { "No basket moves." } else { "{changes.join(", ")}." }
}

pub fn preview(building: Building, moves: [Move]) -> List<Text> {
  ["Forecast"] + moves.map(move => "{instruction(building, move)}: {forecast(building, move)}")
}

pub fn hint(building: Building, move: Move, left: Int) -> List<Text> {
  [
    "{instruction(building, move)}.",
    "You can finish in {left.with_noun("more transfer", "more transfers")}.",
  ]
}

pub fn label(address: Address) -> Text {
  match address {
    :street(number) => "No. {number}"
    :lane(number) => "Lane {number}"
  }
}

pub fn verdict(house: House, transfers: Int) -> Text {
  if transfers <= house.par {
    return "{transfers} transfers, and it can't be done in fewer."
  }

  "{transfers} transfers. It can be done in {house.par}."
}

// The picture in words, for someone who can't see it.
pub fn describe(building: Building) -> Text {
  var text = "A house with a friction of {building.friction} lb."
  for bay, basket in building.baskets {
    text.add(" {weighed(building, bay)} is on floor {basket.floor},")
    text.add(" with stops at {basket.lowest} and {basket.highest}.")
  }

  for sill in building.shared {
    text.add(" The window {name(sill)} is shared by {color(sill.bay - 1)} and {color(sill.bay)}.")
  }

  text
}
