// Makes every house on the street, which shows that making one always ends, and that none has
// changed since they were published. It's too slow for the gate, so run it after editing the rules
// or the houses:
//
//     stet build slow/every_house.stet && tmp/every_house
import codec
import parallel
import sha256
import /site/src/house { Number }
import /site/src/street

const published = "535673038b0cc92b"

fn plan(number: Number) -> Text {
  house = street.house_at(:street(number))
  var text = "{house.number()} {house.name} {house.par} {house.start.friction}"
  for basket in house.start.baskets {
    text.add(", {basket.pounds} {basket.floor} {basket.lowest} {basket.highest}")
  }

  for parcel in house.start.parcels {
    :window(floor) = parcel.place else panic("a parcel starts at a window")
    text.add(", {parcel.item.name} {parcel.item.pounds} {parcel.bay} {floor}")
    if parcel.home is some(home) { text.add(" {home.floor}") }
  }

  text
}

fn main() -> u8 {
  plans = parallel.filled_by(999_999, i => plan(i + 1))
  fingerprint = codec.hex(sha256.sha256(plans.join("\n")))[..16]
  Console.print("Made {plans.size} houses. Their fingerprint is {fingerprint}.")
  if fingerprint == published { return 0 }
  Log.line("Some have changed, since the published ones' is {published}.")
  1
}
