// Torques, in newton metres, and angles, in degrees. They're exact, so no rounding can push a
// reading past a limit, or back within it.
import decimal
import format
import json { Json }

// One end of an acceptance window.
pub type Limit = Decimal(3)

const max_whole_digits = 16  // as in the largest Limit
const max_places = 40
const places_in_rest = max_places - 3
const thousandth: i128 = 10_000_000_000_000_000_000_000_000_000_000_000_000  // in the 40th place

type Rest = i128 where 0 <= it < thousandth

// What a spindle measured, which has a Limit's range and up to 40 places. No integer type can hold
// that, so it's the number rounded down to three places, and the rest as a count of the 40th place.
// A number has only one such form, so equal numbers are `==`.
pub data Reading { floor: Limit, rest: Rest = 0 } where floor.units < Int.max_value() or rest == 0

// The number itself, as a count of the 40th place.
pub spec fn Reading.value(self) -> Int { @floor.units * thousandth + @rest }

pub spec fn value_of(limit: Limit) -> Int { limit.units * thousandth }

pub fn Reading.is_below(self, limit: Limit) -> Bool {
  claim result == (@value() < value_of(limit))

  @floor < limit
}

pub fn Reading.is_above(self, limit: Limit) -> Bool {
  claim result == (@value() > value_of(limit))

  @floor > limit or (@floor == limit and @rest > 0)
}

// This is how it gets to and from a numeric column.
pub Reading is Shown, FromText {
  // In full, with three places, and more only where it needs them.
  fn text(self) -> Text {
    if @rest == 0 { return @floor.text() }

    (sign, units, rest) = if @floor < 0 {
      ("-", -(@floor.units + 1), thousandth - @rest)
    } else {
      ("", @floor.units, @rest)
    }

    var text = "{sign}{decimal.text(units, 3)}{rest.text().pad_start(places_in_rest, '0')}"
    while text.ends_with("0") { _ = text.pop() }
    text
  }

  // Returns none if `text` isn't a number, is out of range or has too many places.
  fn read(text: Str) -> Reading? {
    if Limit.read(text) is some(floor) { return Reading { floor } }  // This is only for speed.

    written = try decimal.split(text)
    (digits, exponent) = written.significant()
    if exponent < -max_places or digits.size + exponent > max_whole_digits { return none }

    // The last of these is in the 40th place.
    padded = (digits + "0".repeat(max_places + exponent)).pad_start(places_in_rest + 1, '0')
    var units = i128(try padded.first_bytes(padded.size - places_in_rest).to_u64())
    var rest = try Rest.of(i128.parse(padded.last_bytes(places_in_rest)) catch _ { return none })
    if written.is_negative {
      (units, rest) = if rest == 0 { (-units, rest) } else { (-units - 1, thousandth - rest) }
    }

    if units == Int.max_value() and rest > 0 { return none }
    Reading { floor: Limit.units(try Int.of(units)), rest }
  }
}

// FromText alone would put it in quotes. Like a Limit, it's written bare, and read either way.
pub Reading is Json {
  fn put_to(self, edit out: json.Out, _: format.Levels) { out.put_json(to => to.add(@text())) }

  fn get_from<I: format.Reader of json.In>(edit input: I, _: format.Levels) -> Reading? {
    input.read_or_unfit(
      try input.json(sent => some(from_json(sent))),
      "must be a number that's in range, with at most 40 digits after the point",
    )
  }
}

fn from_json(sent: Str) -> Reading? {
  if not sent.starts_with(`"`) { return Reading.read(sent) }
  Reading.read((try json.Number.of(try json.unquote(sent))).source)
}
