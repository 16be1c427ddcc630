// Every measurement is a whole number of millimetres, so that geometry is exact.

pub const max_length = 100_000

pub type Length = Int where 1 <= it <= max_length
pub type Offset = Int where 0 <= it <= max_length

type Metres = Decimal(3)
type Centimetres = Decimal(1)

// Reads "3450", "3450mm", "345cm" or "3.45m". A bare "3.45" is refused, since its unit is a guess.
pub fn parse_millimetres(word: Str) -> Int? {
  if word.strip_suffix("mm") is some(number) { return number.to_int() }
  if word.strip_suffix("cm") is some(number) { return Centimetres.read(number)?.units }
  if word.strip_suffix("m") is some(number) { return Metres.read(number)?.units }
  word.to_int()
}

test "a length can be in any metric unit" {
  expect parse_millimetres(each("3450", "3450mm", "345cm", "345.0cm", "3.45m")) == 3450
}

test "a length is never rounded or guessed" {
  expect parse_millimetres(each("", "m", "3.45", "3,45m", "3.4567m", "1.25cm", "12ft")) is none
  expect parse_millimetres(each("99999999999999999999", "99999999999999999m")) is none
}
