// A pendulum's three numbers, as they're shown and typed.
import ./setup {
  Change, Degrees, Hundredths, Percent, Reading, least_hundredths, most_degrees, most_hundredths,
  most_percent,
}

type TwoPlaces = Decimal(2)

pub table Dial | label: Str | unit: Str | least: Int       | most: Int       | steps: Str {
  speed        | "Speed"    | " Hz"     | least_hundredths | most_hundredths | "hundredths"
  size         | "Size"     | "%"       | 1                | most_percent    | "whole numbers"
  timing       | "Timing"   | "°"       | 0                | most_degrees    | "whole numbers"
}

pub table Dial.amount_in(self, reading: Reading) -> Int {
  :speed  | _ => reading.speed
  :size   | _ => reading.size
  :timing | _ => reading.timing
}

pub fn Dial.text(self, amount: Int) -> Text {
  if self == :speed { "{TwoPlaces.units(amount)}{@unit}" } else { "{amount}{@unit}" }
}

pub fn Dial.range(self) -> Text {
  "{@label} goes from {@text(@least)} to {@text(@most)}, in {@steps}."
}

pub fn Dial.change_to(self, amount: Int) -> Change? {
  claim (result is not none) == (@least <= amount <= @most)

  match self {
    :speed => Change.speed(try Hundredths.of(amount))
    :size => Change.size(try Percent.of(amount))
    :timing => Change.timing(try Degrees.of(amount))
  }
}

// Gives none unless it's a number that's in range and on a step. Its unit may be left off.
pub fn Dial.read(self, typed: Str) -> Change? {
  text = typed.trim().lower_ascii()
  number = (text.strip_suffix(@unit.trim().lower_ascii()) else text).trim()

  // Many phones' keypads have only a comma. Three digits after one would be a thousand.
  is_decimal_comma = number.cut(',').1 is some(places) and places.size <= 2
  hundredths =
    (try TwoPlaces.read(if is_decimal_comma { number.replace(",", ".") } else { number })).units
  if self == :speed { return @change_to(hundredths) }
  if hundredths % 100 == 0 { @change_to(hundredths / 100) } else { none }
}
