// Numbers, units and measures. They're all whole numbers underneath, so that sixteen ounces are
// exactly a pound, and no rounding error can add a package or lose one.
import json { Json }

// A Number counts in six-thousandths, which hold thirds, sixteenths and three decimals exactly.
pub const one = 6000

// A larger number in a message is more likely a phone number than an amount.
pub const largest = 9999

pub type Number = Int where 1 <= it <= largest * one

pub type Dimension = weight | volume | count

// Each dimension is counted in the largest step that divides all of its units. The ounces, pints
// and gallons are those of the United States.
pub table Unit | dimension: Dimension | steps: Int     | singular: Str | plural: Str {
  gram         | :weight              | 1_600_000      | "g"           | "g"
  kilogram     | :weight              | 1_600_000_000  | "kg"          | "kg"
  ounce        | :weight              | 45_359_237     | "oz"          | "oz"
  pound        | :weight              | 725_747_792    | "lb"          | "lb"
  milliliter   | :volume              | 16_000_000     | "ml"          | "ml"
  liter        | :volume              | 16_000_000_000 | "L"           | "L"
  fluid_ounce  | :volume              | 473_176_473    | "fl oz"       | "fl oz"
  cup          | :volume              | 3_785_411_784  | "cup"         | "cups"
  pint         | :volume              | 7_570_823_568  | "pint"        | "pints"
  quart        | :volume              | 15_141_647_136 | "qt"          | "qt"
  gallon       | :volume              | 60_566_588_544 | "gal"         | "gal"
  piece        | :count               | 1              | "ct"          | "ct"
  dozen        | :count               | 12             | "dozen"       | "dozen"
}

pub data Measure is Json { number: Number, unit: Unit }

// Sizes can be compared only within one dimension.
pub fn Measure.size(self) -> i128 {
  claim result > 0 and result == @number * @unit.steps

  i128(@number) * @unit.steps
}

pub fn Measure.label(self) -> Text {
  "{number_label(@number)} {if @number > one { @unit.plural } else { @unit.singular }}"
}

// Returns none if the fraction is zero, is too large, or can't be held exactly.
pub fn fraction(numerator: Int, denominator: Int) -> Number? {
  claim if result is some(number) { number * denominator == numerator * one }

  parts = try numerator.checked_mul(one)
  if denominator <= 0 or parts % denominator != 0 { return none }
  Number.of(parts / denominator)
}

pub const fraction_signs: List<(Text, Int)> = [
  ("½", one / 2),
  ("¼", one / 4),
  ("¾", one * 3 / 4),
  ("⅓", one / 3),
  ("⅔", one * 2 / 3),
]

// Writes a number exactly, as in "2", "1½" or "16.9".
pub fn number_label(number: Number) -> Text {
  (whole, rest) = (number / one, number % one)
  if rest == 0 { return "{whole}" }

  leading = if whole > 0 { "{whole}" } else { "" }
  for (sign, value) in fraction_signs {
    if value == rest { return "{leading}{sign}" }
  }

  if rest * 1000 % one == 0 {
    return "{whole}.{(rest * 1000 / one).zero_pad(3)}".without_trailing_zeros()
  }

  var denominator = 2
  while rest * denominator % one != 0 { denominator += 1 }
  "{leading} {rest * denominator / one}/{denominator}".trim()
}
