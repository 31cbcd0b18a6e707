// The ways in which a customer can say how much they want.
import ./measure { Measure, Number, number_label, one }

pub type Role =
  | wrapper  // People use these loosely, and say "a carton of milk" when it comes in a jug.
  | single   // A wrapper that may also be one piece of a multipack.
  | exact    // This only means a package if the product comes that way.
  | portion  // Part of something, which is seldom sold by itself.

pub table Container | plural: Str | role: Role {
  pack              | "packs"     | :wrapper
  bag               | "bags"      | :wrapper
  box               | "boxes"     | :wrapper
  carton            | "cartons"   | :wrapper
  jar               | "jars"      | :wrapper
  jug               | "jugs"      | :wrapper
  tub               | "tubs"      | :wrapper
  block             | "blocks"    | :wrapper
  bar               | "bars"      | :single
  bottle            | "bottles"   | :single
  can               | "cans"      | :single
  roll              | "rolls"     | :single
  stick             | "sticks"    | :single
  bunch             | "bunches"   | :exact
  case              | "cases"     | :exact
  head              | "heads"     | :exact
  loaf              | "loaves"    | :exact
  clove             | "cloves"    | :portion
  handful           | "handfuls"  | :portion
  slice             | "slices"    | :portion
  sprig             | "sprigs"    | :portion
  stalk             | "stalks"    | :portion
}

// What the customer's own item makes of an "x2", whatever is put in its place later.
pub type Multiple =
  | plain    // "Limes x3" and "milk x2" are like any other number.
  | unclear  // "Eggs x2" may be pieces or packages.

pub type Amount =
  | measured(Measure)          // "two pounds"
  | packed(Number, Container)  // "two cans"
  | bare(Number)               // "two"
  | times(Number, Multiple)    // "x2"
  | packages(Number)           // Of whatever the store sells. Only the shopper speaks of these.
  | unstated                   // "some", or nothing at all
  | vague                      // "a few", or a number that can't be right

pub fn Amount.is_definite(self) -> Bool { self is not (:unstated | :vague) }

pub fn Amount.number(self) -> Number? {
  match self {
    :measured(asked) => asked.number
    :packed(number, _) | :bare(number) | :times(number, _) | :packages(number) => number
    :unstated | :vague => none
  }
}

// Whether this counts more than one of something, as "6" and "a dozen" do but "6 lb" doesn't.
pub fn Amount.is_several(self) -> Bool {
  if self is :measured(asked) { return asked.unit.dimension == :count and asked.size() > one }
  @number() is some(number) and number > one
}

pub fn Amount.without_times(self) -> Amount {
  if self is :times(number, _) { :bare(number) } else { self }
}

// A plain multiple is compared as the number that it is.
pub fn Amount.plainly(self) -> Amount {
  if self is :times(number, :plain) { :bare(number) } else { self }
}

pub fn Amount.container(self) -> Container? {
  if self is :packed(_, container) { container } else { none }
}

pub fn Amount.label(self) -> Text {
  match self {
    :measured(asked) => asked.label()
    :packed(number, container) if number > one => "{number_label(number)} {container.plural}"
    :packed(number, container) => "{number_label(number)} {container.name}"
    :bare(number) | :times(number, :plain) => number_label(number)
    :times(number, :unclear) => "×{number_label(number)}"
    :packages(number) =>
      "{number_label(number)} {if number > one { "packages" } else { "package" }}"
    :unstated => "some"
    :vague => "unclear amount"
  }
}
