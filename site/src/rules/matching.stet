// Finds the product that a name means. It's only certain if the name is one of the product's own,
// since "butter" isn't peanut butter and "almond flour" isn't flour. All else is a suggestion.
import ./names { Name, are_alike, stem }
import ./product { Product }

// Each case holds the ids of products.
pub type Match = certain(Int) | one_of(List<Int>) | unknown(similar: List<Int>)

// The products that the name could stand for.
pub fn Match.candidates(self) -> List<Int> {
  if self is :unknown(_) { [] } else { @suggestions() }
}

// The same, or failing that the products that it's a little like.
pub fn Match.suggestions(self) -> List<Int> {
  match self {
    :certain(id) => [id]
    :one_of(ids) | :unknown(ids) => ids
  }
}

// A product with its names ready to compare. `stems` has those of all its names.
data Entry { product: Product, names: List<Name>, stems: List<Text> }

pub type Catalog { entries: List<Entry>, spellings: Set<List<Text>> }

const most_suggestions = 4

// These describe which ones to pick up, and not which product.
const preferences = Name("fresh ripe nice good big large medium small firm soft juicy usual")
const preserved = Name("frozen canned dried")

pub fn Catalog.new(products: [Product]) -> Catalog {
  claim every id: Int {
    result.product(id) == products.first_where(it => it.id == id)
  }

  entries = products.map(product => {
    names = [Name(product.name)] + product.nicknames.map(it => Name(it))
    Entry {
      product,
      stems: names.flat_map(it => it.stems),
      names: names.filter(it => not it.stems.is_empty()),
    }
  })

  names = entries.flat_map(it => it.names)
  Catalog { entries, spellings: Set.of(names.map(it => it.spelling())) }
}

pub fn Catalog.product(self, id: Int) -> Product? {
  claim if result is some(product) { product.id == id }

  @entries.first_where(it => it.product.id == id)?.product
}

pub fn Catalog.knows_word(self, stem: Text) -> Bool { @entries.any(it => it.stems.has(stem)) }

// Whether a product is one kind of what's named, as sourdough bread is of bread.
pub fn Catalog.is_kind_of(self, id: Int, name: Name) -> Bool {
  product = @product(id) else return false
  own = Name(product.name)
  own.ends_like(name) and not own.spelling().has("and")
}

// Whether these stems are one of a product's names, word for word.
pub fn Catalog.has_spelling(self, stems: [Text]) -> Bool { @spellings.has(stems) }

// Whether a name, such as "nice ripe", has nothing in it that could be bought.
pub fn is_only_preference(name: Name) -> Bool { name.is_within(preferences) }

pub fn is_preference(word: Str) -> Bool { preferences.stems.has(stem(word)) }

pub fn has_preference(name: Name) -> Bool { name.stems.any(it => preferences.stems.has(it)) }

pub fn Catalog.find(self, name: Name) -> Match {
  if not name.is_canned { return @find_by_words(name) }

  canned = @find_by_words(Name(name.full_label()))
  if canned is not :unknown(_) { return canned }

  plain = @find_by_words(Name(name.label))
  if plain is :certain(id) and @product(id) is some(product) and not product.may_come_in_cans() {
    :one_of([id])
  } else {
    plain
  }
}

fn Catalog.find_by_words(self, name: Name) -> Match {
  var named = @ids_where(entry => entry.names.any(it => it.is_same(name)))
  if named.is_empty() { named = @ids_where(entry => entry.is_described_by(name)) }
  if named is [id] { return :certain(id) }
  if named.is_empty() {
    named = @ids_where(entry => name.stems.all(it => entry.stems.has(it)))
  }

  if named.is_empty() { :unknown(@similar_to(name)) } else { :one_of(named) }
}

fn Catalog.ids_where(self, test: fn(Entry) -> Bool) -> List<Int> {
  @entries.filter_map(entry => if test(entry) { some(entry.product.id) } else { none })
}

// Whether this is one of the product's names, with nothing added that would change what it is.
fn Entry.is_described_by(self, name: Name) -> Bool {
  if name.stems.has("fresh") and @stems.any(it => preserved.stems.has(it)) { return false }
  @names.any(it => it.is_within(name))
    and name.stems.all(it => @stems.has(it) or preferences.stems.has(it))
}

// The products that a name could stand for, or else those of its kind, as oat milk is of almond
// milk's.
pub fn Catalog.kinds_of(self, name: Name) -> List<Int> {
  found = @find(name)
  if found is not :unknown(_) { return found.candidates() }

  last = name.stems.last() else return []
  @ids_where(entry => entry.names.any(it => are_alike(it.stems[it.stems.size - 1], last)))
}

// The products that have most in common with a name, best first.
pub fn Catalog.similar_to(self, name: Name) -> List<Int> {
  var scored = @entries.map(entry => (entry.likeness(name), entry.product.id))
  scored.retain(it => it.0 > 0)
  scored.sort_by(it => -it.0)
  scored.truncate(most_suggestions)
  scored.map(it => it.1)
}

// A later word counts for more, since the last one usually says what the thing is.
fn Entry.likeness(self, name: Name) -> Int {
  var score = 0
  for at, word in name.stems {
    if not preferences.stems.has(word) and @stems.any(it => are_alike(it, word)) { score += at + 1 }
  }

  score
}
