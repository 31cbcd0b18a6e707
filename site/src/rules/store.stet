// The store's products and their prices, and the order in which its aisles are walked.
import json { Json }
import text_search
import ./money { Tag }
import ./product { Product }

pub type Store {
  pub readonly products: List<Product> = [],
  pub readonly aisles: List<Text> = [],
  // The prices, by product. A bag is filled from the products alone, so no price can change one.
  tags: Map<Int, Tag> = Map(),
  // An id is never used twice, so an old answer or tick can't come to mean another product.
  next_id: Int = 1,
}
  claim every product in @products { product.id < @next_id }
  // allow(slow-guard): A store has tens of aisles.
  claim every product in @products { @aisles.has(product.aisle) }
  // allow(slow-guard): A table that's kept by hand has hundreds of rows, and not millions.
  claim every later in 0..@products.size {
    every earlier in 0..later { @products[earlier].id != @products[later].id }
  }

pub Store is Json

pub fn Store.new() -> Store { Store {} }

pub fn Store.product(self, id: Int) -> Product? { @products.first_where(it => it.id == id) }

pub fn Store.product_named(self, name: Str) -> Product? {
  @products.first_where(it => text_search.equals_no_case(it.name, name))
}

// Replaces the product that has this one's id, or else adds it under a new id. Returns its id.
pub fn Store.save(edit self, take product: Product) -> ignorable Int {
  if @aisles.first_where(it => text_search.equals_no_case(it, product.aisle)) is some(aisle) {
    product.aisle = aisle
  } else {
    @aisles.push(product.aisle)
  }

  if @products.find_where(it => it.id == product.id) is some(at) {
    @products[at] = product
  } else {
    product.id = @next_id
    @next_id += 1
    @products.push(product)
  }

  @drop_empty_aisles()
  product.id
}

pub fn Store.tag_of(self, id: Int) -> Tag { @tags.get(id) else Tag {} }

pub fn Store.set_tag(edit self, id: Int, tag: Tag) {
  claim @products == old @products and @aisles == old @aisles
  claim every other: Int {
    @tag_of(other) == if other == id { tag } else { (old self).tag_of(other) }
  }

  if tag == Tag {} { _ = @tags.swap_remove(id) } else { @tags[id] = tag }
}

pub fn Store.remove(edit self, id: Int) {
  at = @products.find_where(it => it.id == id) else return
  _ = @products.remove(at)
  _ = @tags.swap_remove(id)
  @drop_empty_aisles()
}

pub fn Store.clear(edit self) {
  @products.clear()
  @aisles.clear()
  @tags.clear()
}

fn Store.drop_empty_aisles(edit self) {
  @aisles = @aisles.filter(aisle => @products.any(it => it.aisle == aisle))
}

// Moves an aisle in front of another, or to the end.
pub fn Store.move_aisle(edit self, aisle: Text, before: Text?) {
  from = @aisles.find(aisle) else return
  _ = @aisles.remove(from)
  @aisles.insert(@aisles.find_where(it => it == before) else @aisles.size, aisle)
}

// How far along the walk an aisle comes.
pub fn Store.position_of(self, aisle: Text) -> Int {
  claim if @aisles.has(aisle) { @aisles.get(result) == aisle }

  @aisles.find(aisle) else @aisles.size
}
