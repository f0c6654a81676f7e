// The stock that a plan was made from. A plan is added to whatever stock.csv says, so it would be
// counted twice if that file were refreshed after the goods had moved.
import unicode { name_key }
import ./chain { Chain, Shop }
import ./sales { Count }

// What one shop had, by the names of the sizes.
pub data Stocktake { shop: Text, counts: Map<Text, Count> }

pub data Difference { shop: Text, size: Text, was: Count, now: Count }

pub fn Stocktake.new(sizes: [Text], shop: Shop) -> Stocktake {
  var counts = Map<Text, Count>()
  for at, size in sizes { counts[size] = shop.shelves[at].stock }
  Stocktake { shop: shop.name, counts }
}

// If the shop is still in the chain, it has just these counts, and none of any other size.
pub spec fn Stocktake.is_true_of(self, facts: Chain) -> Bool {
  every shop in facts.shops { @allows(facts.sizes, shop) }
}

spec fn Stocktake.allows(self, sizes: [Text], shop: Shop) -> Bool {
  name_key(shop.name) != name_key(@shop) or @matches(sizes, shop)
}

spec fn Stocktake.matches(self, sizes: [Text], shop: Shop) -> Bool {
  (every at, size in sizes { @says(size, shop.shelves[at].stock) })
    and every name, pieces in @counts {
      pieces == 0 or any size in sizes { name_key(size) == name_key(name) }
    }
}

spec fn Stocktake.says(self, size: Str, count: Int) -> Bool {
  (any name, pieces in @counts { name_key(name) == name_key(size) and pieces == count })
    or (count == 0 and every name, _ in @counts { name_key(name) != name_key(size) })
}

// Goes through stock.csv in its order, and passes over any shop that has no stocktake.
pub fn first_difference(facts: Chain, earlier: [Stocktake]) -> Difference? {
  claim if result is none {
    every each in earlier { each.is_true_of(facts) }
  }

  keys = earlier.map(each => name_key(each.shop))
  for row, shop in facts.shops {
    invariant every done in facts.shops[..row] {
      every each in earlier { each.allows(facts.sizes, done) }
    }

    key = name_key(shop.name)
    for at, each in earlier {
      invariant every done in earlier[..at] { done.allows(facts.sizes, shop) }

      if keys[at] == key and each.difference(facts.sizes, shop) is some(found) { return found }
    }
  }

  none
}

// A size that has been added was 0, and one that has been removed is now 0.
fn Stocktake.difference(self, sizes: [Text], shop: Shop) -> Difference? {
  claim if result is none { @matches(sizes, shop) }

  for at, size in sizes {
    (was, now) = (@count(size), shop.shelves[at].stock)
    if was != now { return Difference { shop: shop.name, size, was, now } }
  }

  for size, was in @counts {
    is_removed = not sizes.any(other => name_key(other) == name_key(size))
    if is_removed and was != 0 { return Difference { shop: shop.name, size, was, now: 0 } }
  }

  none
}

fn Stocktake.count(self, size: Str) -> Count {
  claim @says(size, result)

  key = name_key(size)
  for name, pieces in @counts {
    if name_key(name) == key { return pieces }
  }

  0
}
