// The stock that a plan was made from. A plan is added to whatever stock.csv says, so it would be
// counted twice if that file were refreshed after the goods had moved.
import unicode { name_key }
import ./chain { Chain, Shop }
import ./sales { Count }

// What one shop had, by the names of the sizes.
pub data Stocktake { shop: Text, counts: Map<Text, Count> }

pub data Difference { shop: Text, size: Text, was: Count, now: Count }

pub fn Stocktake.new(sizes: [Text], shop: Shop) -> Stocktake {
  var counts = Map<Text, Count>()
  for at, size in sizes { counts[size] = shop.shelves[at].stock }
  Stocktake { shop: shop.name, counts }
}

// Goes through stock.csv in its order, and passes over any shop that has no stocktake.
pub fn first_difference(facts: Chain, earlier: [Stocktake]) -> Difference? {
  keys = earlier.map(each => name_key(each.shop))
  for shop in facts.shops {
    key = name_key(shop.name)
    for at, each in earlier {
      if keys[at] == key and each.difference(facts.sizes, shop) is some(found) { return found }
    }
  }

  none
}

// A size that has been added was 0, and one that has been removed is now 0.
fn Stocktake.difference(self, sizes: [Text], shop: Shop) -> Difference? {
  today = Stocktake.new(sizes, shop)
  for size in sizes + @counts.keys() {
    (was, now) = (@count(size), today.count(size))
    if was != now { return Difference { shop: shop.name, size, was, now } }
  }

  none
}

fn Stocktake.count(self, size: Str) -> Count {
  key = name_key(size)
  for name, pieces in @counts {
    if name_key(name) == key { return pieces }
  }

  0
}
