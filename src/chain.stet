// The facts that an allocation starts from: what was delivered, and what each shop has and sells.
// Sizes, items and shops are known everywhere by their positions in these lists.
import time
import ./sales { Count, Rate }

// A kind of thing that the warehouse picks whole: a sealed pack, or a loose piece of one size.
// `mix` has the pieces of each size in one of them.
pub data Item { name: Text, mix: List<Count>, delivered: Count }

// One size in one shop, before anything is allocated.
pub data Shelf { stock: Count, minimum_display: Count, rate: Rate? }

pub data Shop { name: Text, shelves: List<Shelf> }

// The days, both included, whose sales the rates come from.
pub data Period { first: time.Date, last: time.Date }

pub data Chain {
  // These go from the smallest to the largest.
  sizes: List<Text>,
  // The packs come first, and then a loose piece of each size.
  items: List<Item>,
  shops: List<Shop>,
  sales_period: Period?,
}
  where sizes.size > 0
    and shops.size > 0
    and items.size >= sizes.size
    and items.all(item => item.mix.size == sizes.size)
    and shops.all(shop => shop.shelves.size == sizes.size)

pub fn Chain.every_shop(self) -> List<Size> { List.filled_by(@shops.size, shop => shop) }

pub fn Chain.pack_kinds(self) -> Size { @items.size - @sizes.size }

pub fn Chain.loose_item(self, size: Size) -> Size { @pack_kinds() + size }

// Returns the size of a loose piece, or none for a pack.
pub fn Chain.loose_size(self, item: Size) -> Size? { Size.of(item - @pack_kinds()) }

pub fn Chain.shelf(self, shop: Size, size: Size) -> Shelf { @shops[shop].shelves[size] }
