// The shop that `A` asks about a top-up. A top-up only lessens what shops lack and can give, so it
// makes no other top-up better. So this queues the shops by the top-up that each could last have
// had, and only asks the first again.
import ./supply { Rank, Supply }

// `rank` is what `Supply.leader` last said of the shop.
data Waiting { shop: Size, rank: Rank }

// Ties go to the earlier shop, as they do in `Supply.leader`.
fn comes_first(one: Waiting, other: Waiting) -> Bool {
  (one.rank, -one.shop) > (other.rank, -other.shop)
}

pub type Receivers {
  // This is empty until the first call of `best`, which asks every shop.
  queue: Heap<Waiting> = Heap(),
}

pub fn Receivers.new() -> Receivers { Receivers {} }

// Returns the shop whose top-up is best. Only top-ups may be planned between one call and the next,
// since a pick or a transfer for a display can make a top-up better.
pub fn Receivers.best(edit self, offers: Supply) -> Size {
  shops = offers.plan.chain.shops.size
  if @queue.is_empty() {
    @queue = Heap.of(List.filled_by(shops, shop => ask(offers, shop)), comes_first)
  }

  for _ in 0..=shops {
    first = @queue.pop(comes_first) else panic("a chain has a shop")
    now = ask(offers, first.shop)
    @queue.push(now, comes_first)
    if now == first { return first.shop }
  }

  panic("a shop that's asked twice gives the same answer")
}

fn ask(offers: Supply, shop: Size) -> Waiting {
  Waiting { shop, rank: offers.leader([shop])?.rank else Rank {} }
}
