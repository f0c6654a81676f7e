// Uneven stock takes thousands of top-ups, too many to compare every pair of shops for each. A
// top-up only lessens what shops lack and can give, so it makes no other top-up better. So this
// queues the shops by the top-up that each could last have had, and only asks the first again.
import ./suggestion { Suggestion }
import ./supply { Rank, Supply }

// `rank` is what `Supply.leader` last said of the shop.
data Waiting { shop: Size, rank: Rank }

// Ties go to the earlier shop, as they do in `Supply.leader`.
fn comes_first(one: Waiting, other: Waiting) -> Bool {
  (one.rank, -one.shop) > (other.rank, -other.shop)
}

pub type Receivers {
  // This is empty when every shop has to be asked.
  queue: Heap<Waiting> = Heap(),
}

pub fn Receivers.new() -> Receivers { Receivers {} }

// Returns the shop whose top-up is best. Displays have to be made up before the first call, since a
// transfer for a display can make a top-up better.
pub fn Receivers.best(edit self, offers: Supply) -> Size {
  shops = offers.plan.chain.shops.size
  if @queue.is_empty() {
    @queue = Heap.of(List.filled_by(shops, shop => ask(offers, shop)), comes_first)
  }

  for _ in 0..=shops {
    first = @queue.pop(comes_first) else panic("a chain has a shop")
    now = ask(offers, first.shop)
    @queue.push(now, comes_first)
    if now == first { return first.shop }
  }

  panic("a shop that's asked twice gives the same answer")
}

fn ask(offers: Supply, shop: Size) -> Waiting {
  Waiting { shop, rank: offers.leader([shop])?.rank else Rank {} }
}

// This has to follow each suggestion that's accepted.
pub fn Receivers.update(edit self, accepted: Suggestion) {
  // A pack can free what's on its shop's shelves, and so make any other shop's top-up better.
  if accepted is :pick(_) { @queue.clear() }
}
