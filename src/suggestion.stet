// One step that the program proposes, which the user accepts or undoes as a whole.
import ./chain { Chain }
import ./plan { Change, Plan, Transfer, is_one_parcel }
import ./supply { TopUp }

// One pack or loose piece from the warehouse.
pub data Pick { shop: Size, item: Size }

pub type Suggestion =
  | pick(Pick)
  | display(Transfer)  // towards the receiver's display of one size
  | top_up(TopUp)

pub spec fn Suggestion.transfers(self) -> [Transfer] {
  match self {
    :pick(_) => []
    :display(transfer) => [transfer]
    :top_up(top_up) => top_up.transfers
  }
}

// It moves something, and the plan would refuse no part of it.
pub spec fn Suggestion.fits(self, current: Plan) -> Bool {
  if self is :pick(pick) { return current.allows(:give(pick.shop, pick.item, 1)) }
  @transfers().size > 0
    and is_one_parcel(@transfers())
    and every transfer in @transfers() { current.allows(:send(transfer)) }
}

pub fn Suggestion.changes(self) -> List<Change> {
  claim if self is :pick(pick) {
    result == [:give(pick.shop, pick.item, 1)]
  } else {
    result.size == @transfers().size
      and every at, change in result { change == :send(@transfers()[at]) }
  }

  match self {
    :pick(pick) => [:give(pick.shop, pick.item, 1)]
    :display(transfer) => [:send(transfer)]
    :top_up(top_up) => top_up.transfers.map(transfer => Change.send(transfer))
  }
}

// The shop and the item of the grid's cell that gains. For a top-up, that's its smallest size.
pub fn Suggestion.cell(self, facts: Chain) -> (Size, Size) {
  match self {
    :pick(pick) => (pick.shop, pick.item)
    :display(transfer) => (transfer.to, facts.loose_item(transfer.size))
    :top_up(top_up) => (top_up.route.to, facts.loose_item(top_up.transfers[0].size))
  }
}

// The shops whose stock it changes.
pub fn Suggestion.shops(self) -> List<Size> {
  match self {
    :pick(pick) => [pick.shop]
    :display(transfer) => [transfer.from, transfer.to]
    :top_up(top_up) => [top_up.route.from, top_up.route.to]
  }
}
