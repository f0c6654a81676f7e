// Typing a number into the cursor's cell. It sets what the shop is given, or while there's a
// sender, what that sends to the shop.
part of app

// This is enough for any count in a file.
const max_digits = 7

fn App.type_digit(edit self, digit: Char) {
  if @typing_refusal() is some(reason) { return @refuse(reason) }
  if @typed.size < max_digits { @typed.push_char(digit) }
}

fn App.enter_number(edit self) {
  if @typed.is_empty() { return }
  count = replace(edit @typed, "").to_int() else panic("only a few digits can be typed")
  @set_number(count)
}

// Says why the cursor's cell takes no number, if it doesn't.
fn App.typing_refusal(self) -> Text? {
  if @sender is none { return none }
  route = @route() else return wording.no_receiver
  if @plan.bars.has(route) { return wording.route_barred }
  if @plan.chain.loose_size(@item) is none { return wording.packs_stay }
  none
}

// The transfers of the cursor's size that go by the route.
fn App.transfers_on_route(self) -> List<Transfer> {
  route = @route() else return []
  @plan.parcel(route).filter(each => @plan.chain.loose_item(each.size) == @item)
}

// The number that typing in the cursor's cell replaces.
fn App.number(self) -> Int {
  if @sender is none { return @plan.given[@item][@shop] }
  @transfers_on_route().sum(each => each.pieces)
}

fn App.set_number(edit self, count: Int) {
  if @typing_refusal() is some(reason) { return @refuse(reason) }
  if @route() is some(route) { @send(route, count) } else { @give(count) }
}

// Makes `count` the packs or loose pieces that the cursor's shop is given.
fn App.give(edit self, count: Int) {
  more = count - @number()
  if more > @plan.left[@item] { return @refuse(wording.shortage(@plan, @item)) }
  if count < 0 {
    return @refuse(wording.none_to_give_back(@plan.chain, @shop))
  }

  if more == 0 { return }

  change = Change.give(@shop, @item, more)
  @make_step([change], wording.change(@plan.chain, change))
}

// Makes `pieces` the total of the cursor's size that goes by the route, as one transfer.
fn App.send(edit self, route: Route, pieces: Int) {
  Route { from, to } = route
  size = @plan.chain.loose_size(@item) else panic("a pack's cell was refused")
  planned = @number()
  most = planned + @plan.spare(from, size)
  if pieces > most {
    return @refuse(wording.spares_only(@plan.chain, from, size, most))
  }

  if pieces < 0 { return @refuse(wording.sends_none(@plan.chain, from, size)) }
  if pieces == planned { return }

  var changes = @transfers_on_route().map(transfer => Change.cancel(transfer))
  if pieces > 0 { changes.push(:send(Transfer { from, to, size, pieces })) }

  difference = Transfer { from, to, size, pieces: (pieces - planned).abs() }
  effect: Change = if pieces > planned { :send(difference) } else { :cancel(difference) }
  @make_step(changes, wording.change(@plan.chain, effect))
}
