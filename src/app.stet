// The state of the interface, and what the user can do to it. It knows nothing of the screen or of
// files.
part typing

import ./leftovers
import ./needs { Weeks }
import ./picking
import ./plan { Change, Plan, Route, Transfer, has_only_moved, is_one_parcel }
import ./settings { MinimumParcel, Settings }
import ./shortcuts { Shortcuts }
import ./suggest
import ./suggestion { Suggestion }
import ./wording

// The answer to the last key. `added` lists pieces that no other line has shown, so it may wrap.
pub type Notice = done(Text) | added(Text) | refused(Text)

// The changes that one key made, which are undone together, and what to call them.
data Step { changes: List<Change>, summary: Text }

// The lists can't change while they're open, so their lines are worked out once.
pub type Page = grid | lists(Frozen<List<Text>>) | help

pub data App {
  plan: Plan,
  settings: Settings = Settings {},
  page: Page = :grid,
  // The cursor's row and column.
  shop: Size = 0,
  item: Size = 0,
  // While there's a sender, typing sets what it sends to the cursor's shop.
  sender: Size? = none,
  // The digits that have been typed into the cursor's cell, but not entered yet.
  typed: Text = "",
  notice: Notice? = none,
  // Why the plan on the screen isn't on the disk.
  save_failure: Text? = none,
  past: List<Frozen<Step>> = [],
  undone: List<Frozen<Step>> = [],
  is_finished: Bool = false,
}

// Which shops a suggestion is for.
pub type Scope = any_shop | this_shop

pub type Action =
  | type_digit(Char)
  | delete_digit
  | discard_digits
  | enter
  | move(rows: Int, columns: Int)
  | first_column
  | last_column
  | add(Int)
  | clear
  | accept(Scope)
  | accept_all
  | cancel_transfers
  | toggle_sending
  | send_leftovers
  | toggle_bar
  | undo
  | redo
  | change_season(Int)
  | change_minimum(Int)
  | show_lists
  | show_help
  | show_grid
  | quit

pub fn App.act(edit self, action: Action) {
  @notice = none

  // As in a spreadsheet, a number is entered by moving on. If it's refused, the key does no more,
  // so that the user sees why.
  is_typing = action is :type_digit(_) | :delete_digit | :discard_digits
  if not is_typing { @enter_number() }
  if @notice is some(:refused(_)) { return }

  match action {
    :type_digit(digit) => @type_digit(digit)
    :delete_digit => _ = @typed.pop()
    :discard_digits => @typed.clear()
    :enter => {}
    :move(rows, columns) => @move_cursor(rows, columns)
    :first_column => @item = 0
    :last_column => @item = @plan.chain.items.size - 1
    :add(count) => @set_number(@number() + count)
    :clear => @set_number(0)
    :accept(scope) => @accept(scope)
    :accept_all => @accept_all()
    :cancel_transfers => @cancel_transfers()
    :toggle_sending => @sender = if @sender is none { @shop } else { none }
    :send_leftovers => @send_leftovers()
    :toggle_bar => @toggle_bar()
    :undo => @undo()
    :redo => @redo()
    :change_season(step) => if Weeks.of(@settings.weeks + step) is some(weeks) {
      @settings.weeks = weeks
    }
    :change_minimum(step) => if MinimumParcel.of(@settings.minimum_parcel + step) is some(pieces) {
      @settings.minimum_parcel = pieces
    }
    :show_lists => @page = :lists(Frozen.of(picking.lists(@plan).lines().map(line => copy line)))
    :show_help => @page = :help
    :show_grid => @page = :grid
    :quit => @is_finished = true
  }
}

// The cursor stops at the edges of the grid.
fn App.move_cursor(edit self, rows: Int, columns: Int) {
  @shop = (@shop + rows).clamp(0, @plan.chain.shops.size - 1)
  @item = (@item + columns).clamp(0, @plan.chain.items.size - 1)
}

// The route from the sender to the cursor's shop. There's none on the sender's own row.
pub fn App.route(self) -> Route? {
  from = try @sender
  if from == @shop { none } else { Route { from, to: @shop } }
}

fn App.send_leftovers(edit self) {
  claim before App.apply(state, change) { state.plan.allows(change) }
  claim leftovers.suits_season(old @plan, @plan, @settings.weeks)
  claim if @notice is some(:refused(_)) { identical(self, App { ..old self, notice: @notice }) }

  // **Agrees with the grid.** Neither reason for sending nothing contradicts the stock.
  claim before wording.no_leftovers(_, route) {
    leftovers.none_wanted(old @plan, (old @settings).weeks, route)
  }

  claim before wording.not_arrived(_, route) {
    leftovers.is_awaited(old @plan, (old @settings).weeks, route)
  }

  if @sender is none { return @refuse(wording.how_to_send_leftovers) }
  route = @route() else return @refuse(wording.no_receiver)
  if @plan.bars.has(route) { return @refuse(wording.route_barred) }
  if not leftovers.any_pieces_wanted(@plan, @settings.weeks, route) {
    return @refuse(wording.no_leftovers(@plan.chain, route))
  }

  transfers = leftovers.transfers(@plan, @settings.weeks, route)
  if transfers.is_empty() { return @refuse(wording.not_arrived(@plan.chain, route)) }

  @send_parcel(transfers)
  @announce(transfers.map(transfer => Change.send(transfer)), may_wrap: true)
}

fn App.shops(self, scope: Scope) -> List<Size> {
  match scope {
    :any_shop => @plan.chain.every_shop()
    :this_shop => [@shop]
  }
}

pub fn App.suggestion(self, scope: Scope) -> Suggestion? {
  suggest.next(@plan, @settings, @shops(scope))
}

// The cursor goes to the cell that changed, so that the user sees the effect.
fn App.accept(edit self, scope: Scope) {
  claim before App.apply(state, change) { state.plan.allows(change) }

  found = @suggestion(scope) else return @refuse(wording.nothing_to_suggest)
  @apply_suggestion(found)
  @announce(found.changes())
  (@shop, @item) = found.cell(@plan.chain)
}

fn App.accept_all(edit self) {
  claim before App.apply(state, change) { state.plan.allows(change) }
  claim terminates

  var accepted = List<Change>(), count = 0
  var search = Shortcuts.new(@plan, @settings)
  loop {
    decreases @plan.unmoved()

    found = search.next(@plan) else break
    @apply_suggestion(found)
    accepted.append(found.changes())
    search.update(@plan, found)
    count += 1
  }

  if count == 0 { return @refuse(wording.nothing_to_suggest) }
  @announce(accepted, count)
}

fn App.apply_suggestion(edit self, found: Suggestion) {
  proved require found.fits(@plan)

  claim before App.apply(state, change) { state.plan.allows(change) }
  claim @plan.unmoved() < (old self).plan.unmoved()

  match found {
    :pick(pick) => @apply(:give(pick.shop, pick.item, 1))
    :display(transfer) => @apply(:send(transfer))
    :top_up(top_up) => @send_parcel(top_up.transfers)
  }
}

fn App.send_parcel(edit self, transfers: [Transfer]) {
  proved require is_one_parcel(transfers)
  proved require every transfer in transfers { @plan.allows(:send(transfer)) }

  claim before App.apply(state, change) { state.plan.allows(change) }
  claim @plan.unmoved() <= (old self).plan.unmoved() - transfers.size
  claim has_only_moved(old @plan, transfers, @plan)

  for at, transfer in transfers {
    invariant every later in at..transfers.size { @plan.allows(:send(transfers[later])) }
    invariant @plan.unmoved() <= (old self).plan.unmoved() - at
    invariant has_only_moved(old @plan, transfers[..at], @plan)

    @apply(:send(transfer))
  }
}

pub fn App.transfers_at_cursor(self) -> List<Transfer> {
  size = @plan.chain.loose_size(@item) else return []
  @plan.transfers_at(@shop, size)
}

fn App.cancel_transfers(edit self) {
  changes = @transfers_at_cursor().map(transfer => Change.cancel(transfer))
  if changes.is_empty() { return @refuse(wording.no_transfer) }
  @make_step(changes, wording.changes(@plan.chain, changes, changes.size))
  @notice = :done(wording.canceled(changes.size))
}

fn App.toggle_bar(edit self) {
  route = @route() else return @refuse(wording.how_to_bar)
  last: Change = if @plan.bars.has(route) { :lift(route) } else { :bar(route) }
  changes = @plan.parcel(route).map(transfer => Change.cancel(transfer)) + [last]
  @make_step(changes, wording.change(@plan.chain, last))
}

fn App.make_step(edit self, changes: [Change], summary: Str) {
  for change in changes { @apply(change) }
  @remember(changes, summary)
}

// Says what has just been planned, which the user sees as `count` changes, and makes it one step.
fn App.announce(edit self, take changes: List<Change>, count: Int = 1, may_wrap: Bool = false) {
  summary = wording.changes(@plan.chain, changes, count)
  message = wording.planned(summary)
  @notice = if may_wrap { :added(message) } else { :done(message) }
  @remember(changes, summary)
}

fn App.remember(edit self, take changes: List<Change>, take summary: Text) {
  @past.push(Frozen.of(Step { changes, summary }))
  @undone.clear()
}

fn App.undo(edit self) {
  step = @past.pop() else return @refuse(wording.nothing_to_undo)
  for change in reverse step.changes { @apply(change.opposite()) }
  @notice = :done(wording.undid(step.summary))
  @undone.push(step)
}

fn App.redo(edit self) {
  step = @undone.pop() else return @refuse(wording.nothing_to_redo)
  for change in step.changes { @apply(change) }
  @notice = :done(wording.redid(step.summary))
  @past.push(step)
}

// That this doesn't panic is proved for suggestions, and tested for the other keys.
fn App.apply(edit self, change: Change) {
  @plan.apply(change) catch _ { panic("the change was worked out from this very plan") }
}

fn App.refuse(edit self, message: Str) { @notice = :refused(message) }
