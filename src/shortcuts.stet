// `A` may accept tens of thousands of suggestions, too many to search the whole chain for each.
// This finds the same ones as `suggest.next`, by remembering at each stage where it needn't look
// again.
import ./plan { Plan }
import ./receivers { Receivers }
import ./settings { Settings }
import ./shortlist { Shortlist }
import ./suggest { Stage }
import ./suggestion { Suggestion }
import ./supply { Supply }

pub type Shortcuts {
  settings: Settings,
  shortlist: Shortlist,
  // Once no display can be made up, that stays so. No suggestion takes a shelf below its display,
  // or adds to what a shop has today.
  are_displays_done: Bool = false,
  receivers: Receivers = Receivers.new(),
}

pub fn Shortcuts.new(current: Plan, settings: Settings) -> Shortcuts {
  Shortcuts { settings, shortlist: Shortlist.new(current, settings.weeks) }
}

// Returns what `suggest.next` would for the whole chain.
pub fn Shortcuts.next(edit self, current: Plan) -> Suggestion? {
  claim if result is some(found) { found.fits(current) }

  for stage in Stage.all {
    found = match stage {
      :warehouse => suggest.best_at(stage, current, @settings, @shortlist.shops())
      :displays => @next_display(current)
      :top_ups => @next_top_up(current)
    }

    if found is not none { return found }
  }

  none
}

fn Shortcuts.next_display(edit self, current: Plan) -> Suggestion? {
  if @are_displays_done { return none }
  found = suggest.best_at(:displays, current, @settings, current.chain.every_shop())
  @are_displays_done = found is none
  found
}

// Working out the Supply is most of the cost, so both searches share one.
fn Shortcuts.next_top_up(edit self, current: Plan) -> Suggestion? {
  offers = Supply.new(current, @settings)
  :top_up(try offers.best_top_up([@receivers.best(offers)]))
}

// This has to follow each suggestion that's accepted.
pub fn Shortcuts.update(edit self, current: Plan, accepted: Suggestion) {
  @shortlist.update(current, accepted.shops())

  // A pack can free what's on its shop's shelves, and so make any other shop's top-up better.
  if accepted is :pick(_) { @receivers = Receivers.new() }
}
