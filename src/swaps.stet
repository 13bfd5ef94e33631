// Swaps one sponsor's slot for another's, where either is uncovered and both would expect more.
part of planner

// The least scaled time for which a slot's holder would be better off without it, and what it would
// add for the other sponsor.
data Offer { slot: Slot, price: Int, worth: Int }

fn is_cheaper(a: Offer, b: Offer) -> Bool {
  (a.price, a.slot.period, a.slot.place) < (b.price, b.slot.period, b.slot.place)
}

fn Standing.is_covered(self) -> Bool { @expected >= @debt.total() }

// The least scaled time that would add a millisecond to what's expected.
fn Standing.least_rise(self) -> Int { (@expected + 1) * @usable_frames - @scaled_time }

// Returns false only if there's no such swap.
fn Search.make_swaps(edit self) -> Bool {
  if @standings.all(standing => standing.is_covered()) { return false }

  var has_swapped = false
  var slots = List.filled_by(@standings.size, sponsor => @slots_of(sponsor))
  for first in 0..slots.size {
    for second in first + 1..slots.size {
      if @may_swap(first, second) and @swap_between(first, slots[first], second, slots[second]) {
        has_swapped = true
        slots[first] = @slots_of(first)
        slots[second] = @slots_of(second)
      }
    }
  }

  for period in 0..@periods.size {
    if @swap_within(period) { has_swapped = true }
  }

  has_swapped
}

fn Search.may_swap(self, first: Sponsor, second: Sponsor) -> Bool {
  not (@standings[first].is_covered() and @standings[second].is_covered())
}

// Trying every pair of slots would be too slow. So each of the first sponsor's, from the dearest
// down, is tried with just the cheapest of the second's that are worth its price.
fn Search.swap_between(
  edit self,
  first: Sponsor,
  first_slots: [Slot],
  second: Sponsor,
  second_slots: [Slot],
) -> Bool {
  var own = @offers(first_slots, first, second), others = @offers(second_slots, second, first)
  own.sort_by_int(offer => -offer.price)
  others.sort_by_int(offer => -offer.worth)

  var has_swapped = false, wanted = Heap<Offer>(), next = 0
  for offer in own {
    while next < others.size and others[next].worth >= offer.price {
      wanted.push(others[next], is_cheaper)
      next += 1
    }

    cheapest = wanted.peek() else continue
    if offer.worth < cheapest.price { continue }
    if @try_swap(first, offer.slot, second, cheapest.slot) { has_swapped = true }
    wanted.pop(is_cheaper)
  }

  has_swapped
}

fn Search.offers(edit self, slots: [Slot], holder: Sponsor, other: Sponsor) -> List<Offer> {
  rise = @standings[holder].least_rise()
  slots.map(slot => Offer {
    slot,
    price: @scaled_gain(slot, holder) + rise,
    worth: @scaled_gain(slot, other),
  })
}

// Offers miss some swaps within a period, where a board adds more once another is given up.
//
// Whether such a swap adds to both sponsors depends only on their two holdings, so none is missed
// by skipping a pair that are both tried. A holding is only marked so after a whole pass in which
// it didn't change, and never along with another that it has such a swap with.
fn Search.swap_within(edit self, period: Size) -> Bool {
  var has_swapped = false, to_retry = Set<Sponsor>()
  for place in 0..@forecast.boards.size {
    for later in place + 1..@forecast.boards.size {
      (a, b) = (Slot { period, place }, Slot { period, place: later })
      (some(first), some(second)) = (@holder(a), @holder(b)) else continue
      if first == second or @periods[period].are_tried(first, second) { continue }
      if not @would_both_gain(first, a, second, b) { continue }

      // Even if it isn't made now, it may be due once the sponsors' standings have changed.
      to_retry.add(first)
      if @try_swap(first, a, second, b) {
        to_retry.add(second)
        has_swapped = true
      }
    }
  }

  for sponsor, edit holding in @periods[period].holdings {
    holding.is_tried = not to_retry.has(sponsor)
  }

  has_swapped
}

fn Period.are_tried(self, first: Sponsor, second: Sponsor) -> Bool {
  @holdings[first].is_tried and @holdings[second].is_tried
}

// The first two tests only save time.
fn Search.would_both_gain(edit self, first: Sponsor, a: Slot, second: Sponsor, b: Slot) -> Bool {
  @gain_alone(first, b) > @scaled_gain(a, first)
    and @gain_alone(second, a) > @scaled_gain(b, second)
    and @swap_gain(first, a, b) > 0
    and @swap_gain(second, b, a) > 0
}

// This goes by the plan as it is now, since an earlier swap can make an offer out of date.
fn Search.try_swap(edit self, first: Sponsor, a: Slot, second: Sponsor, b: Slot) -> Bool {
  is_due = @may_swap(first, second)
    and @swap_gain(first, a, b) >= @standings[first].least_rise()
    and @swap_gain(second, b, a) >= @standings[second].least_rise()
  if is_due {
    @hand_over(a, second)
    @hand_over(b, first)
  }

  is_due
}

// The scaled time that the sponsor would gain by giving up one slot for another.
fn Search.swap_gain(edit self, sponsor: Sponsor, lost: Slot, won: Slot) -> Int {
  loss = @scaled_gain(lost, sponsor)
  holding = @periods[won.period].holdings[sponsor]
  var kept = copy holding.boards
  if lost.period == won.period { kept.toggle(@board(lost)) }
  holding.time * @forecast.added_frames(sponsor, @board(won), kept) - loss
}

fn Search.gain_alone(self, sponsor: Sponsor, slot: Slot) -> Int {
  @periods[slot.period].holdings[sponsor].time * @frames_alone[@gain_index(slot.place, sponsor)]
}

fn Search.slots_of(self, sponsor: Sponsor) -> List<Slot> {
  var slots = List<Slot>()
  for period, current in @periods {
    for place, board in @forecast.boards {
      if current.lineup[board] == sponsor { slots.push(Slot { period, place }) }
    }
  }

  slots
}
