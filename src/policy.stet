// Which cartridge a free drive should serve next.
import ./backlog { Demand }
import ./requests { Request }

// What a drive has to do before it can read a cartridge's oldest request.
pub type Approach =
  | carry_on  // It has the cartridge, and the request lies ahead.
  | rewind    // It has the cartridge, and the request lies behind.
  | load      // It's empty.
  | change    // It has another cartridge.

pub fn Approach.needs_arm(self) -> Bool { self is :load | :change }

// A pass that a free drive could make over a cartridge.
pub data Offer { drive: Size, approach: Approach, demand: Demand }

pub data Policy { overdue_after: Duration, change_time: Duration, rewind_time: Duration }

// The clock may have been set back since the request was made.
fn wait_of(request: Request, now: Moment) -> Duration { max(now - request.asked_at, 0s) }

pub fn Policy.is_overdue(self, request: Request, now: Moment) -> Bool {
  wait_of(request, now) >= @overdue_after
}

// An empty drive costs nothing, since there's nothing to be gained by leaving it empty.
fn Policy.cost(self, offer: Offer) -> Duration {
  match offer.approach {
    :carry_on | :load => 0s
    :rewind => @rewind_time
    :change => @change_time
  }
}

// The oldest request's wait, counted once for each request that the pass would serve, less the cost
// of starting it. So a large batch goes before a small one, and a drive holds on to its cartridge
// for a while before it gives it up for one new request.
fn Policy.gain(self, offer: Offer, now: Moment) -> Duration {
  wait_of(offer.demand.oldest, now) * offer.demand.count - @cost(offer)
}

// Returns the offer to take, or none if it's better to wait. Overdue cartridges go
// first, from the oldest, each to the drive where it costs least.
pub fn Policy.choose(self, offers: [Offer], now: Moment) -> Offer? {
  claim if result is some(chosen) { offers.has(chosen) }

  // Nothing goes before an overdue cartridge but one that has waited at least as long.
  claim every offer in offers {
    if now - offer.demand.oldest.asked_at >= @overdue_after {
      result is some(chosen) and chosen.demand.oldest.asked_at <= offer.demand.oldest.asked_at
    }
  }

  oldest = try offers.min_by(offer => (offer.demand.oldest.asked_at, @cost(offer)))
  if @is_overdue(oldest.demand.oldest, now) { return oldest }

  best = try offers.max_by(offer => @gain(offer, now))
  if @gain(best, now) >= 0s { best } else { none }
}
