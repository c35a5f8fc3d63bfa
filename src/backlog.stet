// The unread requests, grouped by cartridge.
import ./requests { Label, Position, Request }
import ./roster { Roster }

pub type Backlog { by_cartridge: Map<Label, Map<Position, Request>> = Map() }
  claim every cartridge, on_cartridge in @by_cartridge {
    every position, request in on_cartridge {
      request.cartridge == cartridge and request.position == position
    }
  }

pub spec fn Backlog.holds(self, request: Request) -> Bool {
  @by_cartridge.get(request.cartridge) is some(on_cartridge)
    and on_cartridge.get(request.position) == request
}

pub spec fn is_same_file(a: Request, b: Request) -> Bool {
  a.cartridge == b.cartridge and a.position == b.position
}

// What's waiting on one cartridge.
pub data Demand { oldest: Request, count: Size }

pub fn Backlog.new() -> Backlog { Backlog {} }

pub fn Backlog.is_empty(self) -> Bool { @by_cartridge.is_empty() }

pub fn Backlog.cartridges(self) -> List<Label> {
  claim every request: Request {
    if @holds(request) { result.has(request.cartridge) }
  }

  @by_cartridge.keys()
}

pub fn Backlog.get(self, cartridge: Label, position: Position) -> Request? {
  claim every request: Request {
    (result == request)
      == (@holds(request) and request.cartridge == cartridge and request.position == position)
  }

  (try @by_cartridge.get(cartridge)).get(position)
}

// Replaces any request for the same file.
pub fn Backlog.put(edit self, take request: Request) {
  claim every other: Request {
    @holds(other)
      == if is_same_file(other, request) { other == request } else { (old self).holds(other) }
  }

  edit on_cartridge = @by_cartridge.get_or_insert(request.cartridge, Map())
  on_cartridge.put(request.position, request)
}

pub fn Backlog.remove(edit self, request: Request) {
  claim every other: Request {
    @holds(other) == ((old self).holds(other) and not is_same_file(other, request))
  }

  edit on_cartridge = @by_cartridge.get(request.cartridge) else panic("the request is waiting")
  on_cartridge.swap_remove(request.position)
  if on_cartridge.is_empty() { @by_cartridge.swap_remove(request.cartridge) }
}

pub fn Backlog.forgive(edit self, latest: Roster) {
  claim every request: Request {
    if (old self).holds(request) { @holds(latest.forgive(request)) }
  }

  claim every request: Request {
    if @holds(request) {
      any earlier: Request { (old self).holds(earlier) and is_same_file(earlier, request) }
    }
  }

  for _, edit on_cartridge in @by_cartridge { forgive_each(edit on_cartridge, latest) }
}

fn forgive_each(edit on_cartridge: Map<Position, Request>, latest: Roster) {
  claim every position: Position {
    match (old on_cartridge).get(position) {
      some(request) => on_cartridge.get(position) == latest.forgive(request)
      none => not on_cartridge.has(position)
    }
  }

  for _, edit request in on_cartridge { request = latest.forgive(request) }
}

pub fn Backlog.all_on(self, cartridge: Label) -> List<Request> {
  claim every request in result { @holds(request) and request.cartridge == cartridge }
  claim every i in 0..result.size {
    every j in 0..i { result[i].position != result[j].position }
  }

  @by_cartridge.get(cartridge)?.values() else []
}

// Of the cartridge's requests that pass the test, returns the one nearest the start of the tape.
pub fn Backlog.first_where(self, cartridge: Label, test: pure fn(Request) -> Bool) -> Request? {
  claim if result is some(found) {
    @holds(found) and found.cartridge == cartridge and test(found)
  }

  claim every request: Request {
    if @holds(request) and request.cartridge == cartridge and test(request) {
      result is some(found) and found.position <= request.position
    }
  }

  on_cartridge = try @by_cartridge.get(cartridge)
  var first: read Request? = none
  for _, request in on_cartridge {
    invariant if first is some(found) {
      on_cartridge.get(found.position) == found and found.cartridge == cartridge and test(found)
    }

    invariant every position, seen in on_cartridge {
      if not _rest.has(position) and test(seen) {
        first is some(found) and found.position <= position
      }
    }

    if first is some(best) and best.position <= request.position { continue }
    if test(request) { first = request }
  }

  first
}

// Sums up the cartridge's requests that pass the test. Returns none if there aren't any.
pub fn Backlog.demand(self, cartridge: Label, test: pure fn(Request) -> Bool) -> Demand? {
  claim if result is some(found) {
    @holds(found.oldest) and found.oldest.cartridge == cartridge and test(found.oldest)
  }

  claim every request: Request {
    if @holds(request) and request.cartridge == cartridge and test(request) {
      result is some(found) and found.oldest.asked_at <= request.asked_at
    }
  }

  on_cartridge = try @by_cartridge.get(cartridge)
  var oldest: read Request? = none, count = 0
  for _, request in on_cartridge {
    invariant if oldest is some(found) {
      on_cartridge.get(found.position) == found and found.cartridge == cartridge and test(found)
    }

    invariant every position, seen in on_cartridge {
      if not _rest.has(position) and test(seen) {
        oldest is some(found) and found.asked_at <= seen.asked_at
      }
    }

    if not test(request) { continue }
    count += 1
    if oldest is some(best) and best.asked_at <= request.asked_at { continue }
    oldest = request
  }

  Demand { oldest: try oldest, count }
}
