type Small = Int where 0 <= it <= 4
type Step = put(is_first_tape: Bool, position: Small, second: Small) | remove(index: Small)

test "a Backlog agrees with a plain list" (steps: List<Step>, from: Small) {
  var waiting = Backlog.new(), model = List<Request>()
  for step in steps {
    match step {
      :put(is_first_tape, position, second) => {
        cartridge: Label = if is_first_tape { "A" } else { "B" }
        request = Request { cartridge, position, size: 1, asked_at: Moment.from_seconds(second) }
        waiting.put(request)
        model.retain(other => other.name() != request.name())
        model.push(request)
      }
      :remove(index) => if index < model.size { waiting.remove(model.remove(index)) }
    }

    expect waiting.is_empty() == model.is_empty()
    expect Set.of(waiting.cartridges()) == Set.of(model.map(request => request.cartridge))

    ahead = model.filter(request => request.cartridge == "A" and request.position >= from)
    demand = waiting.demand("A", request => request.position >= from)
    expect waiting.first_where("A", request => request.position >= from)
      == ahead.min_by(request => request.position)
    expect (demand?.count else 0) == ahead.size
    expect demand?.oldest.asked_at == ahead.map(request => request.asked_at).min()
  }
}
