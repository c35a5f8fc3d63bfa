import ./requests { Label, Request }

const noon = Moment.from_seconds(1_800_000_000)
const usual = Policy { overdue_after: 1h, change_time: 3m, rewind_time: 1m }

fn offer(cartridge: Label, approach: Approach, count: Size, wait: Duration) -> Offer {
  oldest = Request { cartridge, position: 0, size: 1, asked_at: noon - wait }
  Offer { drive: 0, approach, demand: Demand { oldest, count } }
}

fn chosen(offers: [Offer]) -> Text? { usual.choose(offers, noon)?.demand.oldest.cartridge }

test "a large batch goes before a small one that has waited longer" {
  expect chosen([offer("SMALL", :load, 1, 59m), offer("LARGE", :load, 60, 1m)]) == "LARGE"
  expect chosen([offer("SMALL", :load, 1, 59m), offer("LARGE", :load, 58, 1m)]) == "SMALL"
}

test "the cartridge in the drive is preferred, by what a change costs over a rewind" {
  expect chosen([offer("OTHER", :change, 1, 6m), offer("OWN", :rewind, 1, 5m)]) == "OWN"
  expect chosen([offer("OTHER", :change, 1, 8m), offer("OWN", :rewind, 1, 5m)]) == "OTHER"
}

test "a tape is changed or rewound only once the wait has come to what that costs" {
  expect chosen([offer("A", :change, 1, 179s)]) is none
  expect chosen([offer("A", :change, 1, 180s)]) == "A"
  expect chosen([offer("A", :change, 3, 60s)]) == "A"
  expect chosen([offer("A", :rewind, 1, 59s)]) is none
  expect chosen([offer("A", :rewind, 1, 60s)]) == "A"
  expect chosen([]) is none
}

test "an empty drive doesn't wait, even if the clock was set back" {
  expect chosen([offer("A", each(Approach.load, :carry_on), 1, each(0s, -24h))]) == "A"
}

test "overdue cartridges go before any batch, oldest first" {
  batch = offer("BATCH", :carry_on, 1_000_000, 59m)
  expect chosen([batch, offer("LATE", :change, 1, 1h)]) == "LATE"
  expect chosen([batch, offer("LATE", :load, 900, 1h), offer("LATER", :change, 1, 61m)]) == "LATER"
}

test "an overdue cartridge takes an empty drive before one that has a tape" {
  offers = [offer("A", :change, 1, 2h), offer("A", :load, 1, 2h)]
  expect usual.choose(offers, noon)?.approach == :load
}
