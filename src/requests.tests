const noon = Moment.from_seconds(1_800_000_000)

test "a line gives the cartridge, the position and the size" {
  request = parse(" PH0001L8\t012  5000 ", noon)
  expect request == Request { cartridge: "PH0001L8", position: 12, size: 5000, asked_at: noon }
  expect request.name() == "PH0001L8.12"
}

test "a line that's wrong is refused, with the reason" {
  expect parse(each("", "A 1", "A 1 2 3"), noon) fails :wrong_shape
  expect parse(each("../A 1 2", "-A 1 2", "a 1 2", "A.1 1 2"), noon) fails :bad_cartridge
  expect parse(each("A -1 2", "A x 2", "A 9223372036854775808 2"), noon) fails :bad_position
  expect parse(each("A 1 -2", "A 1 2G", "A 1 9223372036854775807"), noon) fails :bad_size
}

test "different files have different names" (a: Request, b: Request) {
  expect (a.name() == b.name()) == (a.cartridge == b.cartridge and a.position == b.position)
}

test "a request's name is read back" (request: Request) {
  expect parse_name(request.name()) == (request.cartridge, request.position)
}

test "nothing else is a name" {
  expect parse_name(each("", ".", "A", "A.", ".1", "a.1", "A 1", "A.1.2", "../A.1", "A.1/")) is none
  expect parse_name(each("A.01", "A.+1", "A.-0", "A.-1", "A.9223372036854775808")) is none
}
