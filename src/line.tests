import bytes

fn size_of_list(count: Size) -> Int {
  lines = List.filled(count, Line { product: 1, price: 1, quantity: 1 })
  bytes.memory_size(lines) else panic("lines can be measured")
}

test "a line takes only its fields' twelve bytes" {
  expect size_of_list(2048) - size_of_list(1024) == 1024 * 12
}
