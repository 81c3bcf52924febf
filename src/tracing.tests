test "searches that go together each find their key's first match" (
  items: List<i8>,
  wanted: List<i8>,
) {
  sorted = (items + [0]).sorted().map(item => Int(item))
  keys = wanted.first_items(searches_at_once).map(key => Int(key))
  var found = copy keys
  look_up_together(edit found, sorted, 100)
  expect found == keys.map(key => sorted.find(key).map(rank => 100 + rank) else nowhere)
}
