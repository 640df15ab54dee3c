// In a picture, an x is a dark lamp.
fn drawn(picture: Str) -> List<Bool> { picture.bytes.map(byte => byte == 'x') }

expect longest_gap(drawn("")) == 0
expect longest_gap(drawn("....")) == 0
expect longest_gap(drawn("xx.x.xxx")) == 3
expect longest_gap(drawn("xxx.x.xx")) == 3

test "a row may reach each limit, but not pass it" {
  limit = Limit { total: 3, together: 2 }
  expect is_within(drawn("xx...x"), limit)
  expect not is_within(drawn("xx.x.x"), limit)
  expect not is_within(drawn("...xxx"), limit)
}

test "a row's two ends aren't neighbors" {
  expect is_within(drawn("x....x"), Limit { total: 2, together: 1 })
}
