test "the cart fits in 80 columns once its numbers have six digits" {
  load = List.filled_by(10, i => Junk(100_000 + i, if i % 2 == 0 { :drainpipe } else { :tin }))
  for line in cart_load(load) { expect line.size <= 80 }
}
