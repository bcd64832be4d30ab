test "a seed always gives the same receipts, and the next gives others" (seed: u32) {
  expect invent_receipts(seed, 20) == invent_receipts(seed, 20)
  expect invent_receipts(seed, 20) != invent_receipts(Int(seed) + 1, 20)
}

test "no receipt is empty, and every store and hour has some" {
  receipts = invent_receipts(1, 2000)
  expect receipts.size == 2000
  expect receipts.all(receipt => not receipt.products.is_empty())
  for store in Store.all { expect receipts.any(receipt => receipt.store == store) }
  for hour in first_hour..=last_hour { expect receipts.any(receipt => receipt.hour == hour) }
}
