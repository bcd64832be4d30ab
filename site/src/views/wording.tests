fn shown(lift: F64) -> F64 {
  times(lift).replace("×", "").to_float() else panic("a lift is shown as a number")
}

test "a shown lift is near the true one, in order, and only reaches 1 or 1.2 if that does" {
  for step in 0..30_000 {
    lift = F64(step) / 10_000.0
    expect (shown(lift) - lift).abs() < 0.0501
    expect shown(lift) <= shown(lift + 0.0001)
    expect (shown(lift) >= 1.0) == (lift >= 1.0)
    expect (shown(lift) >= 1.2) == (lift >= 1.2)
  }
}
