import ./invent { invent_receipts }
import ./samples { copies, excluded, required }

test "a basket is in the bar for exactly what it holds, whether that's required or excluded" {
  baskets = copies(1, [:milk, :eggs, :tea]) + copies(3, [:milk, :eggs]) + copies(2, [:soap])
  picks = Picks.of([required(:category(:dairy)), excluded(:product(:tea))])
  expect overlaps(baskets, picks) == [
    Overlap { held: [true, false], count: 3 },
    Overlap { held: [false, false], count: 2 },
    Overlap { held: [true, true], count: 1 },
  ]
  expect overlaps([], picks).is_empty()
}

test "a bar's picks match as many baskets as the bar counts" (wanted: List<Pick>, seed: u8) {
  baskets = invent_receipts(seed, 40)
  picks = Picks.of(wanted)
  for bar in overlaps(baskets, picks) {
    expect bar.as_picks(picks).narrow(baskets).size == bar.count
  }
}
