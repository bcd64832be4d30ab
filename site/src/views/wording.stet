// How numbers and picks are put into words.
import ../rules/catalog { Product, Usd }
import ../rules/companions { min_lift }

// A share is never rounded to 0% or 100%, since those would say "none" and "all".
pub fn percent(part: F64, whole: Int) -> Text {
  if part == 0.0 { return "0%" }
  if part == F64(whole) { return "100%" }
  share = 100.0 * part / F64(whole)
  if share < 0.1 { "<0.1%" } else if share > 99.9 { ">99.9%" } else { "{share.to_fixed(1)}%" }
}

expect percent(0.0, 0) == "0%"
expect percent(1.0, 8000) == "<0.1%"
expect percent(1.0, 3) == "33.3%"
expect percent(7999.0, 8000) == ">99.9%"
expect percent(8.0, 8) == "100%"

pub fn baskets_text(count: Int) -> Text {
  if count == 1 { "1 basket" } else { "{count.with_commas()} baskets" }
}

pub fn hour_text(hour: Int) -> Text {
  if hour < 12 { "{hour} am" } else if hour == 12 { "noon" } else { "{hour - 12} pm" }
}

expect [11, 12, 13].map(hour_text) == ["11 am", "noon", "1 pm"]

// A lift is never rounded up to 1× or to min_lift, since its verdict would then seem to be wrong.
pub fn times(lift: F64) -> Text {
  rounded = lift.to_fixed(1)
  for limit in [1.0, min_lift] {
    if lift < limit and rounded == limit.to_fixed(1) {
      return "{min(lift, limit - 0.01).to_fixed(2)}×"
    }
  }

  "{rounded}×"
}

expect [0.94, 0.974, 1.0, 1.199, 1.24].map(times) == ["0.9×", "0.97×", "1.0×", "1.19×", "1.2×"]

// A small estimate gets more digits, so that a lift can still be worked out from it.
pub fn estimate(count: F64) -> Text {
  count.to_fixed(if count < 1.0 { 3 } else { 1 })
}

expect [0.0576, 25.34].map(estimate) == ["0.058", "25.3"]

pub fn whole_number(amount: F64) -> Text { amount.to_fixed(0).with_commas() }

expect [253.4, 4429.9].map(whole_number) == ["253", "4,430"]

pub fn dollars(amount: Usd) -> Text { "${amount.text().with_commas()}" }

expect [Usd.units(0), Usd.units(116_280)].map(dollars) == ["$0.00", "$1,162.80"]

pub fn pair_name(first: Product, second: Product) -> Text { "{first.label} + {second.label}" }
