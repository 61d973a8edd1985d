// Exact amounts and percentages.

pub type Money = Decimal(2)
pub type NonNegative = Money where it >= 0

// Money is a 64-bit count of cents. This much, with as much again in added interest, still fits
// after it has earned 100% a year over the whole calendar, so no case that's accepted can overflow.
pub const max_amount: Money = 1_000_000_000_000

pub type Amount = Money where 0 <= it <= max_amount
pub type Percentage = Decimal(4)
pub type Percent = Percentage where 0 <= it <= 100

// `Percent.units` of 100%.
pub const whole = 1_000_000

// Whether `part` is less than a cent above `weight / total_weight` of `amount`.
pub spec fn is_within_share(part: Money, amount: Money, weight: Int, total_weight: Int) -> Bool {
  (part.units - 1) * total_weight < amount.units * weight
}

// Divides an amount in proportion to the weights. Odd cents go to the parts that rounding cut the
// most, and on a tie to the earlier one.
pub fn split(amount: NonNegative, weights: [Int]) -> List<Money> {
  require weights.all(weight => weight >= 0) and weights.sum() > 0

  claim result.size == weights.size and result.sum(part => part.units) == amount.units
  claim every at, part in result {
    part >= 0 and is_within_share(part, amount, weights[at], weights.sum())
  }

  claim every at, part in result {
    is_within_share(amount - part, amount, weights.sum() - weights[at], weights.sum())
  }

  Money.split_by_weights(amount, weights) else panic("some weight is positive")
}

// Spreads as much of `amount` as will fit over the limits, in proportion to them.
pub fn spread(amount: NonNegative, limits: [Money]) -> List<Money> {
  require limits.all(limit => limit >= 0)

  claim result.size == limits.size
  claim result.sum(part => part.units) == min(amount.units, limits.sum(limit => limit.units))
  claim every at, part in result { 0 <= part <= limits[at] }
  claim every at, part in result {
    part == 0 or is_within_share(part, amount, limits[at].units, limits.sum(limit => limit.units))
  }

  weights = limits.map(limit => limit.units)
  if amount.units >= weights.sum() { copy limits } else { split(amount, weights) }
}

// Formats an amount as in 1,250.00.
pub fn show(amount: Money) -> Text { amount.text().with_commas() }

pub fn show_percent(percent: Percentage) -> Text { "{percent.text().without_trailing_zeros()}%" }

expect show(1250) == "1,250.00"
expect show_percent(12.5) == "12.5%"
expect split(1, [1, 1, 1]) == [0.34, 0.33, 0.33]
expect spread(3, [2, 0, 4]) == [1, 0, 2]
expect spread(7, [2, 0, 4]) == [2, 0, 4]
