// Exact amounts and percentages.

pub type Money = Decimal(2)
pub type NonNegative = Money where it >= 0

// Money is a 64-bit count of cents. This much still fits after it has earned 100% a year over the
// whole calendar, so no case that's accepted can overflow.
pub const max_amount: Money = 1_000_000_000_000

pub type Amount = Money where 0 <= it <= max_amount
pub type Percentage = Decimal(4)
pub type Percent = Percentage where 0 <= it <= 100

// `Percent.units` of 100%.
pub const whole = 1_000_000

// Formats an amount as in 1,250.00.
pub fn show(amount: Money) -> Text { amount.text().with_commas() }

pub fn show_percent(percent: Percentage) -> Text { "{percent.text().without_trailing_zeros()}%" }

expect show(1250) == "1,250.00"
expect show_percent(12.5) == "12.5%"
