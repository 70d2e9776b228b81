// Exact amounts of money, and percentages of them.

pub type Usd = Decimal(2)

// An amount that the office supplies. With this limit, the surpluses of every year that a date can
// name add up to less than the largest Usd.
pub type Amount = Usd where 0 <= it <= 1_000_000_000_000

pub type Percent = Decimal(2) where 0 <= it <= 100
