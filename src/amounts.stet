// The units that a case is written in. Each range is checked where a number comes in.

pub type Year = Int where 1 <= it <= 9999
pub type YearCount = Int where 0 <= it <= 9999

// A value on the tax roll, in whole dollars.
pub type Dollars = Int where 0 <= it <= 1_000_000_000_000

// A share or a change, as in 2.5 for two and a half percent.
pub type Percent = Decimal(4)
pub type Share = Percent where 0 <= it <= 100
pub type Change = Percent where -100 <= it <= 100

// How many of a Percent's smallest units make 100%.
pub const whole_percent = 1_000_000

// A tax rate, in dollars for each $1,000 of value.
pub type Rate = Decimal(6)
pub type Mills = Rate where 0 <= it <= 1000

pub type Usd = Decimal(2)

// One taxing body's tax for one year, or a part of it.
pub type Tax = Usd where 0 <= it <= 1_000_000_000_000
