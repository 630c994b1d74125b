// Money and quantities. A form shows the message that follows each `where`. The upper limits catch
// slips of the keyboard, and keep every product far from overflowing.

pub type Money = Decimal(2)

pub const currency = "USD"

pub type UnitPrice = Money where 0.01 <= it <= 100_000, "Enter a price from 0.01 to 100,000."
pub type Cost = Money where 0 <= it <= 100_000, "Enter a cost from 0 to 100,000."
pub type Quantity = Int where 1 <= it <= 1_000_000, "Enter a whole number from 1 to 1,000,000."

// A quantity that may be nothing.
pub type Units = Int where 0 <= it <= 1_000_000

// What one unit of a good costs to buy, and to keep for a month.
pub data Prices { unit_price: UnitPrice, storage_cost: Cost }
