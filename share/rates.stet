// What the supplier charges. Rates are entered in dollars, and all that's worked out from them is
// in whole cents.
pub type Dollars = Decimal(2)

// A form shows the message that follows each `where`.
pub type Rate = Dollars where 0.01 <= it <= 20_000, "Enter a rate from $0.01 to $20,000."
pub type Fee = Dollars where 0 <= it <= 20_000, "Enter a fee from $0 to $20,000."

// A week is any seven days in a row. The delivery fee is charged each time the machine comes out.
pub data Rates { daily: Rate, weekly: Rate, delivery: Fee }
