// Something that the charity expects to buy.
import ../share/amounts { Prices, Quantity }

pub type GoodName = Text
  where not it.is_blank() and it.char_count() <= 60, "Enter a name of up to 60 characters."

pub type Unit = Text
  where not it.is_blank() and it.char_count() <= 24, "Enter a unit of up to 24 characters."

pub type Note = Text where it.char_count() <= 500, "Keep this to 500 characters."

pub data Good {
  name: GoodName,
  unit: Unit,  // This is a plural, such as "boxes".
  description: Note = "",
  prices: Prices,
  monthly_use: Quantity,
  is_open: Bool = true,
}
