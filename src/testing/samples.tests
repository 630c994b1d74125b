// The months, the good and the gifts that the tests' figures are worked out for.
import ../../share/amounts { Prices, Quantity }
import ../../share/months { Month }
import ../good { Good }
import ../goods { Details }
import ../plan { Gift }

// A scene starts on March 1, 2027, so gifts are used from April.
pub const april = months.of(2027, 4)
pub const may = months.of(2027, 5)
pub const june = months.of(2027, 6)
pub const july = months.of(2027, 7)
pub const august = months.of(2027, 8)
pub const september = months.of(2027, 9)
pub const december = months.of(2027, 12)
pub const september_2028 = months.of(2028, 9)

pub fn saved_rice() -> Good {
  prices = Prices { unit_price: 4, storage_cost: 0.25 }
  Good { name: "Rice", unit: "bags", prices, monthly_use: 100 }
}

// The same, as staff enter it.
pub fn rice() -> Details { Details.of(saved_rice()) }

pub fn gift_of(quantity: Quantity, first_month: Month, use_by: Month) -> Gift {
  Gift { offer_id: "", quantity, first_month, use_by, collection_cost: 0 }
}
