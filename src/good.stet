// Something that the charity expects to buy.
import ../share/amounts { Prices, Quantity }
import ../share/months { Month }

pub type GoodName = Text
  where not it.is_blank() and it.char_count() <= 60, "Enter a name of up to 60 characters."

pub type Unit = Text
  where not it.is_blank() and it.char_count() <= 24, "Enter a unit of up to 24 characters."

pub type Note = Text where it.char_count() <= 500, "Keep this to 500 characters."

pub data Good {
  name: GoodName,
  unit: Unit,  // This is a plural, such as "boxes".
  description: Note = "",
  prices: Prices,
  monthly_use: Quantity,
  earlier_use: List<EarlierUse> = [],  // The oldest is first.
  is_open: Bool = true,
}

// The monthly use that applied before a month in which it changed.
pub data EarlierUse { before: Month, monthly_use: Quantity }

pub fn Good.need_in(self, month: Month) -> Quantity {
  claim if @earlier_use.all(it => it.before <= month) { result == @monthly_use }

  @earlier_use.first_where(it => month < it.before)?.monthly_use else @monthly_use
}

// Earlier months keep their figure, since a gift can't be used in a month that has passed.
pub fn Good.set_monthly_use(edit self, monthly_use: Quantity, from: Month) {
  claim @monthly_use == monthly_use
  claim every month: Month {
    if month < from or monthly_use == old @monthly_use {
      @need_in(month) == (old self).need_in(month)
    } else {
      @need_in(month) == monthly_use
    }
  }

  if monthly_use == @monthly_use { return }
  if @earlier_use.find_where(it => it.before >= from) is some(at) {
    // This replaces the changes that haven't begun, even one made while the clock ran ahead.
    @earlier_use.truncate(at + 1)
    @earlier_use[at].before = from
  } else {
    @earlier_use.push(EarlierUse { before: from, monthly_use: @monthly_use })
  }

  @monthly_use = monthly_use
}

// The good without any change of monthly use that's for a later month than the next. There's only
// such a change if the clock has been put back, and it counts once its time comes round again.
pub fn Good.as_of(self, next_month: Month) -> Good {
  claim result.prices == @prices
  claim every month: Month { result.need_in(month) == @need_in(min(month, next_month)) }

  known = @earlier_use.find_where(it => it.before > next_month) else @earlier_use.size
  Good { ..self, monthly_use: @need_in(next_month), earlier_use: @earlier_use[..known] }
}
