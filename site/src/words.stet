// How figures are written on the page.
import locale
import ../../share/amounts { Money, currency }
import ../../share/months { Month }

pub fn money(amount: Money) -> Text { locale.money(amount, currency) }
pub fn whole_money(amount: Money) -> Text { locale.money(amount, currency, decimals: 0) }

pub fn units(count: Int, unit: Str) -> Text { "{count.with_commas()} {unit}" }

pub fn month_name(of: Month) -> Text { locale.month_name(months.in_year(of), short: true) }
pub fn month(of: Month) -> Text { "{month_name(of)} {months.year(of)}" }

pub const short_dates_welcome = "We may still want short-dated stock in months that are covered, since we use the soonest date first."
