// How figures are written on the page.
import locale
import ../../share/amounts { Money, currency }

pub fn money(amount: Money) -> Text { locale.money(amount, currency) }

pub fn units(count: Int, unit: Str) -> Text { "{count.with_commas()} {unit}" }
