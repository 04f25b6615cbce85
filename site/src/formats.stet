// How amounts are written, everywhere on the page.
import locale
import ../../share/values { Euros }

pub fn euros(amount: Euros) -> Text { locale.money(amount, "EUR") }
