// How amounts are written, everywhere on the page.
import locale
import ../../share/values { Euros }

pub fn euros(amount: Euros) -> Text { locale.money(amount, "EUR") }

// Times stay in minutes, so that a reader can add up a column.
pub fn minutes_text(minutes: Int) -> Text { "{locale.number(minutes)} min" }
