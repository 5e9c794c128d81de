// Sums of money, in the currencies that the book has for them.
import ../desk/desk
import ../rules/places { Id }
import ../words

pub fn amount(units: Int) -> Text { words.money(units, desk.book.terms.currency) }

pub fn signed(units: Int) -> Text { words.signed_money(units, desk.book.terms.currency) }

// A party's price stays in the currency that it was quoted in.
pub fn price_for(id: Id, price: Int) -> Text { words.money(price, desk.book.currency_of(id)) }
