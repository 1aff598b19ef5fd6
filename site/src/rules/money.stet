// Prices, as the page writes them and as a person types them.
import ./bid { Price }

pub fn pounds(amount: Int) -> Text { "£{amount.with_commas()}" }

// Commas may be anywhere, since they're out of place for a moment whenever a digit is added.
pub fn read_price(typed: Str) -> Price? {
  bare = typed.bytes.filter(c => c != ',').filter(c => c != ' ')
  digits = bare.strip_prefix("£") else bare[..]
  Price.of(try digits.to_int())
}

pub proof fn a_stated_price_reads_back(price: Price) {
  claim read_price(pounds(price)) == price
  claim read_price(price.with_commas()) == price
  claim read_price("{price}") == price

  decimal_without_commas(price)
  number_reads_back(price, 0)
  digits = signed_decimal(price)
  prove digits.filter(c => c != ',') == digits
  prove digits.filter(c => c != ' ') == digits
  prove pounds(price).bytes == "£".bytes + decimal_with_commas(price)
  prove "£".bytes.filter(c => c != ',') == "£".bytes
  prove "£".bytes.filter(c => c != ' ') == "£".bytes
  prove pounds(price).bytes.filter(c => c != ',') == "£".bytes + digits
  prove ("£".bytes + digits).filter(c => c != ' ') == "£".bytes + digits
}
