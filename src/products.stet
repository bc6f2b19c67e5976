// What a merchant sells, and how it's written in the files that leave the program.

pub type Won = Int where it >= 1

// All that a catalog says of a product, apart from its code. `details` is the name, brand, model
// and option with tabs between them, and is what a renumbered product is recognized by. The link
// isn't among them, since it usually has the code in it.
pub data Offer { price: Won, details: Text, link: Text }

pub data Product { code: Text, offer: Offer }

// The columns of `Product.cells`.
pub const columns = "code\tprice\tname\tbrand\tmodel\toption\tlink"

pub fn Product.cells(self) -> Text { "{@code}\t{@offer.price}\t{@offer.details}\t{@offer.link}" }

// A price is digits alone, since "12.900" could mean either of two amounts.
pub fn parse_won(cell: [u8]) -> Won? { Won.of(try cell.parse_digits(10)) }

expect parse_won("9007199254740993") == 9_007_199_254_740_993
expect parse_won(each("", "0", "-5", "+5", "12,900", "12.900", "5 ", "9223372036854775808")) is none
