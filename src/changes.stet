// The changes that the portal receives, and their lines in a change list.
import bytes { Bytes }
import ./products { Offer, Product, Won }
import ./sorting { Sortable }

// What the portal has now. It lets the portal notice that it has missed something.
pub data Prior { code: Text, price: Won }

// A renumbering is a `change` whose product has another code than its Prior.
pub type Change = add(Product) | change(Prior, Product) | remove(Prior)

pub Change is Bytes

pub Change is Sortable {
  fn sort_key(self) -> Str {
    match self {
      :add(product) | :change(_, product) => product.code
      :remove(prior) => prior.code
    }
  }
}

pub const columns = "action\told_code\told_price\t{products.columns}"

pub fn Prior.of(product: Product) -> Prior {
  Prior { code: product.code, price: product.offer.price }
}

// Returns the change that turns one state of a product into the next.
pub fn between(before: Product?, after: Product?) -> Change? {
  claim (result is none) == (before == after)
  claim if result is some(change) {
    change.product() == after and match before {
      some(was) =>
        change.prior() is some(prior) and prior.code == was.code and prior.price == was.offer.price
      none => change.prior() is none
    }
  }

  if before == after { return none }
  was = before else return :add(try after)
  if after is some(product) { :change(Prior.of(was), product) } else { :remove(Prior.of(was)) }
}

// What the change takes out of the catalog.
pub fn Change.prior(self) -> read Prior? {
  match self {
    :add(_) => none
    :change(prior, _) | :remove(prior) => prior
  }
}

// What it puts in.
pub fn Change.product(self) -> read Product? {
  match self {
    :add(product) | :change(_, product) => product
    :remove(_) => none
  }
}

pub fn Change.cells(self) -> Text {
  match self {
    :add(product) => "add\t\t\t{product.cells()}"
    :change(prior, product) => "change\t{prior.code}\t{prior.price}\t{product.cells()}"
    :remove(prior) => "remove\t{prior.code}\t{prior.price}\t\t\t\t\t\t\t"
  }
}

pub fn Change.parse(line: Str) -> Change? {
  [action, old_code, old_price, code, price, name, brand, model, option, link] =
    line.split('\t').list() else return none
  prior = products.parse_won(old_price).map(won => Prior { code: old_code, price: won })
  product = products.parse_won(price).map(won => Product {
    code,
    offer: Offer { price: won, details: "{name}\t{brand}\t{model}\t{option}", link },
  })

  match (action, prior, product) {
    ("add", none, some(added)) => :add(added)
    ("change", some(was), some(changed)) => :change(was, changed)
    ("remove", some(was), none) => :remove(was)
    else => none
  }
}
