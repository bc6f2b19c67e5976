// Values that several modules' tests start from.
import ./holding { Limits }
import ./products { Offer, Product, Won }
import ./rules { Upload }

// These are the options' defaults.
pub const usual_limits = Limits { max_drop: 50, hold_from: 20, max_loss: 20 }

pub fn kimchi(price: Won, code: Str = "A") -> Product {
  Product { code, offer: Offer { price, details: "김치\t\t\t", link: "" } }
}

pub fn at(hour: u8) -> Moment { Moment.epoch() + 1h * hour }
pub fn whole(hour: u8) -> Upload { Upload { exported: at(hour), is_whole: true } }
pub fn partial(hour: u8) -> Upload { Upload { exported: at(hour), is_whole: false } }
