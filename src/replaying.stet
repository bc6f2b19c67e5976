// Rebuilds a catalog from its change lists alone, as the portal would.
import bytes { Bytes }
import ./lists
import ./products { Offer, Product, Won }
import ./sorting { Sortable, Sorted, Sorter, Space }

// What a change does to one code. A `change` is two steps, since it may be about two codes.
data Step is Bytes { code: Text, list: Int, effect: Effect }
type Effect = leave(Won) | enter(Offer)

Step is Sortable {
  fn sort_key(self) -> Str { @code }
}

pub data Misfit { list: Int, code: Text }

Misfit is Shown {
  fn text(self) -> LogLine {
    "list {@list} doesn't follow from those before it, at code {@code}"
  }
}

// The sort is stable, so each code's steps stay in the order of their lists.
pub type Replay { steps: Sorted<Step> }

pub fn Replay.of(folder: Path, space: Space) -> Replay {
  var steps = Sorter.new<Step>(space)
  for list in 1..=lists.last_number(folder) {
    lists.each_change("{folder}/{lists.file_name(list)}", list, change => {
      if change.prior() is some(prior) {
        steps.add(Step { code: prior.code, list, effect: :leave(prior.price) })
      }

      if change.product() is some(product) {
        steps.add(Step { code: product.code, list, effect: :enter(product.offer) })
      }
    })
  }

  Replay { steps: steps.finish() }
}

// Returns the catalog's next product, in order of code.
pub fn Replay.next(edit self) -> Product? {
  loop {
    first = try @steps.next()
    var offer = first.apply(none)
    while @steps.next_with_key(first.code) is some(step) { offer = step.apply(offer) }
    if offer is some(last) { return Product { code: first.code, offer: last } }
  }
}

fn Step.apply(self, before: Offer?) -> Offer? {
  match @effect {
    :leave(price) if before?.price == price => none
    :enter(offer) if before is none => offer
    else => fail Misfit { list: @list, code: @code }
  }
}
