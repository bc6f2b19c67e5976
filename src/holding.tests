import ./samples { at, kimchi, partial, usual_limits, whole }

// A product of 10,000 won suffers `loss` in hours 1 and 2, along with many others. Returns what's
// left of it after some more uploads, which lose little else.
fn after(loss: Sighting, uploads: [(Sighting, Upload)]) -> Entry {
  var entry = Entry { product: kimchi(10_000) }
  for upload in [whole(1), whole(2)] {
    entry = decide(entry, loss, upload, 50, is_mass_loss: true) else panic("a mass loss is held")
  }

  for (sighting, upload) in uploads {
    entry = decide(entry, sighting, upload, 50, is_mass_loss: false) else panic("it's guarded")
  }

  entry
}

test "a mass loss reaches the count, and is over the percentage with no rounding" {
  expect usual_limits.is_mass_loss(20, 99) and usual_limits.is_mass_loss(21, 104)
  expect not usual_limits.is_mass_loss(20, 100) and not usual_limits.is_mass_loss(19, 19)

  lenient = Limits { ..usual_limits, max_loss: 100 }
  expect not lenient.is_mass_loss(Int.max_value(), Int.max_value())
}

test "it's measured against the smaller of the two counts" {
  expect usual_limits.is_mass_loss(1000, 5000, 1000)
    and not usual_limits.is_mass_loss(1000, 5000, 5000)
  expect usual_limits.is_mass_loss(20, 99, 5000) and usual_limits.is_mass_loss(20, 5000, 0)
  expect not usual_limits.is_mass_loss(19, 5000, 0)
}

test "a held drop keeps its hold and its first price, and has the last whole feed's row" {
  entry = after(:listed(kimchi(100)), [
    (:listed(kimchi(110, "B")), whole(3)),
    (
      each(Sighting.listed(kimchi(90)), Sighting.listed(kimchi(9000, "B")), Sighting.absent),
      partial(4),
    ),
  ])

  expect entry.product == kimchi(10_000) and entry.doubt == :drop(100, at(1))
  expect entry.hold() == at(2) and entry.held_row() == kimchi(110, "B")
}

test "a plausible price ends a hold and its guard" {
  loss = each(Sighting.absent, Sighting.listed(kimchi(100)))
  expect after(loss, [(:listed(kimchi(5000)), each(whole(3), partial(3)))])
    == Entry { product: kimchi(5000) }
}

test "a product that leaves its hold is held again when its new doubt is confirmed" {
  loss = each(Sighting.absent, Sighting.listed(kimchi(100)))
  between = (each(Sighting.unusable, Sighting.listed(kimchi(89))), each(whole(3), partial(3)))
  expect after(loss, [between]).guard == :out_of_hold
  expect after(loss, [between, (loss, whole(4))]).guard == :out_of_hold
  expect after(loss, [between, (loss, whole(4)), (loss, whole(5))]).hold() == at(5)
}

test "a removal by a sold-out row is no loss, and goes through while losses are held" {
  entry = Entry { product: kimchi(10_000), doubt: :missing(at(1)) }
  expect decide(entry, :sold_out, whole(2), 50, is_mass_loss: each(false, true)) is none
  expect not is_loss(entry, :sold_out, none, 50) and is_loss(entry, :absent, none, 50)
}

test "a guarded product's removal is no loss, but is held" {
  entry = Entry { product: kimchi(10_000), doubt: :missing(at(1)), guard: :out_of_hold }
  expect not is_loss(entry, :absent, none, 50)
  expect decide(entry, :absent, whole(2), 50, is_mass_loss: each(false, true))?.hold() == at(2)
}

test "a sold-out row leaves a held removal in its hold" {
  expect after(:absent, [(:sold_out, each(whole(3), partial(3)))]) == after(:absent, [])
}

test "a held drop that sells out leaves its hold, and its removal is held in a new one" {
  low: Sighting = :listed(kimchi(100))
  first = (Sighting.sold_out, each(whole(3), partial(3)))
  doubted = Entry { product: kimchi(10_000), doubt: :missing(at(3)), guard: :out_of_hold }
  expect after(low, [first]) == doubted
  expect after(low, [first, (:sold_out, whole(4))])
    == Entry { ..doubted, guard: :held(at(4), none) }
}
