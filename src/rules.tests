import ./samples { kimchi, partial, whole }

// Returns what's left of a product that was accepted at 10,000 won.
fn after(uploads: [(Sighting, Upload)]) -> Product? {
  var entry = Entry { product: kimchi(10_000) }
  for (sighting, upload) in uploads { entry = try review(entry, sighting, upload, 50) }
  entry.product
}

test "half price is a sale, and a won less is doubted" {
  expect after([(:listed(kimchi(5000)), whole(1))]) == kimchi(5000)
  expect after([(:listed(kimchi(4999)), whole(1))]) == kimchi(10_000)
}

test "the largest prices are compared exactly" {
  most = Int.max_value()
  expect is_extreme_drop(most, most / 2, 50) and not is_extreme_drop(most, most / 2 + 1, 50)
}

test "a drop needs a near price from a later, whole export" {
  low: Sighting = :listed(kimchi(100))
  expect after([(low, whole(1)), (low, whole(2))]) == kimchi(100)
  expect after([(low, whole(1)), (low, each(whole(0), whole(1), partial(2)))]) == kimchi(10_000)
  expect after([(low, whole(1)), (:listed(kimchi(each(89, 111))), whole(2))]) == kimchi(10_000)

  near = kimchi(each(90, 101, 110), each("A", "B"))
  expect after([(low, whole(1)), (:listed(near), whole(2))]) == near
}

test says_again {
  // 10% of 199 is 19.9, which isn't rounded.
  179, 199, 50                             => false
  180, 199, 50                             => true
  218, 199, 50                             => true
  219, 199, 50                             => false

  // A lower --max-drop narrows only the way down.
  94, 100, 5                               => false
  95, 100, 5                               => true
  99, 100, 0                               => false
  110, 100, 0                              => true

  1, Int.max_value(), 100                  => false
  Int.max_value(), Int.max_value() - 1, 50 => true
}

test "a feed that can't confirm leaves a doubt with its first price and time" {
  first = (Sighting.listed(kimchi(100)), whole(1))
  between = (Sighting.listed(kimchi(90)), each(whole(1), partial(2)))
  expect after([first, between, (:listed(kimchi(81)), whole(3))]) == kimchi(10_000)
  expect after([first, between, (:listed(kimchi(110)), whole(2))]) == kimchi(110)
}

test "a plausible price is accepted at once, even if it's near a doubted one" {
  expect after([(:listed(kimchi(4999)), whole(1)), (:listed(kimchi(5000)), partial(1))])
    == kimchi(5000)
}

test "a product that comes back in between has to be missed twice again" {
  between = each(Sighting.listed(kimchi(10_000)), Sighting.unusable)
  expect after([(:absent, whole(1)), (between, partial(2)), (:absent, whole(3))]) is not none
  expect after([(:absent, whole(1)), (:absent, partial(2)), (:absent, whole(3))]) is none
}

test "a new code is no way around the doubt of a drop" {
  low: Sighting = :listed(kimchi(100, "B"))
  expect after([(low, whole(1))]) == kimchi(10_000)
  expect after([(low, whole(1)), (low, whole(2))]) == kimchi(100, "B")
}

test "a sold-out row removes what an earlier export had sold out or lacked, if its feed is whole" {
  first = each(
    (Sighting.sold_out, whole(1)),
    (Sighting.sold_out, partial(1)),
    (Sighting.absent, whole(1)),
  )
  second = each(Sighting.sold_out, Sighting.absent)
  expect after([first, (second, whole(2))]) is none
  expect after([first, (second, each(whole(1), partial(2)))]) == kimchi(10_000)
  expect after([first, (second, partial(2)), (second, whole(2))]) is none
}

test "any price or a bad row ends a sold-out row's doubt" {
  between = each(Sighting.listed(kimchi(10_000)), Sighting.listed(kimchi(100)), Sighting.unusable)
  expect after([(:sold_out, whole(1)), (between, whole(2)), (:sold_out, whole(3))])
    == kimchi(10_000)
}

test "a sold-out row replaces the doubt of a drop" {
  low: Sighting = :listed(kimchi(100))
  expect after([(low, whole(1)), (:sold_out, each(whole(2), partial(2))), (low, whole(3))])
    == kimchi(10_000)
}
