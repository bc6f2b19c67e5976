fn version(size: Int) -> Version {
  Version { inode: 1, size, modified: FileTime.from_seconds(0), changed: FileTime.from_seconds(0) }
}

expect merchant_of("한빛마트.tsv") == "한빛마트"
expect merchant_of(each(".tsv", "...tsv", ".mart.tsv", "mart.tsv.part", "old/mart.tsv")) is none

test "a file is due once it has stopped changing" {
  start = Clock.monotonic()
  var arrivals = Arrivals.new(10s)
  arrivals.see("mart", version(1), start)
  arrivals.see("mart", version(2), start + 9s)
  arrivals.see("mart", version(2), start + 15s)
  expect arrivals.settled("mart", start + 18s) is none
  expect arrivals.settled("mart", start + 19s) == version(2)
}

test "a version is dealt with once, and a file that's gone is forgotten" {
  start = Clock.monotonic()
  var arrivals = Arrivals.new(10s)
  arrivals.see("late", version(1), start + 1s)
  arrivals.see("early", version(1), start)
  expect arrivals.waiting() == [(start + 10s, "early"), (start + 11s, "late")]

  arrivals.set_due("early", none)
  arrivals.see("early", version(1), start + 1h)
  arrivals.see("late", none, start + 1h)
  expect arrivals.waiting().is_empty() and arrivals.merchants() == ["early"]
}
