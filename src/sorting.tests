import system { FakeDisk }

with Fs, Disk, FileInfo, FileControl = FakeDisk.new()

data Card is Bytes { key: Text, position: Int }

Card is Sortable {
  fn sort_key(self) -> Str { @key }
}

fn cards_of(keys: [u8]) -> List<Card> {
  List.filled_by(keys.size, position => Card { key: "{keys[position] % 12}", position })
}

fn sort(cards: [Card], memory: Size) -> List<Card> {
  io.make_folders("scratch")
  var sorter = Sorter.new<Card>(Space { folder: "scratch", memory })
  for card in cards { sorter.add(card) }
  var sorted = sorter.finish(), found = List<Card>()
  while sorted.next() is some(card) { found.push(card) }
  found
}

test "any amount of memory gives the order of a stable sort" (keys: List<u8>) {
  cards = cards_of(keys)
  expect sort(cards, each(0, 200, 1 << 20)) == cards.sorted_by(card => card.key[..])
  expect io.list_names("scratch").is_empty()
}

// This is what the proofs call being faithful.
test "each answer is a stable sort's, whichever way it's asked" (keys: List<u8>, asked: List<u8?>) {
  io.make_folders("scratch")
  var sorter = Sorter.new<Card>(Space { folder: "scratch", memory: each(0, 200, 1 << 20) })
  cards = cards_of(keys.map(key => key % 3))
  for card in cards { sorter.add(card) }

  var sorted = sorter.finish(), owed = cards.sorted_by(card => card.key[..]).reversed()
  for number in asked {
    if number.map(n => "{n % 3}") is some(key) {
      expect sorted.next_with_key(key) == if owed.last()?.key == key { owed.pop() } else { none }
    } else {
      expect sorted.next() == owed.pop()
    }
  }
}

test "a run that's longer than its write buffer comes back whole" {
  padding = "김".repeat(write_buffer_bytes / 12)
  cards = List.filled_by(30, position => Card { key: "{position * 7 % 11}{padding}", position })
  expect sort(cards, 3 * write_buffer_bytes) == cards.sorted_by(card => card.key[..])
}

test "more runs than can be merged at once take several passes" {
  count = each(fan_in, fan_in + 1, fan_in * fan_in + 1)
  cards = cards_of(List.filled_by(count, i => u8(i * 7 % 251)))
  expect sort(cards, 0) == cards.sorted_by(card => card.key[..])
}

test "only a sort that outgrows its memory needs the disk" {
  io.make_folders("scratch")
  Fs.free_bytes = 0
  cards = cards_of([3, 1, 2])
  expect sort(cards, 1 << 20).size == 3
  expect sort(cards, 0) fails io.Error { reason: :full, .. }
}
