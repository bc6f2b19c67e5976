// A stable merge sort that moves to the disk once it has used up its memory.
import bytes { Anywhere, Bytes }
import file_changes
import io
import ./records

// The most runs that are merged at once. Each needs a buffer.
const fan_in = 32
const write_buffer_bytes = 1 << 16

pub trait Sortable: Bytes<Anywhere> + Owned {
  sort_key(self) -> Str
  sort_rank(self) -> Int { 0 }  // This orders the items that have the same key.
}

// What one sort may use. Its files in `folder` have no names, so even a kill leaves none behind.
pub type Space { pub folder: Path, pub memory: Size }

pub type Sorter<T: Sortable + Copy> {
  space: Space,
  held: List<T> = [],
  held_bytes: Int = 0,
  spilled: Runs? = none,
  pub readonly added: ProofOnly<List<T>> = proof_only([]),
}
  claim if @spilled is none { identical(@held, @added) }

pub fn Sorter.new<T: Sortable + Copy>(space: Space) -> Sorter<T> { Sorter { space } }

pub fn Sorter.add(edit self, take item: T) {
  claim identical(@added, old @added + [item])

  @held_bytes += bytes.memory_size(item) else panic("an item is ordinary data")
  @added = proof_only(@added + [item])
  @held.push(item)
  if @held_bytes > @space.memory { @spill() }
}

fn Sorter.spill(edit self) {
  if @spilled is none { @spilled = Runs.create(@space.folder) }
  edit runs = @spilled else panic("it has just been created")
  runs.add(Sorted.of(replace(edit @held, [])))
  @held_bytes = 0
}

pub fn Sorter.finish(take self) -> Sorted<T> {
  claim if succeeds and result.is_faithful { is_permutation(result.owed, @added) }
  claim if @spilled is none { succeeds and result.holds_all_it_owes() }

  spec added = @added
  var sorted = @sort()

  // The claims say nothing of more items than a list can hold.
  sorted.is_faithful = proof_only(added.size <= 1 << 48)
  sorted.owed = proof_only(if sorted.is_faithful { in_order(added) } else { [] })
  sorted
}

fn Sorter.sort(take self) -> Sorted<T> {
  if @spilled is none { return Sorted.of(take @held) }
  @spill()

  var runs = @spilled.take() else panic("it has spilled")
  while runs.spans.size > fan_in {
    var longer = Runs.create(@space.folder)
    for spans in runs.spans.chunks(fan_in) { longer.add(Sorted.merging<T>(runs.file, spans)) }
    runs = longer
  }

  var sorted = Sorted.merging<T>(runs.file, runs.spans)
  sorted.file = take runs.file
  sorted
}

data Span { start: Size, size: Size }

// Sorted runs, one after another in one file.
type Runs { file: io.File, spans: List<Span> = [] }

fn Runs.create(folder: Path) -> Runs { Runs { file: file_changes.create_unnamed(folder) } }

fn Runs.add<T: Sortable>(edit self, take items: Sorted<T>) {
  start = @file.size()
  var buffer = List<u8>()
  while items.next() is some(item) {
    records.append(item, edit buffer)
    if buffer.size >= write_buffer_bytes {
      @file.add(buffer)
      buffer.clear()
    }
  }

  @file.add(buffer)
  @spans.push(Span { start, size: @file.size() - start })
}

// The items in order. They come either from `held`, whose last is next, or from merging `runs`.
//
// A proof can't know what a disk gives back. So `owed` is what a stable sort would have yet to
// return, and `is_faithful` says that every answer so far has agreed with it. Claims about sorted
// items have that as their condition, and sorting.tests checks that it holds.
pub type Sorted<T: Sortable> {
  held: List<T> = [],
  runs: List<io.Reader> = [],
  heads: Heap<Head<T>> = Heap(),
  file: io.File? = none,  // This keeps the runs' file open.
  pub readonly owed: ProofOnly<List<T>> = proof_only([]),
  pub readonly is_faithful: ProofOnly<Bool> = proof_only(true),
}
  claim if @is_faithful { is_in_order(@owed) }
  // A sort that stayed in memory is always faithful.
  claim every pub method {
    if (old self).holds_all_it_owes() { succeeds and @holds_all_it_owes() }
  }

spec fn Sorted.holds_all_it_owes(self) -> Bool {
  @is_faithful and @runs.is_empty() and @heads.is_empty() and identical(@held.reversed(), @owed)
}

// The first item of a run that hasn't been returned yet.
type Head<T> { item: T, run: Size }

fn comes_first<T: Sortable>(a: Head<T>, b: Head<T>) -> Bool {
  (a.item.sort_key(), a.item.sort_rank(), a.run) < (b.item.sort_key(), b.item.sort_rank(), b.run)
}

fn in_order<T: Sortable>(take items: List<T>) -> List<T> {
  claim is_permutation(result, items) and is_in_order(result)

  // Two stable sorts are faster than one by a tuple, since text alone has a faster sort.
  items.sort_by(item => item.sort_rank())
  items.sort_by(item => item.sort_key())
  items
}

fn Sorted.of<T: Sortable>(take items: List<T>) -> Sorted<T> {
  var held = in_order(items)
  held.reverse()
  Sorted { held }
}

fn Sorted.merging<T: Sortable>(file: io.File, spans: [Span]) -> Sorted<T> {
  var sorted = Sorted<T> { runs: spans.map(span => file.reader(span.start, span.size)) }
  for run in 0..spans.size { sorted.refill(run) }
  sorted
}

fn Sorted.refill(edit self, run: Size) {
  item = records.next<T>(edit @runs[run]) else return
  @heads.push(Head { item, run }, comes_first)
}

fn Sorted.peek(self) -> read T? { @held.last() else @heads.peek()?.item }

fn Sorted.pop(edit self) -> T? {
  if @runs.is_empty() { return @held.pop() }
  Head { item, run } = try @heads.pop(comes_first)
  @refill(run)
  item
}

pub fn Sorted.next(edit self) -> T? {
  claim if succeeds {
    @is_faithful == (old @is_faithful and identical(result, (old @owed).first()))
      and identical(@owed, after_first(old @owed))
  }

  item = @pop()
  @is_faithful = proof_only(@is_faithful and identical(item, @owed.first()))
  @owed = proof_only(after_first(@owed))
  item
}

// Returns the next item only if it has this key.
pub fn Sorted.next_with_key(edit self, key: Str) -> T? {
  claim if succeeds and @is_faithful {
    old @is_faithful
      and if starts_with_key(old @owed, key) {
        identical(result, (old @owed).first()) and identical(@owed, after_first(old @owed))
      } else {
        result is none and identical(@owed, old @owed)
      }
  }

  if @peek()?.sort_key() == key {
    @is_faithful = proof_only(@is_faithful and starts_with_key(@owed, key))
    return @next()
  }

  @is_faithful = proof_only(@is_faithful and not starts_with_key(@owed, key))
  none
}

pub spec fn starts_with_key<T: Sortable>(items: [T], key: [u8]) -> Bool {
  items.size > 0 and items[0].sort_key() == key
}

pub spec fn after_first<T: Exact>(items: [T]) -> [T] { items[min(1, items.size)..] }

pub spec fn is_in_order<T: Sortable>(items: [T]) -> Bool {
  every j in 0..items.size {
    every i in 0..j {
      (items[i].sort_key(), items[i].sort_rank()) <= (items[j].sort_key(), items[j].sort_rank())
    }
  }
}

pub spec fn with_key<T: Sortable>(items: [T], key: [u8]) -> [T] {
  items.filter(item => item.sort_key() == key)
}

// The items begin with some that have this key, and `rest` is what follows those.
pub spec fn skips_to<T: Sortable>(items: [T], key: [u8], rest: [T]) -> Bool {
  skipped = items.size - rest.size
  skipped > 0
    and identical(items[skipped..], rest)
    and every i in 0..skipped { items[i].sort_key() == key }
}

// To read on while the key stays the same is to read all of the items that have it.
pub proof fn first_group<T: Sortable>(items: [T], key: [u8], rest: [T]) {
  require is_in_order(items), skips_to(items, key, rest), not starts_with_key(rest, key)

  claim identical(with_key(items, key), items[..items.size - rest.size])
  claim is_in_order(rest) and every item in rest { item.sort_key() > key }
  claim with_key(rest, key).is_empty()
  claim every other: Text {
    other == key or identical(with_key(items, other), with_key(rest, other))
  }

  prove identical(items, items[..items.size - rest.size] + rest)
  prove every item in rest { item.sort_key() > key }
}
