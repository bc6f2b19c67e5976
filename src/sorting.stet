// A stable merge sort that moves to the disk once it has used up its memory.
import bytes { Anywhere, Bytes }
import file_changes
import io
import ./records

// The most runs that are merged at once. Each needs a buffer.
const fan_in = 32
const write_buffer_bytes = 1 << 16

pub trait Sortable: Bytes<Anywhere> + Owned { sort_key(self) -> Str }

// What one sort may use. Its files in `folder` have no names, so even a kill leaves none behind.
pub type Space { pub folder: Path, pub memory: Size }

pub type Sorter<T: Sortable> {
  space: Space,
  held: List<T> = [],
  held_bytes: Int = 0,
  spilled: Runs? = none,
}

pub fn Sorter.new<T: Sortable>(space: Space) -> Sorter<T> { Sorter { space } }

pub fn Sorter.add(edit self, take item: T) {
  @held_bytes += bytes.memory_size(item) else panic("an item is ordinary data")
  @held.push(item)
  if @held_bytes > @space.memory { @spill() }
}

fn Sorter.spill(edit self) {
  if @spilled is none { @spilled = Runs.create(@space.folder) }
  edit runs = @spilled else panic("it has just been created")
  runs.add(Sorted.of(replace(edit @held, [])))
  @held_bytes = 0
}

pub fn Sorter.finish(take self) -> Sorted<T> {
  if @spilled is none { return Sorted.of(take @held) }
  @spill()

  var runs = @spilled.take() else panic("it has spilled")
  while runs.spans.size > fan_in {
    var longer = Runs.create(@space.folder)
    for spans in runs.spans.chunks(fan_in) { longer.add(Sorted.merging<T>(runs.file, spans)) }
    runs = longer
  }

  var sorted = Sorted.merging<T>(runs.file, runs.spans)
  sorted.file = take runs.file
  sorted
}

data Span { start: Size, size: Size }

// Sorted runs, one after another in one file.
type Runs { file: io.File, spans: List<Span> = [] }

fn Runs.create(folder: Path) -> Runs { Runs { file: file_changes.create_unnamed(folder) } }

fn Runs.add<T: Sortable>(edit self, take items: Sorted<T>) {
  start = @file.size()
  var buffer = List<u8>()
  while items.next() is some(item) {
    records.append(item, edit buffer)
    if buffer.size >= write_buffer_bytes {
      @file.add(buffer)
      buffer.clear()
    }
  }

  @file.add(buffer)
  @spans.push(Span { start, size: @file.size() - start })
}

// The items in order. They come either from `held`, whose last is next, or from merging `runs`.
pub type Sorted<T: Sortable> {
  held: List<T> = [],
  runs: List<io.Reader> = [],
  heads: Heap<Head<T>> = Heap(),
  file: io.File? = none,  // This keeps the runs' file open.
}

// The first item of a run that hasn't been returned yet.
type Head<T> { item: T, run: Size }

fn comes_first<T: Sortable>(a: Head<T>, b: Head<T>) -> Bool {
  (a.item.sort_key(), a.run) < (b.item.sort_key(), b.run)
}

fn Sorted.of<T: Sortable>(take items: List<T>) -> Sorted<T> {
  items.sort_by(item => item.sort_key())
  items.reverse()
  Sorted { held: items }
}

fn Sorted.merging<T: Sortable>(file: io.File, spans: [Span]) -> Sorted<T> {
  var sorted = Sorted<T> { runs: spans.map(span => file.reader(span.start, span.size)) }
  for run in 0..spans.size { sorted.refill(run) }
  sorted
}

fn Sorted.refill(edit self, run: Size) {
  item = records.next<T>(edit @runs[run]) else return
  @heads.push(Head { item, run }, comes_first)
}

pub fn Sorted.peek(self) -> read T? { @held.last() else @heads.peek()?.item }

pub fn Sorted.next(edit self) -> T? {
  if @runs.is_empty() { return @held.pop() }
  Head { item, run } = try @heads.pop(comes_first)
  @refill(run)
  item
}

// Returns the next item only if it has this key.
pub fn Sorted.next_with_key(edit self, key: Str) -> T? {
  if @peek()?.sort_key() == key { @next() } else { none }
}
