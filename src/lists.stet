// The files in which the portal receives changes. README.md describes the format.
import crc
import io
import time
import ./changes { Change }
import ./records { Damaged }
import ./sorting { Sorted }

pub fn file_name(number: Int) -> Text { "{number.zero_pad(8)}.tsv" }

// Returns the highest number of a list in the folder, or 0 if it has none.
pub fn last_number(folder: Path) -> Int {
  io.list_names(folder).filter_map(name => name.strip_suffix(".tsv")?.parse_digits(10)).max() else 0
}

pub fn save(path: Path, number: Int, exported: Moment, take found: Sorted<Change>) {
  io.save_with(path, add => {
    add("#changes\t{number}\t{time.format(exported)}\n{changes.columns}\n")
    var count = 0
    while found.next() is some(change) {
      add("{change.cells()}\n")
      count += 1
    }

    add("#end\t{count}\n")
  })
}

pub fn checksum(path: Path) -> u32 {
  var sum: u32 = 0
  io.open(path).read_with(chunk => { sum = crc.crc32c(sum, chunk) })
  sum
}

// Fails unless this is the whole of the list with that number.
pub fn each_change<E>(path: Path, number: Int, handle: fn(Change) fails E) {
  var input = io.reader(path), count = 0
  damaged = Damaged { path: input.name }
  opening = input.read_line() else fail damaged
  header = input.read_line() else fail damaged
  if not opening.starts_with("#changes\t{number}\t") or header != changes.columns { fail damaged }

  loop {
    line = input.read_line()?.into_text() else fail damaged
    if line == "#end\t{count}" { break }
    handle(Change.parse(line) else fail damaged)
    count += 1
  }

  if input.read_line() is not none { fail damaged }
}
