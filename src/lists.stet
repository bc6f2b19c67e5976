// The files in which the portal receives changes. README.md describes the format.
import io
import time
import ./changes { Change }
import ./sorting { Sorted }

pub fn file_name(number: Int) -> Text { "{number.zero_pad(8)}.tsv" }

pub fn save(path: Path, number: Int, exported: Moment, take found: Sorted<Change>) {
  io.save_with(path, add => {
    add("#changes\t{number}\t{time.format(exported)}\n{changes.columns}\n")
    var count = 0
    while found.next() is some(change) {
      add("{change.cells()}\n")
      count += 1
    }

    add("#end\t{count}\n")
  })
}
