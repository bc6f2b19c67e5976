// Tracks the files in the inbox, and says when each has been left alone for long enough to be read.
import system { FileTime }
import unix

// Tells one state of a file from the next. An uploader can put `modified` back, as `cp -p` does,
// but not `changed`.
pub data Version { inode: Int, size: Int, modified: FileTime, changed: FileTime }

pub fn Version.of(file: unix.Metadata) -> Version {
  Version { inode: file.inode, size: file.size, modified: file.modified, changed: file.changed }
}

// Returns none for a file that isn't a feed, such as a transfer's temporary one.
pub fn merchant_of(file_name: Str) -> Str? {
  if file_name.starts_with(".") or file_name.contains("/") { return none }
  file_name.strip_suffix(".tsv")
}

pub fn file_name(merchant: Str) -> Text { "{merchant}.tsv" }

// `due` is none once this version has been dealt with. It's by the monotonic clock and not the
// file's times, so that it's right even if those come from another machine.
type Arrival { version: Version, due: MonotonicTime?, has_met_writer: Bool = false }

pub type Arrivals { settle: Duration, by_merchant: Map<Text, Arrival> = Map() }

pub fn Arrivals.new(settle: Duration) -> Arrivals { Arrivals { settle } }

// Notes what the merchant's file looks like now, which is none if it's gone.
pub fn Arrivals.see(edit self, merchant: Str, seen: Version?, now: MonotonicTime) {
  // A file that has changed waits the full time again.
  claim if seen is some(version) and (old @by_merchant).get(merchant)?.version != version {
    @by_merchant.get(merchant) == Arrival { version, due: now + @settle }
  }

  version = seen else {
    @by_merchant.swap_remove(merchant)
    return
  }

  if @by_merchant.get(merchant)?.version == version { return }
  @by_merchant[merchant] = Arrival { version, due: now + @settle }
}

// Returns the version to read, if the merchant has one that's due.
pub fn Arrivals.settled(self, merchant: Str, now: MonotonicTime) -> Version? {
  arrival = try @by_merchant.get(merchant)
  if arrival.due is some(due) and due <= now { arrival.version } else { none }
}

// Sets when the version that was last seen is tried again, which is none for never.
pub fn Arrivals.set_due(edit self, merchant: Str, due: MonotonicTime?) {
  edit arrival = @by_merchant.get(merchant) else panic("only a file that was seen is tried")
  arrival.due = due
}

// Notes that the version that was last seen is open for writing. Returns true the first time.
pub fn Arrivals.meet_writer(edit self, merchant: Str) -> Bool {
  edit arrival = @by_merchant.get(merchant) else panic("only a file that was seen is tried")
  not replace(edit arrival.has_met_writer, true)
}

pub fn Arrivals.merchants(self) -> List<Text> { @by_merchant.keys() }

// The merchants whose files haven't been dealt with, starting with the one that's due first.
pub fn Arrivals.waiting(self) -> List<(MonotonicTime, Text)> {
  @by_merchant.filter_map((merchant, arrival) => (try arrival.due, merchant)).sorted()
}
