// Keeps each merchant's accepted catalog, and publishes the lists of changes to it.
//
// A list and its catalog are two files, which have to change as one. So the list is first saved
// where the portal doesn't look, then the catalog is replaced, and only then is the list moved to
// the portal's folder. Replacing the catalog is the commit. After a crash before it, the staged
// list is never published, and the next one overwrites it. After a later crash, `recover` publishes
// it.
//
// An operator may archive the lists, and lose or restore the catalogs. So the last list's number is
// also recorded in a third place. To publish a list is to record its number and then move it, and
// it counts as published from the first of those.
import bytes { Bytes }
import file_changes
import io
import ./arrivals { Version }
import ./hold_log { NewHold }
import ./lists
import ./outcomes { Outcome }
import ./records { Damaged }
import ./rules { Entry }
import ./sizes { Sizes }
import ./sorting { Sorted }

// One merchant's part of the store.
pub type Shelf {
  state: Path,
  published: Path,
  numbers: Path,
  number_file: Path,
  locks: Path,
  lock_file: Path,
}

// The latest upload that was accepted, and what it hands on to the next. Approvals leave it alone.
pub data Source {
  exported: Moment,
  file: Version,
  sizes: Sizes = Sizes {},
  new_holds: List<NewHold> = [],
}

Source is Bytes { is_saved = true }

// The first record of a catalog's file. Its entries follow, in order of code.
pub data Header { last_list: Int, source: Source, products: Int }

Header is Bytes { is_saved = true }

// The number of the last list that was published, and that list's checksum if it's known.
data RecordedNumber { number: Int, checksum: u32? }

RecordedNumber is Bytes { is_saved = true }

// What a shelf shows of its published lists, whatever has become of its catalog.
data History { last_remaining: Int, recorded: RecordedNumber }

// Returns the highest number that the portal may have seen, or 0. In a store from before numbers
// were recorded, only the remaining lists can tell.
fn History.last_published(self) -> Int { max(@recorded.number, @last_remaining) }

// The catalog was removed, or restored from a backup. To go on would reuse a list's number.
pub data CatalogBehind { next_list: Int }

CatalogBehind is Shown {
  fn text(self) -> LogLine {
    "list {@next_list} is already published, but the catalog is older"
  }
}

pub fn Shelf.of(store: Path, merchant: Str) -> Shelf {
  Shelf {
    state: "{store}/state/{merchant}",
    published: "{store}/lists/{merchant}",
    numbers: "{store}/numbers",
    number_file: "{store}/numbers/{merchant}",
    locks: "{store}/locks",
    lock_file: "{store}/locks/{merchant}",
  }
}

// The sorts use the store's disk, since /tmp is often in memory.
pub fn scratch(store: Path) -> Path { "{store}/scratch" }

pub fn merchants(store: Path) -> List<Text> {
  io.list_names("{store}/state") catch io.Error { reason: :missing, .. } { [] }
}

// A merchant's uploads and approvals take turns. Each has this from `recover` to the end of
// `commit`.
pub fn Shelf.lock(self, wait: Duration) -> io.Lock {
  io.make_folders(@locks, durable: false)
  io.lock(@lock_file, wait)
}

pub fn Shelf.try_lock(self) -> io.Lock? {
  @lock(0s) catch io.Error { reason: :busy, .. } { none }
}

pub type Catalog { pub readonly header: Header, input: io.Reader, entries_read: Int = 0 }

// Returns none if no upload has been accepted yet.
pub fn Shelf.open_catalog(self) -> Catalog? {
  var input = io.reader("{@state}/catalog") catch io.Error { reason: :missing, .. } { return none }
  header = records.next<Header>(edit input) else fail Damaged { path: input.name }
  Catalog { header, input }
}

pub fn Catalog.next(edit self) -> Entry? {
  if @entries_read == @header.products { return none }
  @entries_read += 1
  records.next<Entry>(edit @input) else fail Damaged { path: @input.name }
}

// This file belongs to hold_log.stet.
pub fn Shelf.logged_mark(self) -> Path { "{@state}/logged" }

// A commit is under way, or was interrupted. This is much cheaper than `recover`, and needs no
// lock.
pub fn Shelf.has_staged_list(self) -> Bool { lists.last_number(@state) > 0 }

// A merchant whose catalog was lost still has a history.
pub fn Shelf.is_unused(self) -> Bool {
  @open_catalog() is none and @history().last_published() == 0
}

fn Shelf.history(self) -> History {
  last_remaining = lists.last_number(@published) catch io.Error { reason: :missing, .. } { 0 }
  History { last_remaining, recorded: @recorded_number() }
}

fn Shelf.recorded_number(self) -> RecordedNumber {
  var input = io.reader(@number_file) catch io.Error { reason: :missing, .. } {
    return RecordedNumber { number: 0, checksum: none }
  }

  records.next<RecordedNumber>(edit input) else fail Damaged { path: input.name }
}

fn Shelf.record_number(self, recorded: RecordedNumber) {
  var record = List<u8>()
  records.append(recorded, edit record)
  io.make_folders(@numbers)
  io.save(@number_file, record)
}

// Finishes what an interrupted commit left, and returns the catalog. The caller holds the lock.
pub fn Shelf.recover(self) -> Catalog? {
  // Nothing goes on from a catalog that's behind the recorded number, or a list that remains.
  claim if succeeds {
    any Shelf.recorded_number returned recorded {
      recorded.number <= (result?.header.last_list else 0)
    }
  }

  claim if succeeds { lists.last_number called }
  claim if succeeds {
    every lists.last_number(_) returned remaining { remaining <= (result?.header.last_list else 0) }
  }

  claim if fails CatalogBehind {
    Shelf.publish never called and Shelf.record_number never called
  }

  // A list that was staged, but whose catalog was never saved, isn't published.
  claim before Shelf.publish(_, number) {
    any Shelf.open_catalog returned some(saved) { saved.header.last_list == number }
  }

  // Both folders are synced before the catalog is read, and the portal's goes first.
  claim before Shelf.open_catalog(_) { io.sync(@state) returned _ }
  claim before io.sync(folder) { folder == @published or io.sync(@published) returned _ }

  @clean_up()
  catalog = @open_catalog()
  last_list = catalog?.header.last_list else 0
  history = @history()
  if last_list < history.last_published() { fail CatalogBehind { next_list: last_list + 1 } }
  if catalog is not none { @catch_up(last_list, history.recorded) }
  catalog
}

// A kill can leave temporary files, and a rename that's visible but not yet durable.
fn Shelf.clean_up(self) {
  if io.exists(@state) { _ = file_changes.remove_temps(@state) }

  // The list's new name goes first, so that it can't lose both.
  io.sync(@published)
  io.sync(@state)
}

// Brings the portal's folder and the recorded number up to the catalog's last list.
fn Shelf.catch_up(self, last_list: Int, recorded: RecordedNumber) {
  if @is_still_staged(last_list, recorded) {
    io.make_folders(@published)  // It may have been archived since.
    @publish(last_list)
  } else if recorded.number < last_list {
    // This store is from before numbers were recorded.
    @record_number(RecordedNumber { number: last_list, checksum: none })
  }
}

// Returns true if the list that the catalog was committed with has yet to be moved.
fn Shelf.is_still_staged(self, last_list: Int, recorded: RecordedNumber) -> Bool {
  staged = @staged(last_list)
  if not io.exists(staged) { return false }

  // A backup may bring back a list that was staged with the same number and never accepted. So
  // once the number is recorded, only the checksum says which list it was given to.
  recorded.number < last_list or recorded.checksum == lists.checksum(staged)
}

// Accepts the outcome, and returns the number of its list if anything changed. `last_list` is that
// of the recovered catalog, or 0 if there was none.
pub fn Shelf.commit(self, last_list: Int, source: Source, take outcome: Outcome) -> Int? {
  // The portal never sees a list before both it and its catalog are saved.
  claim before Shelf.publish(_, published) {
    lists.save(number: published) returned _
      and any Shelf.save_catalog(_, saved, _) returned _ { saved.last_list == published }
  }

  // The catalog never moves on to a list that isn't saved.
  claim before Shelf.save_catalog(_, saved, _) {
    saved.last_list == last_list
      or (saved.last_list == last_list + 1 and lists.save(number: saved.last_list) returned _)
  }

  // It moves on exactly when the outcome has changes, and says which export it's from.
  claim before Shelf.save_catalog(_, saved, _) {
    (saved.last_list == last_list) == (outcome.tally.changes() == 0)
      and saved.source == source
      and saved.products == outcome.tally.products
  }

  // A commit that succeeds has saved the catalog, and published its list if there is one.
  claim if succeeds { Shelf.save_catalog returned _ }
  claim if succeeds and outcome.tally.changes() != 0 {
    any Shelf.publish(_, published) returned _ {
      published == last_list + 1 and result == published
    }
  }

  Outcome { entries, changes, tally, .. } = take outcome
  io.make_folders(@state)
  io.make_folders(@published)

  header = Header { last_list, source, products: tally.products }
  if tally.changes() == 0 {
    @save_catalog(header, entries)
    return none
  }

  number = last_list + 1
  lists.save(@staged(number), number, source.exported, changes)
  @save_catalog(Header { ..header, last_list: number }, entries)
  @publish(number)
  number
}

fn Shelf.staged(self, number: Int) -> Path { "{@state}/{lists.file_name(number)}" }

fn Shelf.publish(self, number: Int) {
  // The portal never sees a number that isn't recorded.
  claim before io.rename(_, _, _) {
    any Shelf.record_number(_, recorded) returned _ { recorded.number == number }
  }

  @record_number(RecordedNumber { number, checksum: lists.checksum(@staged(number)) })
  io.rename(@staged(number), "{@published}/{lists.file_name(number)}")
}

fn Shelf.save_catalog(self, header: Header, take entries: Sorted<Entry>) {
  io.save_with("{@state}/catalog", add => {
    var record = List<u8>()
    records.append(header, edit record)
    add(record)
    while entries.next() is some(entry) {
      record.clear()
      records.append(entry, edit record)
      add(record)
    }
  })
}
