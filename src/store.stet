// Keeps each merchant's accepted catalog, and publishes the lists of changes to it.
//
// A list and its catalog are two files, which have to change as one. So the list is first saved
// where the portal doesn't look, then the catalog is replaced, and only then is the list moved to
// the portal's folder. Replacing the catalog is the commit. After a crash before it, the staged
// list is never published, and the next one overwrites it. After a later crash, `recover` publishes
// it.
//
// An operator may archive the lists, and lose or restore the catalogs. So the last list's number is
// also recorded in a third place, just before that list is published.
import bytes { Bytes }
import file_changes
import io
import ./arrivals { Version }
import ./hold_log { NewHold }
import ./lists
import ./outcomes { Outcome }
import ./records { Damaged }
import ./rules { Entry }
import ./sizes { Sizes }
import ./sorting { Sorted }

// One merchant's part of the store.
pub type Shelf {
  state: Path,
  published: Path,
  numbers: Path,
  number_file: Path,
  locks: Path,
  lock_file: Path,
}

// The latest upload that was accepted, and what it hands on to the next. Approvals leave it alone.
pub data Source {
  exported: Moment,
  file: Version,
  sizes: Sizes = Sizes {},
  new_holds: List<NewHold> = [],
}

Source is Bytes { is_saved = true }

// The first record of a catalog's file. Its entries follow, in order of code.
pub data Header { last_list: Int, source: Source, products: Int }

Header is Bytes { is_saved = true }

// A number that has been given out. A backup may bring back a list that was staged with the same
// number and never accepted, so the checksum says which list it was given to.
data Issued { number: Int, checksum: u32? }

Issued is Bytes { is_saved = true }

// The catalog was removed, or restored from a backup. To go on would reuse a list's number.
pub data ListExists { number: Int }

ListExists is Shown {
  fn text(self) -> LogLine {
    "list {@number} is already published, but the catalog is older"
  }
}

pub fn Shelf.of(store: Path, merchant: Str) -> Shelf {
  Shelf {
    state: "{store}/state/{merchant}",
    published: "{store}/lists/{merchant}",
    numbers: "{store}/numbers",
    number_file: "{store}/numbers/{merchant}",
    locks: "{store}/locks",
    lock_file: "{store}/locks/{merchant}",
  }
}

// The sorts use the store's disk, since /tmp is often in memory.
pub fn scratch(store: Path) -> Path { "{store}/scratch" }

pub fn merchants(store: Path) -> List<Text> {
  io.list_names("{store}/state") catch io.Error { reason: :missing, .. } { [] }
}

// A merchant's uploads and approvals take turns. Each has this from `recover` to the end of
// `commit`.
pub fn Shelf.lock(self, wait: Duration) -> io.Lock {
  io.make_folders(@locks, durable: false)
  io.lock(@lock_file, wait)
}

pub fn Shelf.try_lock(self) -> io.Lock? {
  @lock(0s) catch io.Error { reason: :busy, .. } { none }
}

pub type Catalog { pub readonly header: Header, input: io.Reader, entries_read: Int = 0 }

// Returns none if no upload has been accepted yet.
pub fn Shelf.open_catalog(self) -> Catalog? {
  var input = io.reader("{@state}/catalog") catch io.Error { reason: :missing, .. } { return none }
  header = records.next<Header>(edit input) else fail Damaged { path: input.name }
  Catalog { header, input }
}

pub fn Catalog.next(edit self) -> Entry? {
  if @entries_read == @header.products { return none }
  @entries_read += 1
  records.next<Entry>(edit @input) else fail Damaged { path: @input.name }
}

// This file belongs to hold_log.stet.
pub fn Shelf.logged_mark(self) -> Path { "{@state}/logged" }

// A commit is under way, or was interrupted. This is much cheaper than `recover`, and needs no
// lock.
pub fn Shelf.has_staged_list(self) -> Bool { lists.last_number(@state) > 0 }

// Returns the highest number that the portal may have seen, or 0. In a store from before numbers
// were recorded, only the remaining lists can tell.
pub fn Shelf.last_published(self) -> Int {
  remaining = lists.last_number(@published) catch io.Error { reason: :missing, .. } { 0 }
  max(@last_issued().number, remaining)
}

fn Shelf.last_issued(self) -> Issued {
  var input = io.reader(@number_file) catch io.Error { reason: :missing, .. } {
    return Issued { number: 0, checksum: none }
  }

  records.next<Issued>(edit input) else fail Damaged { path: input.name }
}

fn Shelf.issue(self, issued: Issued) {
  var record = List<u8>()
  records.append(issued, edit record)
  io.make_folders(@numbers)
  io.save(@number_file, record)
}

// Finishes what an interrupted commit left, and returns the catalog. The caller holds the lock.
pub fn Shelf.recover(self) -> Catalog? {
  // Nothing goes on from a catalog that's behind the recorded number, or a list that remains.
  claim if succeeds {
    any Shelf.last_issued returned issued { issued.number <= (result?.header.last_list else 0) }
  }

  claim if succeeds { lists.last_number called }
  claim if succeeds {
    every lists.last_number(_) returned remaining { remaining <= (result?.header.last_list else 0) }
  }

  claim if fails ListExists { Shelf.publish never called and Shelf.issue never called }

  // A list that was staged, but whose catalog was never saved, isn't published.
  claim before Shelf.publish(_, number) {
    any Shelf.open_catalog returned some(saved) { saved.header.last_list == number }
  }

  // Both folders are synced before the catalog is read, and the portal's goes first.
  claim before Shelf.open_catalog(_) { io.sync(@state) returned _ }
  claim before io.sync(folder) { folder == @published or io.sync(@published) returned _ }

  if io.exists(@state) { _ = file_changes.remove_temps(@state) }

  // A kill can leave a rename visible but not yet durable. The list's new name goes first, so that
  // it can't lose both.
  io.sync(@published)
  io.sync(@state)

  catalog = @open_catalog()
  number = catalog?.header.last_list else 0
  if number < @last_published() { fail ListExists { number: number + 1 } }
  if catalog is none { return none }

  issued = @last_issued()
  staged = @staged(number)
  if io.exists(staged) and (issued.number < number or issued.checksum == lists.checksum(staged)) {
    io.make_folders(@published)  // It may have been archived since.
    @publish(number)
  } else if issued.number < number {
    // This store is from before numbers were recorded.
    @issue(Issued { number, checksum: none })
  }

  catalog
}

// Accepts the outcome, and returns the number of its list if anything changed. `last_list` is that
// of the recovered catalog, or 0 if there was none.
pub fn Shelf.commit(self, last_list: Int, source: Source, take outcome: Outcome) -> Int? {
  // The portal never sees a list before both it and its catalog are saved.
  claim before Shelf.publish(_, published) {
    lists.save(number: published) returned _
      and any Shelf.save_catalog(_, saved, _) returned _ { saved.last_list == published }
  }

  // The catalog never moves on to a list that isn't saved.
  claim before Shelf.save_catalog(_, saved, _) {
    saved.last_list == last_list
      or (saved.last_list == last_list + 1 and lists.save(number: saved.last_list) returned _)
  }

  // It moves on exactly when the outcome has changes, and says which export it's from.
  claim before Shelf.save_catalog(_, saved, _) {
    (saved.last_list == last_list) == (outcome.tally.changes() == 0)
      and saved.source == source
      and saved.products == outcome.tally.products
  }

  // A commit that succeeds has saved the catalog, and published its list if there is one.
  claim if succeeds { Shelf.save_catalog returned _ }
  claim if succeeds and outcome.tally.changes() != 0 {
    any Shelf.publish(_, published) returned _ {
      published == last_list + 1 and result == published
    }
  }

  Outcome { entries, changes, tally, .. } = take outcome
  io.make_folders(@state)
  io.make_folders(@published)

  header = Header { last_list, source, products: tally.products }
  if tally.changes() == 0 {
    @save_catalog(header, entries)
    return none
  }

  number = last_list + 1
  lists.save(@staged(number), number, source.exported, changes)
  @save_catalog(Header { ..header, last_list: number }, entries)
  @publish(number)
  number
}

fn Shelf.staged(self, number: Int) -> Path { "{@state}/{lists.file_name(number)}" }

fn Shelf.publish(self, number: Int) {
  // The portal never sees a number that isn't recorded.
  claim before io.rename(_, _, _) {
    any Shelf.issue(_, issued) returned _ { issued.number == number }
  }

  @issue(Issued { number, checksum: lists.checksum(@staged(number)) })
  io.rename(@staged(number), "{@published}/{lists.file_name(number)}")
}

fn Shelf.save_catalog(self, header: Header, take entries: Sorted<Entry>) {
  io.save_with("{@state}/catalog", add => {
    var record = List<u8>()
    records.append(header, edit record)
    add(record)
    while entries.next() is some(entry) {
      record.clear()
      records.append(entry, edit record)
      add(record)
    }
  })
}
