// Keeps each merchant's accepted catalog, and publishes the lists of changes to it.
//
// A list and its catalog are two files, which have to change as one. So the list is first saved
// where the portal doesn't look, then the catalog is replaced, and only then is the list moved to
// the portal's folder. Replacing the catalog is the commit. After a crash before it, the staged
// list is never published, and the next one overwrites it. After a later crash, `recover` publishes
// it.
import bytes { Bytes }
import file_changes
import io
import ./arrivals { Version }
import ./lists
import ./outcomes { Outcome }
import ./records { Damaged }
import ./rules { Entry }
import ./sorting { Sorted }

// One merchant's part of the store.
pub type Shelf { state: Path, published: Path, locks: Path, lock_file: Path }

// The latest upload that was accepted.
pub data Source { exported: Moment, file: Version }

// The first record of a catalog's file. Its entries follow, in order of code.
pub data Header { last_list: Int, source: Source, products: Int }

Header is Bytes { is_saved = true }

// The catalog was removed, or restored from a backup. To go on would reuse a list's number.
pub data ListExists { number: Int }

ListExists is Shown {
  fn text(self) -> LogLine {
    "list {@number} is already published, but the catalog is older"
  }
}

pub fn Shelf.of(store: Path, merchant: Str) -> Shelf {
  Shelf {
    state: "{store}/state/{merchant}",
    published: "{store}/lists/{merchant}",
    locks: "{store}/locks",
    lock_file: "{store}/locks/{merchant}",
  }
}

// The sorts use the store's disk, since /tmp is often in memory.
pub fn scratch(store: Path) -> Path { "{store}/scratch" }

pub fn merchants(store: Path) -> List<Text> {
  io.list_names("{store}/state") catch io.Error { reason: :missing, .. } { [] }
}

// A merchant's uploads and approvals take turns. Each has this from `recover` to the end of
// `commit`.
pub fn Shelf.lock(self, wait: Duration) -> io.Lock {
  io.make_folders(@locks, durable: false)
  io.lock(@lock_file, wait)
}

pub fn Shelf.try_lock(self) -> io.Lock? {
  @lock(0s) catch io.Error { reason: :busy, .. } { none }
}

pub type Catalog { pub readonly header: Header, input: io.Reader, entries_read: Int = 0 }

// Returns none if no upload has been accepted yet.
pub fn Shelf.open_catalog(self) -> Catalog? {
  var input = io.reader("{@state}/catalog") catch io.Error { reason: :missing, .. } { return none }
  header = records.next<Header>(edit input) else fail Damaged { path: input.name }
  Catalog { header, input }
}

pub fn Catalog.next(edit self) -> Entry? {
  if @entries_read == @header.products { return none }
  @entries_read += 1
  records.next<Entry>(edit @input) else fail Damaged { path: @input.name }
}

// A commit is under way, or was interrupted. This is much cheaper than `recover`, and needs no
// lock.
pub fn Shelf.has_staged_list(self) -> Bool { lists.last_number(@state) > 0 }

// Finishes what an interrupted commit left, and returns the catalog. The caller holds the lock.
pub fn Shelf.recover(self) -> Catalog? {
  // A list that was staged, but whose catalog was never saved, isn't published.
  claim before Shelf.publish(_, number) {
    any Shelf.open_catalog returned some(saved) { saved.header.last_list == number }
  }

  // Both folders are synced before the catalog is read, and the portal's goes first.
  claim before Shelf.open_catalog(_) { io.sync(@state) returned _ }
  claim before io.sync(folder) { folder == @published or io.sync(@published) returned _ }

  if not io.exists(@state) { return none }
  _ = file_changes.remove_temps(@state)

  // A kill can leave a rename visible but not yet durable. The list's new name goes first, so that
  // it can't lose both.
  io.sync(@published)
  io.sync(@state)

  catalog = try @open_catalog()
  if io.exists(@staged(catalog.header.last_list)) { @publish(catalog.header.last_list) }
  catalog
}

// Accepts the outcome, and returns the number of its list if anything changed. `last_list` is that
// of the recovered catalog, or 0 if there was none.
pub fn Shelf.commit(self, last_list: Int, source: Source, take outcome: Outcome) -> Int? {
  // The portal never sees a list before both it and its catalog are saved.
  claim before Shelf.publish(_, published) {
    lists.save(number: published) returned _
      and any Shelf.save_catalog(_, saved, _) returned _ { saved.last_list == published }
  }

  // The catalog never moves on to a list that isn't saved.
  claim before Shelf.save_catalog(_, saved, _) {
    saved.last_list == last_list
      or (saved.last_list == last_list + 1 and lists.save(number: saved.last_list) returned _)
  }

  // It moves on exactly when the outcome has changes, and says which export it's from.
  claim before Shelf.save_catalog(_, saved, _) {
    (saved.last_list == last_list) == (outcome.tally.changes() == 0)
      and saved.source == source
      and saved.products == outcome.tally.products
  }

  // A commit that succeeds has saved the catalog, and published its list if there is one.
  claim if succeeds { Shelf.save_catalog returned _ }
  claim if succeeds and outcome.tally.changes() != 0 {
    any Shelf.publish(_, published) returned _ {
      published == last_list + 1 and result == published
    }
  }

  Outcome { entries, changes, tally, .. } = take outcome
  io.make_folders(@state)
  io.make_folders(@published)

  // Even with no changes, since the portal would go on with prices that this catalog never had.
  number = last_list + 1
  if io.exists("{@published}/{lists.file_name(number)}") { fail ListExists { number } }

  header = Header { last_list, source, products: tally.products }
  if tally.changes() == 0 {
    @save_catalog(header, entries)
    return none
  }

  lists.save(@staged(number), number, source.exported, changes)
  @save_catalog(Header { ..header, last_list: number }, entries)
  @publish(number)
  number
}

fn Shelf.staged(self, number: Int) -> Path { "{@state}/{lists.file_name(number)}" }

fn Shelf.publish(self, number: Int) {
  io.rename(@staged(number), "{@published}/{lists.file_name(number)}")
}

fn Shelf.save_catalog(self, header: Header, take entries: Sorted<Entry>) {
  io.save_with("{@state}/catalog", add => {
    var record = List<u8>()
    records.append(header, edit record)
    add(record)
    while entries.next() is some(entry) {
      record.clear()
      records.append(entry, edit record)
      add(record)
    }
  })
}
