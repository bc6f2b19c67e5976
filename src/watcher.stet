// Looks after one inbox. A merchant's bad upload is reported, and doesn't stop the others'.
import file_changes
import file_details
import file_watch
import io
import system
import tasks
import ./arrivals { Arrivals, Version }
import ./comparing
import ./feed { Refusal }
import ./hold_log
import ./holding { Limits }
import ./intake
import ./reporting
import ./sorting { Space }
import ./store { CatalogBehind, Shelf }

// How long to wait after a failure of our own, such as a full disk.
const retry_delay = 1m

// How often an upload that waits for an approval tries again. To block would stop other merchants.
const turn_delay = 100ms

// How often to look at the whole inbox, since inotify misses what's written over a network mount.
const scan_interval = 1m

pub data Settings { settle: Duration, limits: Limits, memory: Size }

pub data StoreInUse {}

StoreInUse is Shown {
  fn text(self) -> LogLine { "another pricewatch is using this store" }
}

data ApprovalUnderWay {}

pub type Watcher {
  inbox_path: Path,
  inbox: io.Folder,  // Merchants fill it, so no link in it is followed.
  store: Path,
  _lock: io.Lock,
  settings: Settings,
  space: Space,
  arrivals: Arrivals,
  unrecovered: Set<Text>,  // The merchants who may have an unpublished list or an unlogged hold.
  pub readonly had_trouble: Bool = false,
  pub readonly has_lost_output: Bool = false,
}

// Locks the store, and publishes any list and logs any hold that a crash held up.
pub fn Watcher.open(inbox: Path, store_folder: Path, settings: Settings) -> Watcher {
  folder = io.Folder.open_to_read(inbox)
  scratch = store.scratch(store_folder)
  io.make_folders(store_folder)
  lock = io.lock("{store_folder}/lock", 0s) catch io.Error { reason: :busy, .. } {
    fail StoreInUse {}
  }

  io.make_folders(scratch)
  _ = file_changes.remove_temps(scratch)

  var watcher = Watcher {
    inbox_path: inbox,
    inbox: folder,
    store: store_folder,
    _lock: lock,
    settings,
    space: Space { folder: scratch, memory: settings.memory / comparing.sorts_at_once },
    arrivals: Arrivals.new(settings.settle),
    unrecovered: Set.of(store.merchants(store_folder)),
  }

  watcher.recover()
  watcher
}

// An approval that's killed can leave one while we run.
fn Watcher.look_for_staged_lists(edit self) {
  for merchant in store.merchants(@store) {
    // If we can't tell, `recover` finds out or reports why.
    may_have_one = Shelf.of(@store, merchant).has_staged_list() catch _ { true }
    if may_have_one { @unrecovered.add(merchant) }
  }
}

// This doesn't wait for an upload, since a merchant's file may be gone for good.
fn Watcher.recover(edit self) {
  for merchant in @unrecovered.keys() {
    shelf = Shelf.of(@store, merchant)
    {
      are_holds_logged = hold_log.log_new(shelf, merchant)
      _turn = shelf.try_lock() else continue
      _ = shelf.recover()
      if are_holds_logged { @unrecovered.swap_remove(merchant) }
    } catch e {
      // A catalog that's behind is reported when an upload meets it.
      if e is not CatalogBehind(_) { @complain(merchant, "{e}") }
    }
  }
}

// Takes the uploads that are there now, and that stay as they are until they've settled.
pub fn Watcher.run_once(edit self) {
  @look_at_all()
  if @arrivals.waiting().is_empty() { return }
  if tasks.sleep(@settings.settle) is not :woke { fail NoAnswer {} }
  while @take_settled() {
    if tasks.sleep(turn_delay) is not :woke { fail NoAnswer {} }
  }

  for (_, merchant) in @arrivals.waiting() { Log.line("{merchant}: left for the next run") }
}

// Takes uploads as they settle. It has nothing to clean up, so any signal may end it at any point.
pub fn Watcher.run_forever(edit self) {
  // The watch begins before the first scan, so that no file can arrive unseen between the two.
  var watch = file_watch.watch_tree_filtered(@inbox_path, [], is_subfolder)
  var next_scan = Clock.monotonic()
  while not tasks.is_canceled() {
    if Clock.monotonic() >= next_scan {
      @look_for_staged_lists() catch e { Log.line("pricewatch: couldn't scan the store: {e}") }
      @recover()
      @look_at_all() catch e {
        if e.reason is :missing | :not_folder { fail e }
        Log.line("pricewatch: couldn't scan the inbox: {e}")
      }

      next_scan = Clock.monotonic() + scan_interval
    }

    _ = @take_settled()

    wake = min(next_scan, @arrivals.waiting().first()?.0 else next_scan)
    events = tasks.limit_waits(wake - Clock.monotonic(), () => watch.next_skipping(is_subfolder))
    for event in events else [] {
      match event.kind {
        :watch_ended => fail io.error(@inbox_path, :missing)
        :events_lost => next_scan = Clock.monotonic()
        else => @look_at_file(system.decode_file_name(event.name))
      }
    }
  }
}

fn is_subfolder(_path: [u8], is_folder: Bool) -> Bool { is_folder }

fn Watcher.look_at_all(edit self) {
  // Linux doesn't say that a folder was removed or replaced while we have it open.
  @inbox = io.Folder.open_to_read(@inbox_path)
  for merchant in @arrivals.merchants() { @look_at(merchant) }
  for name in @inbox.list_names() { @look_at_file(name) }
}

fn Watcher.look_at_file(edit self, name: Str) {
  if arrivals.merchant_of(name) is some(merchant) { @look_at(merchant) }
}

fn Watcher.look_at(edit self, merchant: Str) {
  found = file_details.metadata_in(@inbox, arrivals.file_name(merchant)) catch e {
    @complain(merchant, "failed: {e}")
    return  // The next scan looks again.
  }

  @arrivals.see(merchant, found.map(Version.of), Clock.monotonic())
}

// Returns true if an upload is waiting for an approval.
fn Watcher.take_settled(edit self) -> Bool {
  var met_approval = false
  for (due, merchant) in @arrivals.waiting() {
    if due > Clock.monotonic() { break }
    @look_at(merchant)
    version = @arrivals.settled(merchant, Clock.monotonic()) else continue
    delay = @attempt(merchant, version) catch e {
      match e {
        Refusal(refusal) => {
          @complain(merchant, "refused, because {refusal.message}")
          none
        }
        ApprovalUnderWay(_) => {
          met_approval = true
          turn_delay
        }
        else => {
          @complain(merchant, "failed: {e}")
          @unrecovered.add(merchant)
          retry_delay
        }
      }
    }

    @arrivals.set_due(merchant, delay.map(wait => Clock.monotonic() + wait))
  }

  met_approval
}

// Returns how long to wait before trying again, or none if this version is done with.
fn Watcher.attempt(edit self, merchant: Str, version: Version) -> Duration? {
  name = arrivals.file_name(merchant)
  if @inbox.stat(name) is some(found) and found.kind is not :file { fail Refusal.not_regular }

  // A transfer can stall for longer than the settling time. Linux only tells the file's owner or
  // root about that, so the closing line is the last defense.
  if @inbox.is_open_for_writing(name) == true {
    if @arrivals.meet_writer(merchant) {
      Log.line("{merchant}: waiting, because its file is open for writing")
    }

    return @settings.settle
  }

  shelf = Shelf.of(@store, merchant)
  _turn = shelf.try_lock() else fail ApprovalUnderWay {}
  match intake.take_upload(@inbox.open(name), version, shelf, @settings.limits, @space) {
    :accepted(receipt) => {
      is_printed = reporting.print_line(merchant, receipt.list, receipt.tally)
      if not is_printed { @has_lost_output = true }
      @log_new_holds(merchant)
      reporting.log_warnings(merchant, receipt)
    }
    :already_accepted => {}
    :unsettled => return @settings.settle
  }

  none
}

// What can't be logged now is left for `recover`.
fn Watcher.log_new_holds(edit self, merchant: Str) {
  are_logged = hold_log.log_new(Shelf.of(@store, merchant), merchant) catch e {
    @complain(merchant, "{e}")
    false
  }

  if not are_logged { @unrecovered.add(merchant) }
}

fn Watcher.complain(edit self, merchant: Str, problem: LogLine) {
  @had_trouble = true
  Log.line("{merchant}: {problem}")
}
