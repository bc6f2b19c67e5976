// pricewatch turns merchants' whole catalogs into numbered lists of changes. See README.md.
import cli
import io
import time
import ./approving
import ./hold_log
import ./holding { Approval, Count, Kind, Limits }
import ./intake
import ./replaying { Replay }
import ./reporting
import ./rules { Percent }
import ./sorting { Space }
import ./store { Catalog, Shelf }
import ./tables
import ./watcher { Settings, Watcher }

// The claims on these functions cover every catalog and list, even those of a later command.
claim never uses Shelf.commit except [intake.take_upload, approving.approve]
claim never uses Shelf.save_catalog except [Shelf.commit]
claim never uses Shelf.publish except [Shelf.commit, Shelf.recover]
claim never uses Shelf.record_number except [Shelf.publish, Shelf.recover]
claim never uses hold_log.mark_logged except [hold_log.log_new]

// Buffered output stops for good after one failed write, so only tables and help may use it.
claim never uses Stdout except [
  io.write_stdout,
  cli.read,
  cli.report,
  tables.print_catalog,
  tables.print_doubts,
  tables.print_holds,
  tables.print_replay,
]

// Turns merchants' whole catalogs into numbered lists of changes.
type Command =
  | watch(inbox: cli.File, store: cli.File, Options)  // take each upload when it has settled
  | once(inbox: cli.File, store: cli.File, Options)  // take the uploads that are there, and exit
  | catalog(store: cli.File, merchant: Text)  // print a merchant's accepted catalog
  | doubts(store: cli.File, merchant: Text)  // print what is waiting to be confirmed or approved
  | holds(store: cli.File)  // print every merchant's holds
  // carry out a hold
  | approve(store: cli.File, merchant: Text, time: time.Timestamp, ApproveOptions)
  | replay(lists: cli.File, ReplayOptions)  // print the catalog that a folder of lists adds up to

data Options {
  settle: Settle = 10s,     // how long a file has to stay the same before it's read
  max_drop: Percent = 50,   // a price that falls by more than this has to be confirmed
  hold_from: Count = 20,    // an upload's losses are held if there are at least this many
  max_loss: Percent = 20,   // and if they're more than this much of the catalog
  memory: Megabytes = 256,  // how much to sort in memory before using the disk
}

data ApproveOptions {
  only: Kind?,              // leave the other kind of loss held
  memory: Megabytes = 256,  // how much to sort in memory before using the disk
}

data ReplayOptions {
  memory: Megabytes = 256,  // how much to sort in memory before using the disk
}

Command is cli.Cli
ApproveOptions is cli.Cli { only as "--only", memory as "--memory MB" }
ReplayOptions is cli.Cli { memory as "--memory MB" }

Options is cli.Cli {
  settle as "--settle DURATION"
  max_drop as "--max-drop PERCENT"
  hold_from as "--hold-from COUNT"
  max_loss as "--max-loss PERCENT"
  memory as "--memory MB"
}

// A file's times are too coarse to show every change within a shorter time.
type Settle = Duration where it >= 100ms, "must be at least 100ms"
type Megabytes = Int where 1 <= it <= 1 << 36

data UnknownMerchant { name: Text }

UnknownMerchant is Shown {
  fn text(self) -> LogLine { "no upload has been accepted from {@name}" }
}

fn Options.settings(self) -> Settings {
  limits = Limits { max_drop: @max_drop, hold_from: @hold_from, max_loss: @max_loss }
  Settings { settle: @settle, limits, memory: @memory << 20 }
}

fn open_catalog(store_folder: Path, merchant: Str) -> Catalog {
  Shelf.of(store_folder, merchant).open_catalog() else fail UnknownMerchant { name: merchant }
}

// Returns false if the report line couldn't be printed.
fn approve(store_folder: Path, merchant: Str, hold: Moment, options: ApproveOptions) -> Bool {
  // This comes first, so that a misspelled store or merchant leaves nothing behind.
  shelf = Shelf.of(store_folder, merchant)
  if shelf.is_unused() { fail UnknownMerchant { name: merchant } }

  space = Space {
    folder: store.scratch(store_folder),
    memory: (options.memory << 20) / approving.sorts_at_once,
  }

  io.make_folders(space.folder, durable: false)
  approval = Approval { hold, only: options.only }
  (list, tally) = approving.approve(shelf, approval, space)
  reporting.print_line(merchant, list, tally)
}

fn open_replay(lists: Path, options: ReplayOptions) -> Replay {
  Replay.of(lists, Space { folder: io.temp_folder(), memory: options.memory << 20 })
}

fn run(command: Command) -> u8 {
  match command {
    :watch(inbox, store_folder, options) => {
      var running = Watcher.open(inbox.path(), store_folder.path(), options.settings())
      running.run_forever()
    }
    :once(inbox, store_folder, options) => {
      var running = Watcher.open(inbox.path(), store_folder.path(), options.settings())
      running.run_once()
      if running.has_lost_output { return 2 }
      if running.had_trouble { return 1 }
    }
    :catalog(store_folder, merchant) => {
      tables.print_catalog(open_catalog(store_folder.path(), merchant))
    }
    :doubts(store_folder, merchant) => {
      tables.print_doubts(open_catalog(store_folder.path(), merchant))
    }
    :holds(store_folder) => if not tables.print_holds(store_folder.path()) { return 2 }
    :approve(store_folder, merchant, hold, options) => {
      is_reported = approve(store_folder.path(), merchant, hold.moment(), options)
      if not is_reported { return 2 }
    }
    :replay(lists, options) => tables.print_replay(open_replay(lists.path(), options))
  }

  0
}

fn main() -> u8 {
  command = cli.read<Command>("pricewatch") catch e { return cli.report(e) }
  run(command) catch e { io.report(2, "pricewatch: {e}") }
}
