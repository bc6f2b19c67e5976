import random
import system { FakeDisk, FileTime }
import ./comparing
import ./feed { Row }
import ./holding { Conditions }
import ./products { Offer, Won }
import ./rules { Upload }
import ./samples { usual_limits }
import ./sorting { Sorter, Space }

with Fs, Disk, FileInfo, FileControl = FakeDisk.new()

fn shelf() -> Shelf { Shelf.of("store", "mart") }

// Uploads a catalog of one product.
fn upload(price: Won) -> Int? {
  space = Space { folder: "scratch", memory: 1 << 20 }
  var rows = Sorter.new<Row>(space), catalog = shelf().recover()
  rows.add(Row { code: "A", listing: :priced(Offer { price, details: "김\t\t\t", link: "" }) })
  last_list = catalog?.header.last_list else 0
  exported = Moment.epoch()
  conditions = Conditions { upload: Upload { exported, is_whole: true }, limits: usual_limits }
  outcome = comparing.compare(rows.finish(), conditions, space, () => {
    if edit catalog is some(accepted) { accepted.next() } else { none }
  })

  written = FileTime.of(exported)
  file = Version { inode: 1, size: 1, modified: written, changed: written }
  shelf().commit(last_list, Source { exported, file }, outcome)
}

fn published() -> Text { io.list_names("store/lists/mart").join(" ") }

test "lists are numbered from 1, and an upload with no changes takes no number" {
  expect upload(100) == 1 and upload(100) is none and upload(120) == 2
  expect published() == "00000001.tsv 00000002.tsv"
  expect io.read_text("store/lists/mart/00000002.tsv")
    == "#changes\t2\t1970-01-01T00:00:00.000Z\n"
      + "action\told_code\told_price\tcode\tprice\tname\tbrand\tmodel\toption\tlink\n"
      + "change\tA\t100\tA\t120\t김\t\t\t\t\n#end\t1\n"
}

test "whenever the power fails, a list is published exactly if its catalog was accepted" {
  _ = upload(100)
  Disk.power_loss_after = each(0..25)
  _ = upload(120) catch _ { none }
  Disk.restart(each(0..10))

  var catalog = shelf().recover() else panic("the first upload was accepted")
  is_accepted = catalog.next()?.product.offer.price == 120
  expect published() == if is_accepted { "00000001.tsv 00000002.tsv" } else { "00000001.tsv" }
  expect upload(130) == if is_accepted { 3 } else { 2 }
}

test "a lost catalog doesn't lead to a list being replaced" {
  _ = upload(100)
  io.remove_tree("store/state")
  expect upload(120) fails CatalogBehind { next_list: 1 }
}

test "an older store's number is recorded by its next upload, even with no changes" {
  _ = upload(100)
  io.remove_tree("store/numbers")
  io.remove_tree("store/lists")
  expect upload(100) is none
  io.remove_tree("store/state")
  expect upload(120) fails CatalogBehind { next_list: 1 }
}

test "a damaged record of the number isn't taken for none" {
  _ = upload(100)
  saved = io.read("store/numbers/mart")
  io.save("store/numbers/mart", saved[..each(0..saved.size)])
  expect upload(120) fails Damaged { path: "store/numbers/mart" }
}

test "a list that a kill held up is published, even if its folder has been archived" {
  _ = upload(100)
  io.rename("store/lists/mart/00000001.tsv", "store/state/mart/00000001.tsv")
  io.remove_tree("store/lists")
  if each(false, true) { io.remove_tree("store/numbers") }
  _ = shelf().recover()
  expect published() == "00000001.tsv"
}

test "a catalog that was cut short isn't taken for a smaller one" {
  _ = upload(100)
  saved = io.read("store/state/mart/catalog")
  io.save("store/state/mart/catalog", saved[..each(0..saved.size)])
  expect upload(120) fails Damaged { .. }
}

test "a rename that a kill left unsynced isn't built on, if the power then fails" {
  _ = upload(100)
  first_catalog = io.read("store/state/mart/catalog")
  first_number = io.read("store/numbers/mart")
  _ = upload(120)

  // Go back to before the second commit, and redo one or both of its renames without their syncs.
  io.rename("store/lists/mart/00000002.tsv", "store/state/mart/00000002.tsv")
  io.rename("store/state/mart/catalog", "store/state/mart/next")
  io.save("store/state/mart/catalog", first_catalog)
  io.rename("store/state/mart/next", "store/state/mart/catalog", durable: false)
  if each(false, true) {
    io.sync("store/state/mart")
    io.rename("store/state/mart/00000002.tsv", "store/lists/mart/00000002.tsv", durable: false)
  } else {
    io.save("store/numbers/mart", first_number)
  }

  Disk.power_loss_after = each(0..10)
  _ = shelf().recover() catch _ { none }
  Disk.restart(each(0..20))

  last_list = shelf().recover()?.header.last_list
  expect published() == if last_list == 2 { "00000001.tsv 00000002.tsv" } else { "00000001.tsv" }
}

const catalog_file = "store/state/mart/catalog"

type Files = Map<Text, List<u8>>

fn files_at(prefix: Str) -> Files {
  var files = copy Fs.files
  files.retain((path, _) => path.starts_with(prefix))
  files
}

// Puts one file or folder back as the backup has it, which may be not at all.
fn restore(backup: Files, prefix: Str) {
  here = io.Folder.open_to_edit(".")
  here.remove_tree(prefix)
  for path, contents in backup {
    if not path.starts_with(prefix) { continue }
    here.make_folders(path.cut_last('/').0)
    here.save(path, contents)
  }
}

// Every list that was ever in the portal's folder.
data Portal { seen: Files = Map() }

fn Portal.look(edit self) {
  for path, list in files_at("store/lists/") { expect @seen.get_or_insert(path, list) == list }
  for number in 1..=@seen.size {
    expect @seen.has("store/lists/mart/{lists.file_name(number)}")
  }
}

test "however lists are archived and catalogs restored, no number is used twice" (seed: u32) {
  var rng = random.new(seed), portal = Portal {}, current: Files = Map()
  var backups: List<Files> = [Map()]  // To restore the first is to lose the catalog.
  for step in 0..60 {
    part = if rng.below(2) == 0 { catalog_file } else { "store/state" }
    match rng.below(8) {
      0 => io.remove_tree("store/lists")
      1 => io.remove("store/lists/mart/{lists.file_name(portal.seen.size - rng.below(3))}")
      2 => restore(backups[rng.below(backups.size)], part)
      3 => restore(current, part)
      _ if (shelf().open_catalog()?.header.last_list else 0) < portal.seen.size => {
        before = files_at("store/")
        expect upload(1000 + step) fails CatalogBehind { .. }
        expect files_at("store/") == before
      }
      else => {
        // A backup may have what an interrupted upload left.
        Fs.failing_changes = [rng.below(30)]
        _ = upload(1100 + step) catch io.Error(_) { none }
        Fs.failing_changes = []
        backups.push(files_at("store/state"))
        _ = shelf().recover()
        portal.look()

        expect upload(1000 + step) == portal.seen.size + 1
        current = files_at("store/state")
      }
    }

    portal.look()
  }
}

test "however a commit is interrupted, a number that the portal has seen stays used" {
  _ = upload(100)
  backup = files_at("store/state")
  is_power_cut = each(false, true)
  passing = each(0..=40)
  if is_power_cut { Disk.power_loss_after = passing } else { Fs.failing_changes = [passing] }
  list = upload(120) catch _ { none }
  if passing == 40 { expect list == 2 }

  was_seen = Fs.files.has("store/lists/mart/00000002.tsv")
  Fs.failing_changes = []
  if is_power_cut { Disk.restart(each(0..10)) }

  io.remove_tree("store/lists")
  restore(backup, "store/state")
  if was_seen { expect upload(130) fails CatalogBehind { next_list: 2 } }
}
