// Compares the whole program with a plain model of README.md's rules, which shares none of its
// code.
import file_details
import io
import random
import system { FakeDisk }
import time
import ./approving { NothingToApprove }
import ./arrivals { Version }
import ./feed { Refusal }
import ./holding { Approval, Kind, Limits }
import ./intake
import ./products { Won }
import ./replaying { Replay }
import ./rules { Percent }
import ./samples { usual_limits }
import ./sorting { Space }
import ./store { Shelf }

with Fs, Disk, FileInfo, FileControl = FakeDisk.new()

// There are few of each, so that rows often share a code or their details. That's too few codes for
// the usual limits ever to hold a loss.
type Code = a | b | c | d

// A name, a brand, a model and an option. Each of the others differs from the first in one of them.
table Details | cells: Str {
  kimchi      | "김치\t\t\t"
  rice        | "쌀\t\t\t"
  with_brand  | "김치\tX\t\t"
  with_model  | "김치\t\tX\t"
  with_option | "김치\t\t\tX"
}

table Price | won: Int {
  full      | 1000
  half      | 500
  low       | 499
  tiny      | 10
  tiny_up   | 11
  tiny_down | 9
  unusable  | 0
  sold_out  | 0
}

data Line { code: Code, details: Details, price: Price, has_link: Bool }

// A line at the full price, with details that no other code's sound line has.
fn sound_line(code: Code) -> Line {
  Line { code, details: Details.all[Int(code)], price: :full, has_link: true }
}

// What happens to a feed on its way.
type Transfer = intact | cut(lost_bytes: u8) | miscounted(count: u8) | with_garbled_row

// Each step edits the merchant's catalog, uploads it, or approves the hold that a product is in.
type Step =
  | list(Line)
  | set(Line)
  | delist(Code)
  | renumber(Code, Code)
  | reverse
  | switch_closing_form
  | export(Transfer)
  | resend(Transfer)
  | send_older(Transfer)
  | send_from_future(Transfer)
  | send_mixed(count: u8, is_tail_older: Bool)
  | approve(Code, only: Kind?)

data Model {
  limits: Limits,
  accepted: Map<Code, Line> = Map(),
  // The number of the export that first lacked a product or had it sold out, or first gave its low
  // price.
  missed: Map<Code, Int> = Map(),
  dropped: Map<Code, (Price, Int)> = Map(),
  // The number of the export that made a product's hold.
  held: Map<Code, Int> = Map(),
  guarded: Set<Code> = Set(),
  // What the last whole feed confirmed: a drop's row, or none for a removal.
  confirmed: Map<Code, Line?> = Map(),
  // How many products were accepted just after each export's last whole sending.
  size_after: Map<Int, Int> = Map(),
}

fn Model.upload(edit self, lines: [Line], export: Int, is_whole: Bool) {
  before = copy @accepted
  (missed, dropped) = (copy @missed, copy @dropped)
  if is_whole { @confirmed.clear() }
  believed = Code.all.filter_map(code => {
    own = lines.filter(line => line.code == code)
    first = try own.first()
    if first.price is not :unusable and own.all(line => line == first) { first } else { none }
  })

  sold_out = believed.filter(line => line.price is :sold_out).map(line => line.code)
  vanished = before.values().filter(old_line => lines.all(line => line.code != old_line.code))
  var appeared = believed.filter(line => not before.has(line.code) and not sold_out.has(line.code))

  // A new code is a lookalike unless it's sold out, if its rows agree on its details.
  new_details = Code.all.filter_map(code => {
    if sold_out.has(code) { return none }
    own = lines.filter(line => line.code == code and not before.has(code))
    first = try own.first()
    if own.all(line => line.details == first.details) { first.details } else { none }
  })

  for code, was in before {
    lookalikes = appeared.filter(line => line.details == was.details)
    is_unique = new_details.count(details => details == was.details) == 1
      and vanished.count(line => line.details == was.details) == 1
    if sold_out.has(code) {
      @miss(code, export, is_whole)
    } else if believed.first_where(line => line.code == code) is some(line) {
      @see(was, line, export, is_whole)
    } else if not vanished.has(was) {
      @forget_doubts(code)
    } else if lookalikes.size == 1 and is_unique {
      appeared.retain(line => line.details != was.details)
      if is_whole { @see(was, lookalikes[0], export, is_whole) }
    } else if is_whole {
      @miss(code, export, is_whole)
    }
  }

  for line in appeared {
    if is_whole or vanished.all(was => was.details != line.details) { @accepted[line.code] = line }
  }

  for code in Code.all {
    if @missed.get(code) != missed.get(code) or @dropped.get(code) != dropped.get(code) {
      @held.swap_remove(code)
    }
  }

  if is_whole {
    @hold_or_carry_out(export, before.size, sold_out)
    @size_after[export] = @accepted.size
  }
}

fn Model.miss(edit self, code: Code, export: Int, is_whole: Bool) {
  @dropped.swap_remove(code)
  if @missed.get_or_insert(code, export) < export and is_whole { @confirmed[code] = none }
}

fn Model.hold_or_carry_out(edit self, export: Int, accepted: Int, sold_out: [Code]) {
  losses = @confirmed.count((code, _) => not @guarded.has(code) and not sold_out.has(code))
  earlier = @size_after.filter_map((other, size) => if other < export { some(size) } else { none })
  var counts: List<Int> = [accepted]
  if earlier.size >= 2 { counts.push(earlier[earlier.size - 2]) }
  are_too_many =
    losses >= @limits.hold_from and counts.any(count => losses * 100 > count * @limits.max_loss)
  for code, line in copy @confirmed {
    if (are_too_many and not sold_out.has(code)) or @guarded.has(code) {
      @guarded.add(code)
      if not @held.has(code) { @held[code] = export }
    } else {
      @replace(code, line)
    }
  }
}

// Returns false if there's nothing to carry out.
fn Model.approve(edit self, hold: Int, only: Kind?) -> Bool {
  before = copy @accepted
  for code, line in copy @confirmed {
    is_wanted = if line is none { only != :drops } else { only != :missing }
    is_taken = line is some(row) and row.code != code and @accepted.has(row.code)
    if @held.get(code) == hold and is_wanted and not is_taken { @replace(code, line) }
  }

  @accepted != before
}

fn Model.replace(edit self, code: Code, line: Line?) {
  @accepted.swap_remove(code)
  @forget_doubts(code)
  @held.swap_remove(code)
  @guarded.swap_remove(code)
  if line is some(row) { @accepted[row.code] = row }
}

fn Model.see(edit self, was: Line, line: Line, export: Int, is_whole: Bool) {
  var first_price = line.price, first_said = export
  if @dropped.get(was.code) is some((price, said)) and @is_near(line.price, price) {
    first_price = price
    first_said = said
  }

  @forget_doubts(was.code)

  fall = was.price.won - line.price.won
  if fall * 100 <= was.price.won * @limits.max_drop {
    @replace(was.code, line)
  } else {
    @dropped[was.code] = (first_price, first_said)
    if is_whole and first_said < export { @confirmed[was.code] = line }
  }
}

fn Model.is_near(self, price: Price, doubted: Price) -> Bool {
  percent = if price.won < doubted.won { min(10, @limits.max_drop) } else { 10 }
  (price.won - doubted.won).abs() * 100 <= doubted.won * percent
}

fn Model.forget_doubts(edit self, code: Code) {
  @missed.swap_remove(code)
  @dropped.swap_remove(code)
}

fn Line.cells(self) -> Text {
  link = if @has_link { "/{@code.name}" } else { "" }
  price = if @price is :sold_out { "품절" } else { "{@price.won}" }
  "{@code.name}\t{price}\t{@details.cells}\t{link}"
}

fn Model.catalog(self) -> List<Text> { @accepted.values().map(line => line.cells()).sorted() }

// What's saved for a merchant, in a form that the model and the program can both give.
data Saved { catalog: List<Text>, doubts: List<Text>, guarded: List<Text>, holds: List<Text> }

fn Model.saved(self) -> Saved {
  missing = @missed.map((code, export) => "{code.name} missing {time_of(export)}")
  drops = @dropped.map((code, drop) => "{code.name} {drop.0.won} {time_of(drop.1)}")
  holds = @held.map((code, export) => {
    row = @confirmed.get(code) else panic("a whole feed confirms a held loss, or ends its doubt")
    "{code.name} {time_of(export)} {row?.cells() else ""}"
  })

  Saved {
    catalog: @catalog(),
    doubts: (missing + drops).sorted(),
    guarded: @guarded.keys().map(code => "{code.name}").sorted(),
    holds: holds.sorted(),
  }
}

// Exports are as close together as times can be, so that rounding one would show.
fn time_of(export: Int) -> Moment { Moment.epoch() + 1us * export }

// What arrives: some whole rows, and then the rest.
data Arrival { lines: List<Line>, rest: List<u8>, is_whole: Bool = false }

// The closing line has the long form if it's given a time to repeat.
fn Transfer.deliver(self, lines: [Line], repeated: Moment? = none) -> Arrival {
  ending = if repeated is some(exported) { "\t{time.format(exported)}\n" } else { "\n" }
  closing = "#end\t{lines.size}{ending}"
  match self {
    :intact => Arrival { lines, rest: closing.bytes, is_whole: true }
    :miscounted(count) => Arrival {
      lines,
      rest: "#end\t{count}{ending}".bytes,
      is_whole: count == lines.size,
    }
    :with_garbled_row => Arrival { lines, rest: "a 1000 쌀\n#end\t{lines.size + 1}{ending}".bytes }
    :cut(lost_bytes) => {
      sent = lines.map(line => "{line.cells()}\n").join("") + closing
      kept = sent.bytes[..sent.size - 1 - lost_bytes % sent.size]
      whole_rows = kept.count(byte => byte == '\n')
      rest = kept.cut_last('\n').1 else kept
      is_whole = kept.size == sent.size - 1 or rest == "#end\t{lines.size}".bytes
      Arrival { lines: lines[..whole_rows], rest, is_whole }
    }
  }
}

data Merchant { name: Text, limits: Limits, space: Space }

fn Merchant.upload(self, arrival: Arrival, exported: Moment) {
  var text = "#feed\t{time.format(exported)}\n"
  text.add("code\tprice\tname\tbrand\tmodel\toption\tlink\n")
  for line in arrival.lines { text.add("{line.cells()}\n") }
  io.save("upload", concat([text, arrival.rest]))

  file = io.open("upload")
  version = Version.of(file_details.metadata_of(file))
  taken = intake.take_upload(file, version, Shelf.of("store", @name), @limits, @space)
  expect taken is :accepted(_)
}

fn Merchant.approve(self, hold: Moment, only: Kind?) -> Bool {
  shelf = Shelf.of("store", @name)
  _ = approving.approve(shelf, Approval { hold, only }, @space) catch NothingToApprove(_) {
    return false
  }

  true
}

fn Merchant.saved(self) -> Saved {
  var catalog = Shelf.of("store", @name).open_catalog() else panic("it has uploaded")
  var saved = Saved { catalog: [], doubts: [], guarded: [], holds: [] }
  while catalog.next() is some(entry) {
    code = entry.product.code
    saved.catalog.push(entry.product.cells())
    match entry.doubt {
      some(:missing(since)) => saved.doubts.push("{code} missing {since}")
      some(:drop(price, since)) => saved.doubts.push("{code} {price} {since}")
      none => {}
    }

    if entry.guard is not none { saved.guarded.push(code) }
    if entry.hold() is some(hold) {
      saved.holds.push("{code} {hold} {entry.held_row()?.cells() else ""}")
    }
  }

  saved
}

fn replayed(space: Space) -> List<Text> {
  var replay = Replay.of("store/lists/mart", space), found = List<Text>()
  while replay.next() is some(product) { found.push(product.cells()) }
  found
}

fn Merchant.lists(self) -> List<Text> {
  folder: Path = "store/lists/{@name}"
  io.list_names(folder).map(name => io.read_text("{folder}/{name}"))
}

// Applies lists as README.md tells the portal to. `replay` could share a mistake with their writer.
fn portal_after(lists: [Text]) -> List<Text> {
  var by_code = Map<Text, Text>()
  for list in lists {
    lines = list.lines()
    expect lines.size > 3 and lines.last() == "#end\t{lines.size - 3}"
    for line in lines[2..lines.size - 1] {
      cells = line.split('\t').list()
      [action, old_code, old_price, code, ..] = cells else panic("a row has ten cells")
      expect action == if old_code == "" { "add" } else if code == "" { "remove" } else { "change" }

      product = cells[3..].join("\t")
      if old_code != "" {
        was = by_code.swap_remove(old_code) else panic("the portal doesn't have {old_code}")
        expect was.starts_with("{old_code}\t{old_price}\t") and was != product
      }

      if code != "" { expect by_code.put(code, product) is none }
    }
  }

  by_code.values().sorted()
}

fn check(steps: [Step], limits: Limits) {
  io.make_folders("scratch")
  in_memory = Space { folder: "scratch", memory: 1 << 20 }
  on_disk = Space { folder: "scratch", memory: 300 }
  mart = Merchant { name: "mart", limits, space: in_memory }
  twin = Merchant { name: "twin", limits, space: on_disk }
  var model = Model { limits }, lines = List<Line>(), export = 0, is_long_form = false
  for step in steps {
    match step {
      :list(line) => lines.push(line)
      :set(line) => lines = lines.filter(other => other.code != line.code) + [line]
      :delist(code) => lines.retain(line => line.code != code)
      :renumber(from, to) => for edit line in lines {
        if line.code == from { line.code = to }
      }
      :reverse => lines.reverse()
      :switch_closing_form => is_long_form = not is_long_form
      :export(transfer) | :resend(transfer) => {
        if step is :export(_) or export == 0 { export += 1 }
        arrival = transfer.deliver(lines, if is_long_form { time_of(export) } else { none })
        codes_before = model.accepted.keys()
        model.upload(arrival.lines, export, arrival.is_whole)
        mart.upload(arrival, time_of(export))

        // The second merchant sends the same rows in another order, twice, and is sorted on disk.
        reordered = Arrival { ..arrival, lines: arrival.lines.reversed() }
        for _ in 0..2 { twin.upload(reordered, time_of(export)) }

        portal = portal_after(mart.lists())
        expect mart.saved() == model.saved()
        expect replayed(on_disk) == model.catalog() and portal == model.catalog()
        expect twin.lists() == mart.lists() and twin.saved() == mart.saved()
        if not arrival.is_whole {
          expect codes_before.all(code => portal.any(row => row.starts_with("{code.name}\t")))
        }
      }
      :approve(code, only) => if export > 0 {
        hold = model.held.get(code) else export
        is_carried_out = model.approve(hold, only)
        for merchant in [mart, twin] {
          expect merchant.approve(time_of(hold), only) == is_carried_out
        }

        expect mart.saved() == model.saved()
        expect replayed(on_disk) == model.catalog()
          and portal_after(mart.lists()) == model.catalog()
        expect mart.saved() == twin.saved() and mart.lists() == twin.lists()
      }
      :send_older(transfer) => if export > 0 {
        expect mart.upload(transfer.deliver(lines), time_of(export - 1)) fails Refusal.stale
        expect mart.saved() == twin.saved() and mart.lists() == twin.lists()
      }
      :send_mixed(count, is_tail_older) => if export > 0 {
        closed = time_of(if is_tail_older { export } else { export + 2 })
        arrival = Transfer.miscounted(count).deliver(lines, closed)
        expect mart.upload(arrival, time_of(export + 1)) fails Refusal.mixed_exports
        expect mart.saved() == twin.saved() and mart.lists() == twin.lists()
      }
      :send_from_future(transfer) => if export > 0 {
        expect mart.upload(transfer.deliver(lines), Clock.now() + 61m) fails Refusal.from_future
        expect mart.saved() == twin.saved() and mart.lists() == twin.lists()
      }
    }
  }
}

test "any series of uploads gives the model's catalog" (steps: List<Step>, max_drop: Percent) {
  check(steps, Limits { ..usual_limits, max_drop, hold_from: each(20, 1) })
}

// Each series is run both without holds and with them.
fn draw_limits(max_drop: Percent, edit rng: random.Rng) -> Limits {
  max_losses: [Percent; 5] = [0, 25, 33, 34, 50]
  Limits { max_drop, hold_from: each(20, 1) + rng.below(2), max_loss: max_losses[rng.below(5)] }
}

// Generated lists of steps are mostly short, and doubts take several uploads to play out.
test "a long series of uploads gives the model's catalog" (seed: u32) {
  var rng = random.new(seed)

  // A series keeps to three sets of details, or it would seldom have lookalikes.
  var details = copy Details.all
  rng.shuffle(edit details)
  steps = List.filled_by(90, _ => {
    line = Line {
      code: Code.all[rng.below(4)],
      details: details[rng.below(3)],
      price: Price.all[rng.below(Price.all.size)],
      has_link: rng.below(4) > 0,
    }

    transfer: Transfer = match rng.below(6) {
      0 => :intact
      1 => :miscounted(u8(rng.below(8)))
      2 => :with_garbled_row
      else => :cut(u8(rng.below(64)))
    }

    choices: List<Step> = [
      :list(line),
      :set(line),
      :set(line),
      :delist(line.code),
      :renumber(line.code, Code.all[rng.below(4)]),
      :reverse,
      :switch_closing_form,
      :export(:intact),
      :export(:intact),
      :export(transfer),
      :resend(:intact),
      :resend(transfer),
      :approve(line.code, Kind.all.get(rng.below(4))),
      :send_mixed(u8(rng.below(5)), rng.below(2) == 0),
      if rng.below(2) == 0 { :send_older(transfer) } else { :send_from_future(transfer) },
    ]
    choices[rng.below(choices.size)]
  })

  max_drops: [Percent; 4] = [50, 50, 0, 98]
  check(steps, draw_limits(max_drops[rng.below(4)], edit rng))
}

// Random steps seldom move a price while it's in doubt.
test "a price that moves in every upload gives the model's catalog" (seed: u32) {
  var rng = random.new(seed), steps = List<Step>()
  uploads: List<Step> = [
    :export(:intact),
    :export(:intact),
    :export(:with_garbled_row),
    :resend(:intact),
  ]
  for _ in 0..20 {
    code = Code.all[rng.below(2)]
    price = Price.all[rng.below(Price.all.size)]
    steps.push(:renumber(Code.all[1 - Int(code)], code))
    steps.push(:set(Line { code, details: :kimchi, price, has_link: true }))
    steps.push(uploads[rng.below(uploads.size)])
  }

  max_drops: [Percent; 3] = [50, 10, 9]
  check(steps, Limits { ..usual_limits, max_drop: max_drops[rng.below(3)], hold_from: each(20, 1) })
}

// Random steps seldom make a hold that lasts long enough to meet other uploads.
test "repeated broken exports and approvals give the model's catalog" (seed: u32) {
  var rng = random.new(seed), steps = List<Step>()
  for _ in 0..3 {
    sound = Code.all[..3].map(sound_line)
    steps += sound.map(line => Step.set(line)) + [:delist(:d), :export(:intact), :export(:intact)]
    for line in sound {
      steps.push(
        if rng.below(3) == 0 { :delist(line.code) } else { :set(Line { ..line, price: :tiny }) }
      )
    }

    steps += [:renumber(Code.all[rng.below(4)], :d), :export(:intact), :export(:intact)]
    for _ in 0..5 {
      code = Code.all[rng.below(4)]
      price = Price.all[rng.below(Price.all.size)]
      steps.push(:set(Line { ..sound_line(code), price, has_link: rng.below(2) == 0 }))

      transfer: Transfer = if rng.below(2) == 0 { :intact } else { :with_garbled_row }
      steps.push(if rng.below(4) == 0 { :resend(transfer) } else { :export(transfer) })
      if rng.below(2) == 0 {
        steps.push(:approve(Code.all[rng.below(4)], Kind.all.get(rng.below(4))))
      }
    }
  }

  check(steps, Limits { ..usual_limits, hold_from: 2 })
}

// Random steps seldom sell a product out in an upload that confirms losses, or while it's guarded.
test "a shop that sells out while its export is broken gets the model's catalog" (seed: u32) {
  var rng = random.new(seed), steps = List<Step>()
  sound = Code.all.map(sound_line)
  uploads: List<Step> = [:export(:intact), :export(:with_garbled_row), :resend(:intact)]
  for _ in 0..3 {
    steps += sound.map(line => Step.set(line)) + [:export(:intact)]
    for _ in 0..2 {
      for line in sound {
        steps.push(match rng.below(3) {
          0 => :delist(line.code)
          1 => :set(Line { ..line, price: :tiny })
          else => :set(Line { ..line, price: :sold_out })
        })
      }

      steps.push(:list(Line {
        ..sound[rng.below(4)],
        price: :sold_out,
        has_link: rng.below(2) == 0,
      }))

      steps += [uploads[rng.below(uploads.size)], :export(:intact)]
    }

    steps.push(:approve(Code.all[rng.below(4)], none))
  }

  check(steps, Limits { ..usual_limits, hold_from: each(1, 2) })
}

// Random steps seldom resize a shop so quickly that it matters which count measures its losses.
test "a shop that swells and shrinks gets the model's catalog" (seed: u32) {
  var rng = random.new(seed), steps = List<Step>()
  uploads: List<Step> = [
    :export(:intact),
    :export(:intact),
    :export(:intact),
    :export(:with_garbled_row),
    :resend(:intact),
    :resend(:with_garbled_row),
  ]
  own = 1 + rng.below(2)
  for round in 0..10 {
    // It exports its own few products, and then all of the others instead.
    for code in Code.all {
      is_listed = (Int(code) < own) == (round % 2 == 0)
      steps.push(if is_listed { :set(sound_line(code)) } else { :delist(code) })
    }

    for _ in 0..2 + rng.below(5) {
      steps.push(uploads[rng.below(uploads.size)])
      steps.push(:approve(Code.all[rng.below(4)], none))
    }
  }

  max_losses: [Percent; 4] = [25, 34, 50, 67]
  check(steps, Limits { ..usual_limits, hold_from: 1, max_loss: max_losses[rng.below(4)] })
}

// Some of the codes, once each and in any order. Many of them are lookalikes.
fn draw_catalog(edit rng: random.Rng) -> List<Line> {
  var lines = Code.all.map(code => Line {
    code,
    details: Details.all[rng.below(2)],
    price: Price.all[rng.below(Price.all.size)],
    has_link: true,
  })

  rng.shuffle(edit lines)
  lines.truncate(2 + rng.below(2))
  lines
}

fn Merchant.changes(self) -> List<Text> {
  @lists()
    .flat_map(list => {
      lines = list.lines()
      lines[2..lines.size - 1].map(line => copy line)
    })
    .sorted()
}

test "an export leads to the same changes, even if part of it arrives first" (seed: u32) {
  var rng = random.new(seed)
  space = Space { folder: "scratch", memory: 1 << 20 }
  mart = Merchant { name: "mart", limits: usual_limits, space }
  twin = Merchant { ..mart, name: "twin" }
  for export in 0..24 {
    lines = draw_catalog(edit rng)
    twin.upload(Arrival { lines: lines[..1 + rng.below(lines.size)], rest: [] }, time_of(export))
    for merchant in [mart, twin] {
      merchant.upload(Transfer.intact.deliver(lines), time_of(export))
    }

    expect twin.saved() == mart.saved() and twin.changes() == mart.changes()
  }
}

test "a product is only renumbered if the feed leaves no doubt which it became" (seed: u32) {
  var rng = random.new(seed), before = List<Text>(), lists_read = 0
  mart = Merchant {
    name: "mart",
    limits: Limits { ..usual_limits, max_drop: 100 },
    space: Space { folder: "scratch", memory: 1 << 20 },
  }

  for export in 0..24 {
    // The extra row may disagree with the first about anything but which product it is.
    var lines = draw_catalog(edit rng)
    lines.push(Line {
      ..lines[0],
      price: Price.all[rng.below(Price.all.size)],
      has_link: rng.below(4) > 0,
    })

    mart.upload(Transfer.intact.deliver(lines), time_of(export))

    new_lines = lines.filter(line => {
      is_sold_out =
        line.price is :sold_out and lines.all(other => other.code != line.code or other == line)
      not is_sold_out and before.all(row => not row.starts_with("{line.code.name}\t"))
    })

    lists = mart.lists()
    for row in lists[lists_read..].join("").lines() {
      cells = row.split('\t').list()
      if cells is ["change", old_code, _, code, ..] and old_code != code {
        details = cells[5..9].join("\t")
        expect new_lines.all(line => (line.details.cells == details) == (line.code.name == code))
      }
    }

    before = mart.saved().catalog
    lists_read = lists.size
  }
}

// The proofs stop at a list's changes. This follows odd text and large prices through its bytes.
data Odd { code: OneLine, price: Won, name: OneLine, link: OneLine }
type OneLine = Text where not it.contains("\n")

test "whatever a row holds, the portal gets what was accepted" (first: List<Odd>, next: List<Odd>) {
  io.make_folders("scratch")
  mart = Merchant {
    name: "mart",
    limits: usual_limits,
    space: Space { folder: "scratch", memory: 300 },
  }

  for export, rows in [first, next, next] {
    text = rows.map(row => "{row.code}\t{row.price}\t{row.name}\t\t\t\t{row.link}\n").join("")
    rest = "{text}#end\t{rows.size}\n"
    arrival = Arrival { lines: [], rest: rest.bytes }
    if rows.any(row => row.code.cut('\t').0 == "#end") {
      expect mart.upload(arrival, time_of(export)) fails Refusal.text_after_closing
      continue
    }

    mart.upload(arrival, time_of(export))
    catalog = mart.saved().catalog
    expect replayed(mart.space) == catalog and portal_after(mart.lists()) == catalog
  }
}
