// Compares the whole program with a plain model of README.md's rules, which shares none of its
// code.
import file_details
import io
import random
import system { FakeDisk }
import time
import ./arrivals { Version }
import ./intake
import ./replaying { Replay }
import ./sorting { Space }
import ./store { Shelf }

with Fs, Disk, FileInfo, FileControl = FakeDisk.new()

// There are few of each, so that rows often share a code or their details.
type Code = a | b | c | d
type Name = kimchi | rice | pear

table Price | won: Int {
  full      | 1000
  half      | 500
  low       | 499
  tiny      | 10
  unusable  | 0
}

data Line { code: Code, name: Name, price: Price }

// Each step edits the merchant's catalog, or uploads it.
type Step =
  | list(Line)
  | set(Line)
  | delist(Code)
  | renumber(Code, Code)
  | reverse
  | export
  | resend
  | export_cut(lost_rows: u8)

data Model {
  accepted: Map<Code, Line> = Map(),
  // The number of the export that first lacked a product, or first gave its low price.
  missed: Map<Code, Int> = Map(),
  dropped: Map<Code, (Price, Int)> = Map(),
}

fn Model.upload(edit self, lines: [Line], export: Int, is_whole: Bool) {
  before = copy @accepted
  believed = Code.all.filter_map(code => {
    own = lines.filter(line => line.code == code)
    first = try own.first()
    if first.price is not :unusable and own.all(line => line == first) { first } else { none }
  })

  vanished = before.values().filter(old_line => lines.all(line => line.code != old_line.code))
  var appeared = believed.filter(line => not before.has(line.code))

  for code, was in before {
    same_name = appeared.filter(line => line.name == was.name)
    if believed.first_where(line => line.code == code) is some(line) {
      @see(was, line, export, is_whole)
    } else if not vanished.has(was) {
      @forget_doubts(code)
    } else if same_name.size == 1 and vanished.count(line => line.name == was.name) == 1 {
      appeared.retain(line => line.name != was.name)
      if is_whole { @see(was, same_name[0], export, is_whole) }
    } else if is_whole {
      @dropped.swap_remove(code)
      if @missed.get_or_insert(code, export) < export {
        @accepted.swap_remove(code)
        @forget_doubts(code)
      }
    }
  }

  for line in appeared { @accepted[line.code] = line }
}

fn Model.see(edit self, was: Line, line: Line, export: Int, is_whole: Bool) {
  var first_said = export
  if @dropped.get(was.code) is some((price, said)) and price == line.price { first_said = said }
  @forget_doubts(was.code)

  if line.price.won * 2 >= was.price.won or (is_whole and first_said < export) {
    @accepted.swap_remove(was.code)
    @accepted[line.code] = line
  } else {
    @dropped[was.code] = (line.price, first_said)
  }
}

fn Model.forget_doubts(edit self, code: Code) {
  @missed.swap_remove(code)
  @dropped.swap_remove(code)
}

fn Line.cells(self) -> Text {
  "{@code.name}\t{@price.won}\t{@name.name}\t\t\t\t/{@code.name}"
}

fn Model.catalog(self) -> List<Text> { @accepted.values().map(line => line.cells()).sorted() }

fn upload(merchant: Str, lines: [Line], export: Int, is_whole: Bool, space: Space) {
  var text = "#feed\t{time.format(Moment.from_seconds(export))}\n"
  text.add("code\tprice\tname\tbrand\tmodel\toption\tlink\n")
  for line in lines { text.add("{line.cells()}\n") }
  if is_whole { text.add("#end\t{lines.size}\n") }
  io.save("upload", text)

  file = io.open("upload")
  version = Version.of(file_details.metadata_of(file))
  taken = intake.take_upload(file, version, Shelf.of("store", merchant), 50, space)
  expect taken is :accepted(_)
}

fn accepted() -> List<Text> {
  var catalog = Shelf.of("store", "mart").open_catalog() else panic("it has uploaded")
  var found = List<Text>()
  while catalog.next() is some(entry) { found.push(entry.product.cells()) }
  found
}

fn replayed(space: Space) -> List<Text> {
  var replay = Replay.of("store/lists/mart", space), found = List<Text>()
  while replay.next() is some(product) { found.push(product.cells()) }
  found
}

fn lists_of(merchant: Str) -> List<Text> {
  folder: Path = "store/lists/{merchant}"
  io.list_names(folder).map(name => io.read_text("{folder}/{name}"))
}

fn check(steps: [Step]) {
  io.make_folders("scratch")
  in_memory = Space { folder: "scratch", memory: 1 << 20 }
  on_disk = Space { folder: "scratch", memory: 300 }
  var model = Model {}, lines = List<Line>(), export = 0
  for step in steps {
    match step {
      :list(line) => lines.push(line)
      :set(line) => lines = lines.filter(other => other.code != line.code) + [line]
      :delist(code) => lines.retain(line => line.code != code)
      :renumber(from, to) => for edit line in lines {
        if line.code == from { line.code = to }
      }
      :reverse => lines.reverse()
      :export | :resend | :export_cut(_) => {
        if step is not :resend { export += 1 }
        sent = if step is :export_cut(lost) {
          lines[..lines.size - lost % (lines.size + 1)]
        } else {
          lines[..]
        }

        is_whole = step is not :export_cut(_)
        before = model.catalog()
        model.upload(sent, export, is_whole)

        // The second merchant sends the same rows in another order, twice, and is sorted on disk.
        upload("mart", sent, export, is_whole, in_memory)
        for _ in 0..2 { upload("twin", sent.reversed(), export, is_whole, on_disk) }

        expect accepted() == model.catalog()
        expect replayed(on_disk) == model.catalog()
        expect lists_of("twin") == lists_of("mart")
        if not is_whole { expect accepted().size >= before.size }
      }
    }
  }
}

test "any series of uploads gives the model's catalog" (steps: List<Step>) { check(steps) }

// Generated lists of steps are mostly short, and doubts take several uploads to play out.
test "so does a long series" (seed: u32) {
  var rng = random.new(seed)
  check(List.filled_by(60, _ => {
    line = Line {
      code: Code.all[rng.below(4)],
      name: Name.all[rng.below(3)],
      price: Price.all[rng.below(5)],
    }

    choices: List<Step> = [
      :list(line),
      :set(line),
      :set(line),
      :delist(line.code),
      :renumber(line.code, Code.all[rng.below(4)]),
      :reverse,
      :export,
      :export,
      :resend,
      :export_cut(u8(rng.below(3))),
    ]
    choices[rng.below(choices.size)]
  }))
}
