// Reads a merchant's feed, a line at a time. README.md describes the format.
import bytes { Bytes }
import time
import ./products { Offer }
import ./sorting { Sortable }

// No honest row comes near this. It keeps one upload from using up the memory that all of them
// share.
pub const max_line_bytes = 1 << 20

// A bad row says that its product is still listed, but can't be believed beyond that. It has its
// details if they could be read, since it may still be another's lookalike. A sold-out row's
// details and link only serve to show whether its code's rows agree.
pub type Listing = priced(Offer) | sold_out(details: Text, link: Text) | bad(details: Text?)

pub data Row is Bytes { code: Text, listing: Listing }

pub fn Row.details(self) -> read Text? {
  match @listing {
    :priced(offer) => offer.details
    :sold_out(details, _) => details
    :bad(details) => details
  }
}

pub Row is Sortable {
  fn sort_key(self) -> Str { @code }
}

// Why none of an upload is used.
pub table Refusal    | message: LogLine {
  no_opening         | "it doesn't open with #feed and the time of its export"
  no_header          | "it has no header line"
  unknown_column     | "it has a column other than code, price, name, brand, model, option and link"
  repeated_column    | "it has the same column twice"
  missing_column     | "it lacks the column code, price or name"
  text_after_closing | "it goes on after its closing line"
  mixed_exports      | "it mixes two exports: its opening and closing lines give different times"
  long_line          | "it has a line of more than 1 MiB"
  stale              | "it was exported before the last one that was accepted"
  from_future        | "it says that it was exported more than an hour from now"
  not_regular        | "it isn't a regular file"
}

// Why a row can't be used. After the first two, nobody knows which product it was about.
pub table Fault | message: LogLine {
  cell_count    | "has the wrong number of cells"
  bad_code      | "has no readable code"
  bad_text      | "isn't UTF-8, or has a control character"
  no_name       | "has no name"
  bad_price     | "has a price that isn't a whole number of won above 0"
}

// Why a feed can't be taken for the merchant's whole catalog.
pub table Gap | message: LogLine {
  no_closing  | "it has no closing line"
  bad_closing | "its closing line is cut short or malformed"
  wrong_count | "its closing line gives another number of rows"
  unknown_row | "a row names no product"
}

pub data BadRow { line_number: Int, fault: Fault }

table Column | is_required: Bool {
  code       | true
  price      | true
  name       | true
  brand      | false
  model      | false
  option     | false
  link       | false
}

// Reads what follows a feed's opening line and its header.
pub type Parser {
  pub readonly exported: Moment,
  columns: List<Column>,
  line_number: Int = 2,
  is_closed: Bool = false,
  stated_rows: Int? = none,
  has_unknown_row: Bool = false,
  pub readonly rows: Int = 0,
  pub readonly bad_rows: Int = 0,
  pub readonly first_bad_row: BadRow? = none,
  pub readonly lines: ProofOnly<List<Line>> = proof_only([]),  // Those that weren't empty.
}
  claim @rows == @lines.count(is_row)
  claim @is_closed == @lines.any(line => is_closing(line.text))
  claim @stated_rows == if @lines.last() is some(line) { closing_count(line.text) } else { none }
  claim @has_unknown_row == @lines.any(line => is_row(line) and not line.names_product)

pub spec data Line { text: List<u8>, has_ending: Bool, names_product: Bool = false }

// Its first cell is exactly #end.
pub spec fn is_closing(line: [u8]) -> Bool { line.cut('\t').0 == "#end" }

// The number on a closing line, or none if the line has neither the short form nor the long one.
pub spec fn closing_count(line: [u8]) -> Int? {
  cells = line.parts('\t')
  has_form = cells.size == 2 or (cells.size == 3 and closing_micros(line) is not none)
  if is_closing(line) and has_form { cells[1].parse_digits(10) } else { none }
}

// The moment in a closing line's third cell, whatever its other cells hold.
pub spec fn closing_micros(line: [u8]) -> Int? {
  stamp = try line.parts('\t').get(2)
  if not is_closing(line) or not time.is_valid_timestamp(stamp) { return none }
  (seconds, nanos, _) = try time.parsed_timestamp(stamp)
  seconds * 1_000_000 + nanos / 1000
}

spec fn is_row(line: Line) -> Bool { line.has_ending and not is_closing(line.text) }

// Returns the time at which the feed says it was exported.
pub fn parse_opening(line: [u8]) -> Moment {
  unmarked = line.strip_prefix("\u{feff}") else line
  stamp = unmarked.strip_prefix("#feed\t") else fail Refusal.no_opening
  time.parse(stamp) else fail Refusal.no_opening
}

// Returns the number of rows that a closing line states, or none if it has neither form.
fn parse_closing(line: [u8], exported: Moment) -> Int? {
  cells = line.split('\t').list()
  if cells.size > 2 {
    // A transfer that overwrote the file and broke off leaves the old closing line. Its time shows
    // that, even if the rest of the line is malformed.
    closed = try time.parse(cells[2])
    if closed != exported { fail Refusal.mixed_exports }
  }

  if cells.size is 2 | 3 { cells[1].parse_digits(10) } else { none }
}

pub fn Parser.new(exported: Moment, header: [u8]) -> Parser {
  var columns = List<Column>()
  for cell in header.split('\t') {
    // If a misspelled column were skipped, every product would seem to have lost that detail.
    column = Column.from_name(cell.utf8_lossy()) else fail Refusal.unknown_column
    if columns.has(column) { fail Refusal.repeated_column }
    columns.push(column)
  }

  if Column.all.any(column => column.is_required and not columns.has(column)) {
    fail Refusal.missing_column
  }

  Parser { exported, columns }
}

// Takes the next line without its ending, and returns the row that's on it, if any.
pub fn Parser.add_line(edit self, line: [u8], has_ending: Bool) -> Row? {
  claim if succeeds and not line.is_empty() {
    @lines == old @lines + [Line { text: line, has_ending, names_product: result is not none }]
  } else {
    @lines == old @lines
  }

  // A row that may have been cut short is never used.
  claim if succeeds and result is not none { has_ending }

  // Whatever its other cells hold, the closing line is no product's row, and nothing may follow it.
  claim if succeeds and is_closing(line) { result is none }
  spec was_closed = (old @lines).any(earlier => is_closing(earlier.text))
  claim (fails Refusal.text_after_closing) == (was_closed and not line.is_empty())

  // A feed is refused as a mix exactly when its closing line gives another moment.
  claim @exported == old @exported
  claim (fails Refusal.mixed_exports)
    == (not was_closed and closing_micros(line) is some(closed) and closed != @exported.micros())

  @line_number += 1
  if line.is_empty() { return none }
  if @is_closed { fail Refusal.text_after_closing }

  // No row may begin with #end, since a cut in its second cell would leave a valid closing line.
  if line == "#end" or line.starts_with("#end\t") {
    @stated_rows = parse_closing(line, @exported)
    @is_closed = true
  }

  // Without an ending, the transfer stopped in this row, perhaps after the 129 of 12900.
  if @is_closed or not has_ending {
    @lines = proof_only(@lines + [Line { text: line, has_ending }])
    return none
  }

  row = @read_row(line)
  @rows += 1
  @has_unknown_row |= row is none
  @lines = proof_only(@lines + [Line { text: line, has_ending, names_product: row is not none }])
  row
}

// Returns none if the lines so far are a whole catalog.
pub fn Parser.gap(self) -> Gap? {
  // A feed is whole exactly when it ends with a closing line that counts its rows, and each of
  // those names a product.
  claim (result is none)
    == (@lines.last() is some(last)
      and closing_count(last.text) is some(count)
      and count == @lines.count(is_row)
      and @lines.all(line => line.names_product or not is_row(line)))

  if not @is_closed { return :no_closing }
  stated = @stated_rows else return :bad_closing
  if stated != @rows { :wrong_count } else if @has_unknown_row { :unknown_row } else { none }
}

// Returns none if nobody can tell which product the row is about.
fn Parser.read_row(edit self, line: [u8]) -> Row? {
  cells = line.split('\t').list()
  code = @read_code(cells) catch fault {
    @note(fault)
    return none
  }

  listing = @read_listing(cells) catch fault {
    @note(fault)
    return Row { code, listing: :bad(@read_details(cells) catch _ { none }) }
  }

  Row { code, listing }
}

fn Parser.note(edit self, fault: Fault) {
  @bad_rows += 1
  if @first_bad_row is none { @first_bad_row = BadRow { line_number: @line_number, fault } }
}

fn Parser.read_code(self, cells: [[u8]]) -> Text {
  if cells.size != @columns.size { fail Fault.cell_count }
  code = @text(cells, :code) catch _ { fail Fault.bad_code }
  if code.is_blank() { fail Fault.bad_code }
  code
}

fn Parser.read_details(self, cells: [[u8]]) -> Text {
  name = @text(cells, :name)
  if name.is_blank() { fail Fault.no_name }
  "{name}\t{@text(cells, :brand)}\t{@text(cells, :model)}\t{@text(cells, :option)}"
}

fn Parser.read_listing(self, cells: [[u8]]) -> Listing {
  details = @read_details(cells)
  price_cell = @text(cells, :price)
  if price_cell == "품절" { return :sold_out(details, @text(cells, :link)) }

  price = products.parse_won(price_cell) else fail Fault.bad_price
  :priced(Offer { price, details, link: @text(cells, :link) })
}

const controls = ascii_set_where(byte => byte < 0x20 or byte == 0x7f)

// A column that the feed leaves out is empty in every row.
fn Parser.text(self, cells: [[u8]], column: Column) -> Str {
  position = @columns.find(column) else return ""
  cell = cells[position]
  if cell.find_in(controls) is not none { fail Fault.bad_text }
  cell.utf8() else fail Fault.bad_text
}
