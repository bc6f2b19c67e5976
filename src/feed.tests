fn parser_for(header: Str) -> Parser {
  Parser.new(parse_opening("#feed\t2026-12-01T10:00:00+09:00"), header)
}

fn parser_after(lines: [Str]) -> Parser {
  var parser = parser_for("code\tname\tprice")
  for line in lines { _ = parser.add_line(line, true) }
  parser
}

test "the opening line gives the export's time, in any zone" {
  expect parse_opening("\u{feff}#feed\t2027-01-07T09:00:00+09:00")
    == parse_opening("#feed\t2027-01-07T00:00:00Z")
  expect parse_opening(
    each("", "code\tname\tprice", "#feed\t2027-01-07T09:00:00")
  ) fails Refusal.no_opening
}

test "columns come in any order, and some may be left out" {
  var parser = parser_for("link\tprice\toption\tcode\tname")
  offer = Offer { price: 12900, details: "신라면\t\t\t20개", link: "/p/1" }
  expect parser.add_line("/p/1\t12900\t20개\tA1\t신라면", true)
    == Row { code: "A1", listing: :priced(offer) }
}

test "a header is checked" {
  expect parser_for("code\tname\tprice\tbrnad") fails Refusal.unknown_column
  expect parser_for("code\tname\tprice\tname") fails Refusal.repeated_column
  expect parser_for("code\tname\tbrand") fails Refusal.missing_column
}

test "a feed is whole only if its closing line counts its rows" {
  expect parser_after(["A\t김\t5", "", "#end\t1", ""]).gap() is none
  expect parser_after(["#end\t0"]).gap() is none
  expect parser_after(["A\t김\t5"]).gap() == :no_closing
  expect parser_after(["A\t김\t5", each("#end\t0", "#end\t2")]).gap() == :wrong_count
  expect parser_after(["#end\t0", "A\t김\t5"]) fails Refusal.text_after_closing
}

test "a closing line may repeat the export's time, in any zone" {
  stamp = each("2026-12-01T10:00:00+09:00", "2026-12-01T01:00:00.000Z", "2026-11-30T20:00:00-05:00")
  var parser = parser_after(["A\t김\t5"])
  expect parser.add_line("#end\t1\t{stamp}", each(true, false)) is none and parser.gap() is none
  expect parser_after(["#end\t1\t{stamp}"]).gap() == :wrong_count
  expect parser_after([each("#end\t\t{stamp}", "#end\t0\t{stamp}\t", "#end\t0\t{stamp[..19]}")])
      .gap()
    == :bad_closing
}

test "a closing line with another moment is refused, whatever else it holds" {
  stamp = each("2026-12-01T09:00:00+09:00", "2026-12-01T10:00:00Z", "2026-12-01T01:00:00.000001Z")
  count = each("0", "1", "", "x")
  extra = each("", "\t", "\tx")
  var parser = parser_after([])
  expect parser.add_line(
    "#end\t{count}\t{stamp}{extra}",
    each(true, false),
  ) fails Refusal.mixed_exports
}

test "any line whose first cell is #end closes the feed, whichever column is first" {
  var parser = parser_for(each("code\tprice\tname", "name\tprice\tcode", "price\tcode\tname"))
  line = each("#end", "#end\t", "#end\tx", "#end\t0\t", "#end\t1500\tx")
  expect parser.add_line(line, each(true, false)) is none
  expect parser.gap() == :bad_closing and parser.rows == 0 and parser.bad_rows == 0
  expect parser.add_line(each("5\t5\t5", "#end\t0"), true) fails Refusal.text_after_closing
}

test "#end is only reserved as the whole of a first cell" {
  var parser = parser_for("name\tprice\tcode")
  name = each("김", "#ends", "#end ", " #end", "#END")
  expect parser.add_line("{name}\t1500\t#end", true)?.code == "#end"
}

test "a last row with no line ending may be cut short, so it isn't used" {
  var parser = parser_after([])
  expect parser.add_line("A\t김\t129", false) is none
  expect parser.add_line("#end\t0", false) is none and parser.gap() is none
}

test "a bad row that has a code still lists its product" {
  var parser = parser_after([])
  (line, is_readable) =
    each(("A\t김\t0", true), ("A\t김\t문의", true), ("A\t \t5", false), ("A\t김\r\t5", false))
  details: Text? = if is_readable { "김\t\t\t" } else { none }
  expect parser.add_line(line, true) == Row { code: "A", listing: :bad(details) }

  euc_kr: [u8; 2] = [0xb1, 0xe8]
  expect parser.add_line(concat(["B\t", euc_kr, "\t5"]), true)
    == Row { code: "B", listing: :bad(none) }
  _ = parser.add_line("#end\t2", true)
  expect parser.gap() is none and parser.bad_rows == 2 and parser.first_bad_row?.line_number == 3
}

test "a row that could be any product's keeps the feed from being whole" {
  line = each("A\t김", "A\t김\t5\t6", "\t김\t5", "A\u{0}\t김\t5")
  expect parser_after([line, "#end\t1"]).gap() == :unknown_row
}

test "a sold-out row isn't a bad one, and counts toward the closing line" {
  var parser = parser_for("code\tname\tprice\tlink")
  expect parser.add_line("A\t김\t품절\t/a", true)
    == Row { code: "A", listing: :sold_out("김\t\t\t", "/a") }
  _ = parser.add_line("#end\t1", true)
  expect parser.gap() is none and parser.bad_rows == 0 and parser.first_bad_row is none
}

test "a row is only sold out if its price is exactly 품절, and it's otherwise good" {
  var parser = parser_for("code\tname\tprice\tlink")
  (line, fault) = each(
    ("A\t김\t품절 \t/a", Fault.bad_price),
    ("A\t김\t일시품절\t/a", Fault.bad_price),
    ("A\t품절\t0\t품절", Fault.bad_price),
    ("A\t \t품절\t/a", Fault.no_name),
    ("A\t김\t품절\t/\u{7f}", Fault.bad_text),
  )
  expect parser.add_line(line, true)?.listing is some(:bad(_))
  expect parser.first_bad_row?.fault == fault
}
