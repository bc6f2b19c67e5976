import system { FakeDisk }
import time
import ./samples { usual_limits }

with Fs, Disk, FileInfo, FileControl = FakeDisk.new()

fn feed_at(exported: Moment, rest: Str) -> Text {
  "#feed\t{time.format(exported)}\ncode\tname\tprice\n{rest}"
}

fn version_now() -> Version { Version.of(file_details.metadata_of(io.open("mart.tsv"))) }

fn read(settled: Version) -> Taken {
  space = Space { folder: "scratch", memory: 1 << 20 }
  take_upload(io.open("mart.tsv"), settled, Shelf.of("store", "mart"), usual_limits, space)
}

fn upload(text: Str) -> Receipt {
  io.save("mart.tsv", text)
  :accepted(receipt) = read(version_now()) else panic("it's a new file")
  receipt
}

test "an upload is read with either line ending, and only once" {
  now = Clock.now()
  text = feed_at(now, "A\t김\t5\nB\t쌀\t0\n#end\t2").replace("\n", each("\n", "\r\n"))
  expect upload(text) == Receipt {
    list: 1,
    tally: Tally { products: 1, added: 1 },
    gap: none,
    bad_rows: 1,
    first_bad_row: BadRow { line_number: 4, fault: :bad_price },
  }

  expect read(version_now()) == :already_accepted
}

test "the same export in a new file confirms nothing" {
  now = Clock.now()
  _ = upload(feed_at(now, "A\t김\t500\nB\t쌀\t500\n#end\t2\n"))
  for _ in 0..3 {
    expect upload(feed_at(now + 1s, "A\t김\t5\n#end\t1\n")).tally
      == Tally { products: 2, doubted: 2 }
  }

  expect upload(feed_at(now + 2s, "A\t김\t5\n#end\t1\n")).tally
    == Tally { products: 1, changed: 1, removed: 1 }
}

test "an export from the past or the future is refused, and doesn't hold up the next" {
  now = Clock.now()
  _ = upload(feed_at(now, "#end\t0\n"))
  expect upload(feed_at(now - 1s, "#end\t0\n")) fails Refusal.stale
  expect upload(feed_at(now + 2h, "#end\t0\n")) fails Refusal.from_future
  expect upload(feed_at(now + 1h, "A\t김\t5\n#end\t1\n")).list == 1
}

// The price comes last, where a cut leaves a row that looks good.
test "wherever a feed is cut, it confirms nothing and gives no price but its own" {
  now = Clock.now()
  rest = "A\t김\t50\nC\t배\t12900\n#end\t2".replace("\n", each("\n", "\r\n"))
  _ = upload(feed_at(now, "A\t김\t500\nB\t쌀\t500\nC\t배\t12900\n#end\t3\n"))
  _ = upload(feed_at(now + 1s, rest))

  sent = feed_at(now + 2s, rest.replace("#end\t2", "D\t감\t700\n#end\t3"))
  kept = sent.bytes[..each(feed_at(now, "").size..sent.size)]
  io.save("mart.tsv", kept)
  :accepted(receipt) = read(version_now()) else panic("it's a new file")
  added = if kept.contains("700\n") { 1 } else { 0 }
  expect receipt.tally == Tally { products: 3 + added, doubted: 2, added }
}

test "a file that changed after it settled isn't used" {
  io.save("mart.tsv", feed_at(Clock.now(), "A\t김\t5\n"))
  settled = version_now()
  io.append_lines("mart.tsv", "#end\t1\n")
  expect read(settled) == :unsettled and not io.exists("store")
}

test "a file that the next upload has just emptied isn't refused" {
  io.save("mart.tsv", feed_at(Clock.now(), "A\t김\t5\n#end\t1\n"))
  settled = version_now()
  io.open_to_write("mart.tsv").resize(0)
  expect read(settled) == :unsettled
}

test "a file that isn't a feed is refused" {
  expect upload("") fails Refusal.no_opening
  expect upload("#feed\t{time.format(Clock.now())}\n") fails Refusal.no_header
  expect upload(feed_at(Clock.now(), "x".repeat(feed.max_line_bytes + 1))) fails Refusal.long_line
}
