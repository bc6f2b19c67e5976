// Takes one settled upload from the inbox to the store.
part intake_claims

import file_details
import io
import streams
import ./arrivals { Version }
import ./baseline { Baseline }
import ./comparing
import ./feed { BadRow, Gap, Parser, Refusal, Row }
import ./hold_log { NewHold }
import ./holding { Conditions, Limits }
import ./outcomes { Tally }
import ./rules { Upload }
import ./sizes { Sizes }
import ./sorting { Sorter, Space }
import ./store { Shelf, Source }

// How far a merchant's clock may be ahead of ours.
const clock_tolerance = 1h

// What came of an accepted upload, and what was wrong with its feed.
pub data Receipt { list: Int?, tally: Tally, gap: Gap?, bad_rows: Int, first_bad_row: BadRow? }

// `unsettled` means that the file is no longer the version that had settled, and wasn't used.
pub type Taken = accepted(Receipt) | already_accepted | unsettled

// Fails with a Refusal if the upload is at fault.
pub fn take_upload(
  file: io.File,
  settled: Version,
  shelf: Shelf,
  limits: Limits,
  space: Space,
) -> Taken {
  // A file is only accepted or refused if, after its last line was read, it was as it settled.
  claim before next_line(_, _) { file_details.metadata_of never called }
  claim before Shelf.commit { was_last_seen_as(settled) }
  claim if fails Refusal(_) { was_last_seen_as(settled) }

  // It's compared as the feed says and under the operator's limits, and saved under its own time.
  claim before comparing.compare(_, used) { is_as_stated(used.upload) and used.limits == limits }
  claim before Shelf.commit(source: source) { is_only_time_stated(source.exported) }

  // It goes on from the saved catalog, with its list, its time, its sizes and its unlogged holds.
  claim before Shelf.commit(_, last_list, source) { follows_saved(last_list, source.exported) }
  claim before comparing.compare(_, used) { is_measured_by_saved_sizes(used) }
  claim before Shelf.commit(_, _, source, made) { adds_to_saved_sizes(source, made.tally) }
  claim before Shelf.commit(_, _, source, made) { owes_every_hold(source, made.tally) }

  // It's accepted at most once, and a refused one not at all.
  claim Shelf.commit.calls.size <= 1
  claim if fails Refusal { Shelf.commit never called }

  var catalog = shelf.recover()

  // This only saves work after a restart. It's the export's time that keeps a second reading from
  // confirming anything.
  if catalog?.header.source.file == settled { return :already_accepted }

  start = Baseline.of(shelf, catalog?.header)
  Reading { exported, parser, rows } =
    read_settled(file, settled, start.last_export, space) else return :unsettled

  upload = Upload { exported, is_whole: parser.gap() is none }
  conditions = Conditions { upload, limits, earlier_size: start.sizes.earlier(exported) }
  outcome = comparing.compare(rows.finish(), conditions, space, () => {
    if edit catalog is some(accepted) { accepted.next() } else { none }
  })

  tally = copy outcome.tally
  source = start.source_after(upload, settled, tally)
  :accepted(Receipt {
    list: shelf.commit(start.last_list, source, outcome),
    tally,
    gap: parser.gap(),
    bad_rows: parser.bad_rows,
    first_bad_row: parser.first_bad_row,
  })
}

type Reading { exported: Moment, parser: Parser, rows: Sorter<Row> }

// Returns none if a new upload has begun in place, since what was read may then be a mix of two.
fn read_settled(file: io.File, settled: Version, last_accepted: Moment?, space: Space) -> Reading? {
  reading = read_feed(file, last_accepted, space) catch Refusal(refusal) {
    if has_changed(file, settled) { return none }
    fail refusal
  }

  if has_changed(file, settled) { none } else { reading }
}

fn has_changed(file: io.File, settled: Version) -> Bool {
  Version.of(file_details.metadata_of(file)) != settled
}

fn read_feed(file: io.File, last_accepted: Moment?, space: Space) -> Reading {
  // Each row that's compared comes from a line whose first cell isn't #end.
  claim before Sorter<Row>.add(_, added) {
    last Parser.add_line(_, line, _) returned some(parsed)
      and added == parsed
      and not feed.is_closing(line)
  }

  var lines = streams.LineReader.new_fail_fast(feed.max_line_bytes)
  if not next_line(file, edit lines) { fail Refusal.no_opening }
  exported = feed.parse_opening(lines.line())
  if untimely(exported, last_accepted, Clock.now()) is some(refusal) { fail refusal }

  if not next_line(file, edit lines) { fail Refusal.no_header }
  var parser = Parser.new(exported, lines.line()), rows = Sorter.new<Row>(space)
  while next_line(file, edit lines) {
    invariant parser.exported == exported
    invariant every Parser.add_line(_, line, _) returned _ {
      if feed.closing_micros(line) is some(closed) { closed == exported.micros() }
    }

    has_ending = lines.line_with_ending().ends_with("\n")
    if parser.add_line(lines.line(), has_ending) is some(row) { rows.add(row) }
  }

  Reading { exported, parser, rows }
}

fn next_line(file: io.File, edit lines: streams.LineReader) -> Bool {
  file.next_line(edit lines) catch io.Error { reason: :too_large, .. } { fail Refusal.long_line }
}

// An older export would bring old prices back. One from the future would make every honest export
// after it look older. The same export may come again, since its first transfer may have broken
// off.
fn untimely(exported: Moment, last_accepted: Moment?, now: Moment) -> Refusal? {
  spec is_older = last_accepted is some(accepted) and exported < accepted
  claim (result == :stale) == is_older
  claim (result is none) == (not is_older and exported.micros() - now.micros() <= 3_600_000_000)

  if last_accepted is some(last) and exported < last { return :stale }
  if exported - now > clock_tolerance { :from_future } else { none }
}
