// Remembers how large a merchant's catalog was after its last few whole exports.
//
// A wrong export adds its products at once, and the next one confirms its losses. So those are also
// measured against the size from before both.
import ./rules { Upload }

// An export may be sent again, so `third_last` keeps the size that the last one was measured by.
pub data Sizes {
  last_export: Moment? = none,
  last: Int? = none,
  second_last: Int? = none,
  third_last: Int? = none,
}

// Returns the size just after the last but one of the whole exports before this one.
pub fn Sizes.earlier(self, exported: Moment) -> Int? {
  if @last_export == exported { @third_last } else { @second_last }
}

// `size` is that of the catalog that the upload leaves.
pub fn Sizes.after(self, upload: Upload, size: Int) -> Sizes {
  claim upload.is_whole or result == self

  if not upload.is_whole { return self }
  if @last_export == upload.exported { return Sizes { ..self, last: size } }
  Sizes { last_export: upload.exported, last: size, second_last: @last, third_last: @second_last }
}

// However much the second of two whole exports adds, the next is measured by what the first left.
pub proof fn next_export_is_measured_by_the_first(
  sizes: Sizes,
  first: (Upload, Int),
  second: (Upload, Int),
  next: Moment,
) {
  require first.0.is_whole and second.0.is_whole and first.0.exported < second.0.exported < next

  claim sizes.after(first.0, first.1).after(second.0, second.1).earlier(next) == first.1
}

// It counts by its last sending, and each sending is measured by the same size.
pub proof fn resent_export_counts_once(sizes: Sizes, upload: Upload, first: Int, again: Int) {
  claim sizes.after(upload, first).after(upload, again) == sizes.after(upload, again)
  claim sizes.after(upload, first).earlier(upload.exported) == sizes.earlier(upload.exported)
}

pub proof fn one_export_gives_no_earlier_size(upload: Upload, size: Int, next: Moment) {
  claim Sizes {}.after(upload, size).earlier(next) is none
}
