import system { FakeDisk }

with Fs, Disk, FileInfo, FileControl = FakeDisk.new()

fn read_all(contents: [u8]) -> List<Text> {
  Fs.files["records"] = contents
  var input = io.reader("records"), found = List<Text>()
  while next<Text>(edit input) is some(text) { found.push(text) }
  found
}

fn written(texts: [Text]) -> List<u8> {
  var out = List<u8>()
  for text in texts { append(text, edit out) }
  out
}

test "records read back" (texts: List<Text>) { expect read_all(written(texts)) == texts }

test "a changed byte or a cut is noticed" {
  var contents = written(["12900"])
  at = each(1..contents.size)
  expect read_all(contents[..at]) fails Damaged { .. }
  contents[at] ^= 1
  expect read_all(contents) fails Damaged { .. }
}

test "a damaged size doesn't read the rest of the file" {
  var contents = written(["x".repeat(1 << 20)])
  contents[3] = 0x7f
  Fs.files["records"] = contents
  var input = io.reader("records")
  expect next<Text>(edit input) fails Damaged { .. }
  expect input.buffered().size < 1 << 20
}
