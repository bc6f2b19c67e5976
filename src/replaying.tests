import io
import system { FakeDisk }
import ./changes
import ./records { Damaged }

with Fs, Disk, FileInfo, FileControl = FakeDisk.new()

fn write_list(number: Int, lines: [Str]) {
  var text = "#changes\t{number}\t2027-01-07T00:00:00.000Z\n{changes.columns}\n"
  for line in lines { text.add("{line.replace(",", "\t")}\n") }
  Fs.files["lists/{lists.file_name(number)}"] = (text + "#end\t{lines.size}\n").into_bytes()
}

fn replayed() -> Text {
  io.make_folders("scratch")
  var replay = Replay.of("lists", Space { folder: "scratch", memory: each(0, 1 << 20) }), text = ""
  while replay.next() is some(product) { text.add("{product.code}={product.offer.price} ") }
  text
}

test "a code can be retired and used again" {
  write_list(1, ["add,,,A,10,김,,,,", "add,,,B,20,쌀,,,,"])
  write_list(2, ["remove,B,20,,,,,,,", "change,A,10,C,11,김,,,,"])
  write_list(3, ["add,,,A,30,배,,,,", "change,C,11,C,12,김,,,,"])
  expect replayed() == "A=30 C=12 "
}

test "a list that doesn't follow from the earlier ones is reported" {
  write_list(1, ["add,,,A,10,김,,,,"])
  write_list(2, [each("add,,,A,10,김,,,,", "remove,A,11,,,,,,,", "change,B,10,C,10,김,,,,")])
  expect replayed() fails Misfit { list: 2, .. }
}

test "a list that's missing, misnamed or cut short is reported" {
  write_list(2, ["add,,,A,10,김,,,,"])
  expect replayed() fails io.Error { reason: :missing, .. }

  second = io.read("lists/00000002.tsv")
  io.save("lists/00000001.tsv", second)
  expect replayed() fails Damaged { .. }

  write_list(1, [])
  io.save("lists/00000002.tsv", second[..each(0..second.size - 1)])
  expect replayed() fails Damaged { .. }
}
