import system { FakeDisk }

with Fs, Disk, FileInfo, FileControl = FakeDisk.new()

fn reply_to(edit pipes: Link, line: Str) -> Reply? {
  var arrived = copy line.bytes
  pipes.next_reply(edit arrived)
}

test "a reply is taken when its line is whole" {
  var pipes = Link.new(0, 64)
  expect reply_to(edit pipes, "loaded 1") is none
  expect reply_to(edit pipes, "2\n") == :loaded(12)
}

test "a reply is refused while its request, or the last byte of its block, is unsent" {
  var pipes = Link.new(0, 64)
  if each(true, false) { pipes.queue(:load(0, 1, 1)) } else { pipes.queue_records(7, 1) }
  expect reply_to(edit pipes, "loaded 0\n") fails InvalidReply {}
}

test "records are sent in the order that they were queued, in pieces of a bounded size" {
  size = each(3, piece_bytes / 2, piece_bytes + 1)
  record = List.filled_by(size, at => u8(at % 251))
  records = List.filled_by(5, plant => record.map(byte => byte + u8(plant)))
  Fs.files["records"] = records.flatten()
  (file, chosen) = (io.open("records"), [3, 4, 0, 2])
  var pipes = Link.new(0, 64), sent = List<u8>()
  for plant in chosen { pipes.queue_records(plant * size, size) }
  while pipes.is_sending() {
    pipes.read_piece(file)
    expect 0 < pipes.unsent.size <= piece_bytes
    sent.append(replace(edit pipes.unsent, []))
  }

  expect sent == chosen.flat_map(plant => records[plant])
}
