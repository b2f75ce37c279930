fn reply_to(edit pipes: Link, line: Str) -> Reply? {
  var arrived = copy line.bytes
  pipes.next_reply(edit arrived)
}

test "a reply is taken when its line is whole" {
  var pipes = Link.new(0, 64)
  expect reply_to(edit pipes, "loaded 1") is none
  expect reply_to(edit pipes, "2\n") == :loaded(12)
}

test "a reply is refused while its request, or the last byte of its block, is unsent" {
  var pipes = Link.new(0, 64)
  if each(true, false) { pipes.queue(:load(0, 1, 1)) } else { pipes.queue_records(7, 1) }
  expect reply_to(edit pipes, "loaded 0\n") fails InvalidReply {}
}
