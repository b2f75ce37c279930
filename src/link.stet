// The pipes to one helper's process.
import children { Children }
import io
import streams
import ./protocol { Reply, Request }
import ./blocks { HelperId }

// A block is sent in pieces of this size, so the scheduler never holds a whole one.
pub const piece_bytes = 256 << 10

pub data InvalidReply {}

data ByteRange { start: Size, end: Size }

// What's still to be sent is `unsent`, and then these `ranges` of the records file.
pub unique type Link {
  helper: HelperId,
  lines: streams.LineReader,
  unsent: List<u8> = [],
  ranges: Deque<ByteRange> = Deque(),
}

pub fn Link.new(helper: HelperId, max_reply_bytes: Size) -> Link {
  Link { helper, lines: streams.LineReader.new_fail_fast(max_reply_bytes) }
}

pub fn Link.queue(edit self, request: Request) { @unsent.extend(request.line()) }

// Makes this range of the records file follow what was just queued.
pub fn Link.queue_records(edit self, offset: Size, size: Size) {
  if @ranges.last() is some(last) and last.end == offset {
    @ranges[@ranges.size - 1].end += size
  } else {
    @ranges.push_back(ByteRange { start: offset, end: offset + size })
  }
}

fn Link.is_sending(self) -> Bool { not @unsent.is_empty() or not @ranges.is_empty() }

// Sends as much as there's room for, without waiting. Call it again when the pipe is writable.
pub fn Link.send_more(edit self, edit processes: Children<HelperId>, records: io.File) {
  while @is_sending() {
    if @unsent.is_empty() { @read_piece(records) }

    // If the pipe is closed, the helper's exit or its time limit will follow.
    if processes.send(@helper, @unsent) is :full | :closed { return }
    @unsent.clear()
  }
}

fn Link.read_piece(edit self, records: io.File) {
  while @unsent.size < piece_bytes and @ranges.pop_front() is some(range) {
    size = min(piece_bytes - @unsent.size, range.end - range.start)
    @unsent.append(records.read_exact(range.start, size) else panic("every plant has a record"))
    if range.start + size < range.end {
      @ranges.push_front(ByteRange { ..range, start: range.start + size })
    }
  }
}

// Takes the next whole reply from the bytes that have arrived.
pub fn Link.next_reply(edit self, edit arrived: List<u8>) -> Reply? {
  // No reply is believed while any of the request or its block is still to be sent.
  claim if succeeds and result is not none { old @unsent.is_empty() and old @ranges.is_empty() }

  has_line = @lines.next_from_buffer(edit arrived, false) catch streams.LineTooLong(_) {
    fail InvalidReply {}
  }

  if not has_line { return none }

  // A helper can't have loaded a block that hasn't all been sent.
  if @is_sending() { fail InvalidReply {} }
  Reply.parse(@lines.line()) else fail InvalidReply {}
}
