// Helpers for whole runs, which give every pair the same score, and go wrong in chosen ways.
import io
import ./blocks { Block }
import ./genotype { Similarity }
import ./protocol { Reply, Request }

pub data Troubles {
  room: Int? = none,  // A process dies if it's sent more blocks than this at once.
}

// What the helpers of one run share.
pub shared type Workshop { troubles: Troubles }

pub fn Workshop.new(troubles: Troubles) -> Workshop { Workshop { troubles } }

fn Workshop.can_load(self, held: Size) -> Bool { held != @troubles.room }

// Plays one process, and returns its exit code.
pub fn play(workshop: Workshop) -> u8 {
  serve(workshop) catch _ { return 2 }
  1
}

fn serve(workshop: Workshop) {
  var input = io.stdin(), held = Map<Block, Int>(), reply = Reply.ready
  loop {
    io.write_stdout(reply.line())
    line = input.read_line() else return
    reply = match Request.parse(line) else panic("that isn't a request") {
      :load(block, plants, record_bytes) => {
        if not workshop.can_load(held.size) { return }
        if input.fill(plants * record_bytes) < plants * record_bytes { return }
        input.skip(plants * record_bytes)
        held[block] = plants
        :loaded(block)
      }
      :drop(block) => {
        _ = held.swap_remove(block)
        :dropped(block)
      }
      :compare(tile) => {
        rows = held[tile.low]
        pairs = if tile.low == tile.high { rows * (rows - 1) / 2 } else { rows * held[tile.high] }
        alike: Similarity? = Similarity { score: 1_000_000, shared_markers: 2 }
        :scores(tile, List.filled(pairs, alike))
      }
    }
  }
}
