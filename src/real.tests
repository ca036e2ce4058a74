// Helpers that run the game's real code, and return its answers in a form that's easy to compare.
// None of them is a model, so none can vouch for that code. The models are in plain.tests and
// plain_acoustics.tests.
import ./acoustics { Slowdown }
import ./convolution { Convolver, Filter, Source, block_size }
import ./flight { Scene }
import ./grid { Position }
import ./levels { Response }
import ./plain
import ./rays { Walls }
import ./recording { Wav }
import ./room { Room }

// Traces a position's response afresh, with no cache.
pub fn echoes(room: Room, position: Position, slowdown: Slowdown) -> Response {
  var heard = Response.silent()
  acoustics.listen(Scene.new(Walls.new(room)), position, slowdown, edit heard)
  heard
}

// Returns the response with these levels in its slots.
pub fn response(slots: [i32], least_weight: Int) -> Response {
  var made = Response.silent()
  made.set(slots.size / 2, least_weight, (edit shape) => {
    shape.add(List.filled_by(slots.size, slot => u32(slot)), slots)
  })

  made
}

// Returns the left ear's taps and the right ear's.
pub fn taps(heard: Response) -> (List<i32>, List<i32>) {
  var frames = List.filled(2 * heard.frames(), i32(0))
  heard.read(0, edit frames)
  (plain.ear(frames, 0), plain.ear(frames, 1))
}

// Returns the fast convolution's sums for the frames from `from` up to `to`.
pub fn fast_sums(source: Source, filter: Filter, from: Size, to: Size) -> List<i32> {
  var convolver = Convolver.new(source, filter, from), sums = List.filled(2 * (to - from), i32(0))
  for start in from..to by block_size {
    end = min(start + block_size, to)
    convolver.convolve(source, filter, start, edit sums[2 * (start - from)..2 * (end - from)])
  }

  sums
}

// Returns the whole file, with its silent end.
pub fn file(sound: Wav) -> List<u8> {
  sound.bytes + List.filled(sound.size - sound.bytes.size, u8(0))
}
