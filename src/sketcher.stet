// Runs the sketches of one batch of trials from start to end, a block of steps at a time. The
// program and its checks all run them this way.
import ./hull { Hull, Water }
import ./rows { lanes }
import ./sketch { Extremes, Instant, Sketch }
import ./surface { Passage, Surface, max_block_steps }

pub type Sketcher {
  hull: read Hull,
  passages: [Passage],  // one for each lane that's used
  sketch: Sketch,

  // The latest block has the steps from `first_step` up to `next_step`, which it leaves out.
  pub readonly first_step: Size = 0,
  pub readonly next_step: Size = 0,
  pub readonly water: [Water; 2 * max_block_steps + 1],  // at each of its half steps
  instants: [Instant; max_block_steps] = [Instant {}; max_block_steps],
}

// A surface is large, so one serves many batches in turn. Pass the same one to `advance`.
pub fn Sketcher.new(hull: Hull, passages: [Passage], edit surface: Surface) -> Sketcher {
  claim result.next_step == 0 and identical(surface.run, old surface.run)

  // The first block has to be read now. Reading it is what fills in `surface.accuracy` for these
  // passages, and a sketch's starting errors come from that.
  var water = [Water {}; 2 * max_block_steps + 1]
  surface.read_block(passages, 0, edit water)
  (start_tilt, dt) = (F32(surface.run.start_tilt.to_radians()), F32(surface.run.step_seconds()))
  Sketcher { hull, passages, sketch: Sketch.new(hull, start_tilt, dt, surface.accuracy), water }
}

// Takes the next block, which is short if the run ends in it. Returns what `Sketch.advance` does.
pub fn Sketcher.advance(edit self, edit surface: Surface) -> (Extremes, Extremes) {
  require @next_step <= surface.run.steps

  claim @first_step == old @next_step and @first_step < @next_step <= surface.run.steps + 1
  claim identical(surface.run, old surface.run)

  size = surface.block_steps()
  @first_step = @next_step
  if @first_step > 0 {
    surface.read_block(@passages, @first_step / size, edit @water)
  }

  count = min(size, surface.run.steps + 1 - @first_step)
  @next_step += count
  @sketch.advance(@hull, @water, edit @instants[..count])
}

// One for each step of the latest block.
pub fn Sketcher.block_instants(self) -> [Instant] { @instants[..@next_step - @first_step] }

// Call this for a lane that's no longer followed, so that its numbers can't run away.
pub fn Sketcher.rest(edit self, k: Size) {
  require k < lanes

  @sketch.rest(k)
}
