// A helper for drawn jobs, which draws the states that they save and remembers them.
import neighbors { Saved, Step, WorkerId }
import random

pub type History { size_limit: Int, states: Map<(WorkerId, Step), List<u8>> = Map() }

pub fn History.of_states_under(size_limit: Int) -> History { History { size_limit } }

// A step that's saved again after a failure gets other bytes, so that a mix-up would show.
pub fn History.draw(edit self, id: WorkerId, step: Step, edit rng: random.Rng) -> List<u8> {
  state = List.filled_by(rng.below(@size_limit), _ => u8(rng.below(256)))
  @states[(id, step)] = state
  state
}

// If a worker has a checkpoint, that has to be what it last saved for that step.
pub fn History.expect_right(self, id: WorkerId, checkpoint: Saved?) {
  if checkpoint is some(kept) { expect kept.state == @states.get((id, kept.step)) }
}
