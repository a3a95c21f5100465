// The leader's count of who has finished a round.

import ./layout { WorkerId }

pub type Tally { pub readonly worker_count: Size, pub readonly finished: Set<WorkerId> }
  claim every worker in @finished { worker < @worker_count }

pub fn Tally.new(worker_count: Size) -> Tally { Tally { worker_count, finished: Set() } }

// Notes that a worker has finished, and returns true if it was the last one.
pub fn Tally.add(edit self, worker: WorkerId) -> Bool {
  require worker < @worker_count
  claim every id: WorkerId {
    @finished.has(id) == (id == worker or (old @finished).has(id))
  }

  claim if result {
    every id in 0..@worker_count { @finished.has(id) }
  }

  if @finished.has(worker) { return false }
  _ = @finished.add(worker)
  @is_full()
}

pub fn Tally.is_full(self) -> Bool {
  claim if result {
    every id in 0..@worker_count { @finished.has(id) }
  }

  proof pigeonhole_in_range(@finished.keys(), id => id, 0, @worker_count)
  @finished.size == @worker_count
}

pub fn Tally.unfinished(self) -> List<WorkerId> {
  claim every id: WorkerId {
    result.has(id) == (id < @worker_count and not @finished.has(id))
  }

  claim every i in 1..result.size { result[i - 1] < result[i] }

  var workers = List<WorkerId>()
  for id in 0..@worker_count {
    if not @finished.has(id) { workers.push(id) }
  }

  workers
}
