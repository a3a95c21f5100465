// The leader's duty, which is to hear who has finished a round, and to say who gets its commit.
//
// Everyone gets the commit when the last worker finishes. It may be lost, so a worker that tries
// again after that gets it once more. The leader only counts, so nothing is lost when it dies.

import ./layout { WorkerId }
import ./message { Attempt, Timing }

pub const leader_id = 0

pub type Leader {
  pub readonly worker_count: Size,
  // The workers that have finished this round.
  pub readonly finished: Set<WorkerId> = Set(),
  // The newest try that it has heard from each worker. This outlasts a round, as tries do.
  pub readonly tries_heard: Map<WorkerId, Attempt> = Map(),
}
  claim every worker in @finished { worker < @worker_count }

// Who has to be sent a round's commit.
pub type Audience = nobody | sender | everyone

pub fn Leader.new(worker_count: Size) -> Leader { Leader { worker_count } }

pub fn Leader.begin_round(edit self) { @finished = Set() }

// Hears a worker's word that it has finished a round. `timing` says which round that is.
pub fn Leader.hear(edit self, sender: WorkerId, attempt: Attempt, timing: Timing) -> Audience {
  require sender < @worker_count
  claim @worker_count == old @worker_count
  claim if timing != :current { identical(@finished, old @finished) }
  claim every id: WorkerId {
    @finished.has(id) == ((id == sender and timing == :current) or (old @finished).has(id))
  }

  // No commit goes out until every worker has finished, unless it's of a round that's over.
  claim result == :nobody
    or (result == :sender and timing == :over)
    or (timing == :current and every id in 0..@worker_count { @finished.has(id) })

  is_new_try = @note_try(sender, attempt)
  if timing == :current and not @finished.has(sender) {
    _ = @finished.add(sender)
    return if @has_heard_from_all() { :everyone } else { :nobody }
  }

  is_committed = timing == :over or (timing == :current and @has_heard_from_all())
  if is_new_try and is_committed { :sender } else { :nobody }
}

// Notes a worker's try, and returns false if it's no try, or a repeat, or a newer one has come.
fn Leader.note_try(edit self, worker: WorkerId, attempt: Attempt) -> Bool {
  if attempt == 0 or attempt <= (@tries_heard.get(worker) else 0) { return false }
  @tries_heard[worker] = attempt
  true
}

fn Leader.has_heard_from_all(self) -> Bool {
  claim if result {
    every id in 0..@worker_count { @finished.has(id) }
  }

  proof pigeonhole_in_range(@finished.keys(), id => id, 0, @worker_count)
  @finished.size == @worker_count
}

pub fn Leader.unfinished(self) -> List<WorkerId> {
  claim every id: WorkerId {
    result.has(id) == (id < @worker_count and not @finished.has(id))
  }

  claim every i in 1..result.size { result[i - 1] < result[i] }

  var workers = List<WorkerId>()
  for id in 0..@worker_count {
    if not @finished.has(id) { workers.push(id) }
  }

  workers
}
