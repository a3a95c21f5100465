// A spare's process makes its own Layout, long after the others did, and so may a launcher's. These
// tests give them one that isn't the job's.
import neighbors { Layout, Plan, PlanError, Worker }

// The states are all of one size, so that a mix-up can't be caught by its size.
fn state_of(id: Int) -> List<u8> { List.filled_by(12, at => u8.wrap(id * 37 + at * at)) }

fn settle(edit workers: List<Worker>) {
  var is_quiet = false
  while not is_quiet {
    is_quiet = true
    for id in 0..workers.size {
      while workers[id].next_message() is some(message) {
        workers[message.to].receive(message)
        is_quiet = false
      }
    }
  }
}

fn saved_workers(layout: Layout) -> List<Worker> {
  var workers = List.filled_by(layout.worker_count(), id => Worker.new(layout, id))
  for edit worker in workers { worker.save(10, state_of(worker.id)) }
  settle(edit workers)
  workers
}

fn expect_recovery(edit workers: List<Worker>, launchers_layout: Layout, epoch: Size) {
  plan = Plan.new(launchers_layout, List.filled_by(workers.size, id => workers[id].halt(epoch)))
  for edit worker in workers { worker.recover(plan) }
  settle(edit workers)
  for edit worker in workers { expect worker.resume()?.state == state_of(worker.id) }
}

test "a spare that made its layout from today's machines is refused, and can be started again" {
  var layout = Layout.new(["ash", "birch", "cedar", "elm"])
  var workers = saved_workers(layout)
  layout.replace("birch", "spare")

  workers[1] = Worker.spare(Layout.new(["ash", "spare", "cedar", "elm"]), 1)
  expect expect_recovery(edit workers, layout, 1) fails PlanError(_)

  workers[1] = Worker.spare(layout, 1)
  expect_recovery(edit workers, layout, 2)
}
