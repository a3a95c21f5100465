// Each worker's process makes its own Layout, and so do a spare's and a launcher's. These tests
// give them one that isn't the job's.
import neighbors { Epoch, Layout, PlanError, Worker }
import ./job { Job }
import ./machines { SmallGroupSize, machines_with }

// The states are all of one size, so that a mix-up can't be caught by its size.
fn state_of(id: Int) -> List<u8> { List.filled_by(12, at => u8.wrap(id * 37 + at * at)) }

fn Job.save_step_10(edit self) {
  for id in 0..@workers.size { @save_one(id, 10, state_of(id)) }
}

fn saved_job(machines: [Text], group_size: Int = 8) -> Job {
  var job = Job.on(machines, group_size: group_size)
  job.save_step_10()
  job.run()
  job
}

fn Job.expect_recovery(edit self, epoch: Epoch) {
  @begin_recovery(epoch)
  @run()
  for edit worker in @workers { expect worker.resume()?.state == state_of(worker.id) }
}

test "a spare that made its layout from today's machines is refused, and can be started again" {
  var job = saved_job(["ash", "birch", "cedar", "elm"])
  job.layout.replace("birch", "spare")

  job.workers[1] = Worker.spare(Layout.new(["ash", "spare", "cedar", "elm"]), 1, epoch: 1)
  expect job.expect_recovery(1) fails PlanError.wrong_layout(1)

  job.start_spare(1)
  job.expect_recovery(2)
}

type Index = Int where 0 <= it < 12
type Loads = List<Load> where 4 <= it.size <= 6
type Load = Int where 1 <= it <= 2
type Misled = spares | launcher | both

// The ways in which a process can come to pass other arguments to Layout.new.
type Mistake =
  | renamed(Index, Index)
  | swapped(Index, Index)
  | regrouped(SmallGroupSize)
  | one_more
  | one_fewer

fn mistaken_layout(take machines: List<Text>, group_size: Int, mistake: Mistake) -> Layout {
  match mistake {
    :renamed(id, near) => {
      was = copy machines[id % machines.size]
      machines = machines.map(machine => if machine == was { "m{near} spare" } else { machine })
    }
    :swapped(a, b) => machines.swap(a % machines.size, b % machines.size)
    :regrouped(size) => return Layout.new(machines, size)
    :one_more => machines.push("new")
    :one_fewer => _ = machines.pop()
  }

  Layout.new(machines, group_size)
}

fn workers_by_group(layout: Layout) -> List<List<Int>> {
  layout.groups.map(group => group.map(member => Int(member.worker)))
}

test "whatever layout the spares or the launcher have, a plan restores every byte" (
  loads: Loads,
  group_size: SmallGroupSize,
  mistake: Mistake,
  victims: (Index, Index?),
  misled: Misled,
) {
  machines = machines_with(loads)
  layout = Layout.new(machines, group_size)
  other = mistaken_layout(machines, group_size, mistake)
  dead = [victims.0, victims.1 else victims.0].map(id => copy machines[id % machines.size])

  var job = saved_job(machines, group_size)
  for id, machine in machines {
    if not dead.has(machine) { continue }
    is_misled = misled != :launcher and id < other.worker_count()
    job.workers[id] = Worker.spare(if is_misled { other } else { layout }, id, epoch: 1)
  }

  // The job's own layout is the one that its launcher plans with.
  if misled != :spares { job.layout = other }
  job.expect_recovery(1) catch PlanError(_) {
    // Names alone are no reason to refuse.
    expect dead[0] != dead[1] or workers_by_group(other) != workers_by_group(layout)
  }
}

// Starts a job, in which the workers on ash know their machine by another name.
fn job_with_ash_as(name: Str, machines: [Text], group_size: Int) -> Job {
  var job = Job.on(machines, id: 7, group_size: group_size)
  own = Layout.new(
    machines.map(machine => if machine == "ash" { name } else { machine }),
    group_size,
  )
  for id, machine in machines {
    if machine == "ash" { job.workers[id] = Worker.new(own, id, job: 7) }
  }

  job
}

// Saves step 100, and then has everyone try again twice.
fn Job.expect_layouts_to_differ(edit self, states: [Text]) {
  @save(100, states)
  for _ in 0..3 {
    errors = @run_past_refusals()
    expect errors.size == 1 and errors.all(error => "{error}".contains("layouts differ"))
    expect @workers.all(worker => worker.completed_step() is none)
    @try_again()
  }
}

test "a worker whose layout has its group in another order completes no checkpoint" {
  var job = job_with_ash_as("localhost", ["ash", "birch"], 8)
  job.expect_layouts_to_differ(["AAAA", "BBBB"])

  job.replace("ash", "cedar")
  job.begin_recovery()
  job.expect_to_start_over()
}

test "nor do the groups that such a worker isn't in" {
  machines: List<Text> = ["ash", "ash", "birch", "birch", "cedar", "cedar", "dogwood", "dogwood"]
  var job = job_with_ash_as("localhost", machines, 2)
  job.expect_layouts_to_differ(List.filled_by(8, id => "state {id}"))

  job.replace("ash", "elm")
  job.begin_recovery()
  job.expect_to_start_over()
}

test "a layout that only has another name for a machine works with the rest" {
  var job = job_with_ash_as("ash.local", ["ash", "birch"], 8)
  job.complete(100, ["AAAA", "BBBB"])

  job.replace(each("ash", "birch"), "cedar")
  job.begin_recovery()
  job.expect_to_resume(100, ["AAAA", "BBBB"])
}

test "whatever layout some workers have, all resume with their bytes or none completes" (
  loads: Loads,
  group_size: SmallGroupSize,
  mistake: Mistake,
  misled: (Index, Index),
  victim: Index,
  tries_at_once: Bool,
) {
  machines = machines_with(loads)
  other = mistaken_layout(machines, group_size, mistake)
  var job = Job.on(machines, id: 7, group_size: group_size)
  for id in 0..min(machines.size, other.worker_count()) {
    if [misled.0 % min(machines.size, other.worker_count()), misled.1].any(
      at => machines.get(at) == machines[id]
    ) {
      job.workers[id] = Worker.new(other, id, job: 7)
    }
  }

  job.save_step_10()
  if tries_at_once { job.try_again() }
  errors = job.run_past_refusals()
  is_same = workers_by_group(other).sorted() == workers_by_group(job.layout).sorted()
  expect job.workers.all(worker => (worker.completed_step() == 10) == is_same)
  expect errors.is_empty() == is_same

  job.replace(machines[victim % machines.size], "spare")
  job.begin_recovery() catch PlanError(error) {
    expect error is :wrong_layout(_) and not is_same
    return
  }

  job.run()
  for id, edit worker in job.workers {
    expect worker.resume()?.state == if is_same { some(state_of(id)) } else { none }
  }
}
