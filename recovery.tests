import codec
import ./layout { Layout }
import ./message { Point }

// Workers 0 and 2 are one group, and 1 and 3 are the other.
fn layout() -> Layout { Layout.new(["a", "a", "b", "b"]) }

fn plan_for(reports: [Report]) -> Plan { Plan.new(layout(), reports) }

fn holding(held: [List<Point>]) -> List<Report> {
  List.filled_by(held.size, worker => {
    Report {
      worker,
      first_epoch: 0,
      job: none,
      epoch: 1,
      held: held[worker],
      role: layout().role_of(worker),
    }
  })
}

const old_only: List<Point> = [:step(10)]
const both: List<Point> = [:step(10), :step(20)]
const new_only: List<Point> = [:step(20)]

test "the previous checkpoint is used if a survivor hasn't finished the new one" {
  expect plan_for(holding([[], [], both, old_only])).step() == 10
}

test "the new checkpoint is used if every survivor has finished it" {
  expect plan_for(holding([[], [], both, both])).step() == 20
  expect plan_for(holding([[], [], both, new_only]).reversed()).step() == 20
}

test "before the first checkpoint is complete, the workers start from the beginning" {
  expect plan_for(holding([[], [], [:start, :step(10)], [:start]])).step() is none
  expect plan_for(holding([[], [:start], [], [:start]])).step() is none
}

test "any step is newer than the start" {
  step = each(Int.min_value(), -1, 0, Int.max_value())
  expect plan_for(holding([[], [], [:start, :step(step)], [:start, :step(step)]])).step() == step
}

test "what parity can't rebuild is reported as lost" {
  expect plan_for(holding([[], old_only, [], old_only])) fails :lost
  expect plan_for(holding([[], [], [], []])) fails :lost
  expect plan_for(holding([[], [], old_only, new_only])) fails :lost
}

test "a report that's missing, repeated or from another epoch is refused" {
  var reports = holding([[], [], both, both])
  expect plan_for(reports[1..]) fails :bad_reports

  reports[3] =
    each(reports[2], Report { ..reports[3], worker: 4 }, Report { ..reports[3], epoch: 2 })
  expect plan_for(reports) fails :bad_reports
}

test "a report or a plan from the build before digests is refused" {
  report = "582885e63d0fa099a208f2bdf483aa53ef5a2afa010382f27f45dd030061c14bdd1864000701d29db430"
  plan = "52833f7408f2bdf4c14bdd1864070105b00211"
  expect bytes.try_decode<Report>(codec.from_hex(report) else panic("that's hex")) is none
  expect bytes.try_decode<Plan>(codec.from_hex(plan) else panic("that's hex")) is none
}
