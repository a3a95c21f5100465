fn workers_by_group(layout: Layout) -> List<List<Int>> {
  layout.groups.map(group => group.map(member => Int(member.worker)))
}

test "each group takes one worker from each machine" {
  layout = Layout.new(["a", "a", "b", "b", "c", "c"])
  expect workers_by_group(layout) == [[0, 2, 4], [1, 3, 5]]
}

test "many machines are split into groups of at least the size that was asked for" {
  layout = Layout.new(List.filled_by(11, n => "m{n}"), group_size: 3)
  expect layout.groups.map(group => Int(group.size)) == [4, 4, 3]
}

test "workers that can't all have a neighbor are refused" {
  expect Layout.new([]) fails :no_workers
  expect Layout.new(["a"]) fails :crowded("a")
  expect Layout.new(["b", "a", "b", "c", "b"]) fails :crowded("b")
}

test "a spare takes over the workers of a dead machine" {
  var layout = Layout.new(["a", "b", "a", "c"])
  before = workers_by_group(layout)
  expect layout.replace("a", "b") fails :spare_in_use("b")
  expect layout.replace("x", "s") fails :unknown_machine("x")

  layout.replace("a", "s")
  expect List.filled_by(4, worker => "{layout.machine_of(worker)}") == ["s", "b", "s", "c"]
  expect workers_by_group(layout) == before
}

type Host = a | b | c | d | e
type SmallGroupSize = Int where 2 <= it <= 6

test "every worker gets one seat, unless a machine has over half of them" (
  hosts: List<Host>,
  size: SmallGroupSize,
) {
  machines = hosts.map(host => "{host.name}")
  is_possible =
    hosts.size > 0 and hosts.all(host => 2 * hosts.count(other => other == host) <= hosts.size)
  layout = Layout.new(machines, size) catch _ {
    expect not is_possible
    return
  }

  expect is_possible
  expect layout.groups.sum(group => group.size) == machines.size

  // A group is only smaller than was asked for if there can't be any fewer groups.
  fewest_groups = hosts.map(host => hosts.count(other => other == host)).max() else 0
  expect layout.groups.size == fewest_groups or layout.groups.all(group => group.size >= size)

  for worker, machine in machines {
    seat = layout.seat(worker)
    group = layout.groups[seat.group]
    expect group[seat.position].worker == worker and layout.machine_of(worker) == machine
    expect group.count(member => machines[member.worker] == machine) == 1
  }
}

test "a digest goes by the groups, and not by the machines' names or by which group is first" {
  digest = Layout.new(["a", "b", "c", "d"], 2).digest
  expect Layout.new(["e", "f", "g", "h"], 2).digest == digest
  expect Layout.new(["b", "a", "d", "c"], 2).digest == digest
  expect Layout.new(["c", "b", "a", "d"], 2).digest != digest
  expect Layout.new(["a", "b", "c", "d"], 4).digest != digest
}
