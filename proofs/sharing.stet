// Defines the terms of Layout.share_out's claims, and shows that it keeps count of the loads.

part of layout

// Whether each worker of the dead machine has a listed machine that has no member of its group.
internal spec fn Layout.has_room(self, dead: Str, among: [Text]) -> Bool {
  every id in 0..@seats.size {
    if @machine_of(id) == dead {
      any machine in among { is_free_of(@groups[@seats[id].group], machine) }
    }
  }
}

// Whether no listed machine that's free of a worker's group had fewer workers, when its turn came,
// than the one that it got, or had as many and sorts first.
spec fn got_its_preference(before: Layout, after: Layout, id: Int, among: [Text]) -> Bool {
  require 0 <= id < before.worker_count() == after.worker_count()

  got = after.machine_of(id)
  every other in among {
    gap = load_by_then(before, after, id, other) - load_by_then(before, after, id, got)
    if is_free_of(before.groups[before.seats[id].group], other) {
      gap > 0 or (gap == 0 and got <= other)
    }
  }
}

// Returns how many workers a machine had once those before `id` had moved.
spec fn load_by_then(before: Layout, after: Layout, id: Int, machine: Str) -> Int {
  after.count_on(machine, 0, id) + before.count_on(machine, id, before.worker_count())
}

spec fn Layout.load_of(self, machine: Str) -> Int { @count_on(machine, 0, @worker_count()) }

// Returns how many of the workers in first..end are on a machine.
spec fn Layout.count_on(self, machine: Str, first: Int, end: Int) -> Int {
  decreases max(end - first, 0)
  claim 0 <= result <= max(end - first, 0)

  if end <= first { return 0 }
  @count_on(machine, first, end - 1)
    + Int(0 < end <= @worker_count() and @machine_of(end - 1) == machine)
}

proof fn counts_agree(a: Layout, b: Layout, first: Int, end: Int) {
  require 0 <= first and end <= a.worker_count() == b.worker_count()
  require every id in first..end { a.machine_of(id) == b.machine_of(id) }
  claim every machine: Text {
    a.count_on(machine, first, end) == b.count_on(machine, first, end)
  }

  if first < end { counts_agree(a, b, first, end - 1) }
}

proof fn counts_add_up(layout: Layout, first: Int, middle: Int, end: Int) {
  require first <= middle <= end
  decreases end - middle
  claim every machine: Text {
    layout.count_on(machine, first, end)
      == layout.count_on(machine, first, middle) + layout.count_on(machine, middle, end)
  }

  if middle < end { counts_add_up(layout, first, middle, end - 1) }
}

// A worker's move adds one to its new machine, and changes no count of the workers before it.
proof fn a_move_counts_once(start: Layout, before: Layout, after: Layout, id: Int) {
  spec count = start.worker_count()

  require 0 <= id < count and before.worker_count() == count and after.worker_count() == count
  require every other in id..count { before.machine_of(other) == start.machine_of(other) }
  require every other in 0..count {
    other == id or after.machine_of(other) == before.machine_of(other)
  }

  claim every machine: Text {
    load_by_then(start, after, id, machine) == before.load_of(machine)
  }

  claim every machine: Text {
    if machine != before.machine_of(id) {
      after.load_of(machine) == before.load_of(machine) + Int(machine == after.machine_of(id))
    }
  }

  claim every earlier in 0..=id {
    every machine: Text {
      after.count_on(machine, 0, earlier) == before.count_on(machine, 0, earlier)
    }
  }

  counts_agree(after, before, 0, id)
  counts_agree(start, before, id, count)
  counts_add_up(after, 0, id + 1, count)
}

internal spec fn is_among(machine: Str, machines: [Text]) -> Bool {
  any listed in machines { listed == machine }
}

spec fn is_free_of(group: [Member], machine: Str) -> Bool {
  every member in group { member.machine != machine }
}

spec fn have_same_workers(groups: [List<Member>], others: [List<Member>]) -> Bool {
  groups.size == others.size and every g, group in groups {
    group.size == others[g].size
      and every position, member in group { member.worker == others[g][position].worker }
  }
}

// Whether each worker has the same neighbors, in the same places, whatever machines they're on.
internal spec fn have_same_groups(a: Layout, b: Layout) -> Bool {
  a.worker_count() == b.worker_count() and every id: Int {
    a.position_of(id) == b.position_of(id)
      and a.group_of(id).size == b.group_of(id).size
      and every position, member in a.group_of(id) {
        member.worker == b.group_of(id)[position].worker
      }
  }
}
