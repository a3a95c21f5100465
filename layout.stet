// Sorts workers into groups, so that losing a machine costs each group at most one member.

// Workers are numbered from 0, and keep their numbers when they move to a spare.
pub type WorkerId = Size

// A larger group needs less parity, but sends it through more workers.
pub type GroupSize = Int where it >= 2

pub data Member { worker: WorkerId, machine: Text }

// Where to find a worker among the groups.
pub data Seat { group: Size, position: Size }

pub type Layout { pub readonly groups: List<List<Member>>, seats: List<Seat> }
  // No group has two workers from the same machine, and no worker is without a neighbor.
  claim every group in @groups { is_spread_out(group) and group.size >= 2 }

pub type LayoutError = no_workers | crowded(Text) | unknown_machine(Text) | spare_in_use(Text)

LayoutError is Shown {
  fn text(self) -> Text {
    match self {
      :no_workers => "there are no workers"
      :crowded(machine) => "{machine} has over half of the workers, so some would have no neighbor"
      :unknown_machine(machine) => "{machine} has no workers"
      :spare_in_use(machine) => "{machine} can't be a spare, since it has workers"
    }
  }
}

// Groups the workers, given the name of each one's machine. A group has at least group_size
// members, unless the workers are spread over too few machines for that.
pub fn Layout.new(machines: [Text], group_size: GroupSize = 8) -> Layout fails LayoutError {
  if machines.is_empty() { fail :no_workers }
  var members = List.filled_by(machines.size, id => Member { worker: id, machine: machines[id] })
  members.sort_by(member => member.machine[..])

  (busiest, load) = longest_run(members)
  if load > members.size / 2 { fail :crowded(members[busiest].machine) }

  // The members are dealt out like cards. A machine's workers are next to each other, and there
  // are no more of them than there are groups, so each lands in a different group.
  group_count = max(load, members.size / group_size)
  groups = List.filled_by(group_count, first => every_nth(members, first, group_count))

  var seats = List.filled(members.size, Seat { group: 0, position: 0 })
  for group, its_members in groups {
    for position, member in its_members { seats[member.worker] = Seat { group, position } }
  }

  Layout { groups, seats }
}

// Returns the position of a member of the busiest machine, and how many members that machine has.
fn longest_run(members: [Member]) -> (Size, Size) {
  proved require is_by_machine(members)
  claim result.1 >= 1 and differ_beyond(members, result.1)

  var busiest = 0, load = 1
  for at, member in members {
    // No machine so far has more than `load` members, so each new one can raise that by only 1.
    invariant load >= 1 and differ_beyond(members[..at], load)

    if at >= load and members[at - load].machine == member.machine {
      busiest = at
      load += 1
    }
  }

  (busiest, load)
}

fn every_nth(members: [Member], first: Size, stride: Size) -> List<Member> {
  require stride >= 1
  claim if differ_beyond(members, stride) { is_spread_out(result) }
  claim if first + stride < members.size { result.size >= 2 }

  var picked = List<Member>(), at = first
  while at < members.size {
    invariant if differ_beyond(members, stride) {
      is_spread_out(picked) and every later in at..members.size {
        every member in picked { member.machine != members[later].machine }
      }
    }

    picked.push(members[at])
    at += stride
  }

  picked
}

// Moves all the workers of a machine to a spare that has none. The groups keep their members.
pub fn Layout.replace(edit self, dead: Str, spare: Str) fails LayoutError {
  claim if fails { identical(self, old self) }

  if not @has_machine(dead) { fail :unknown_machine(dead) }
  if @has_machine(spare) { fail :spare_in_use(spare) }
  @groups = @groups.map(group => moved(group, dead, spare))
}

fn moved(group: [Member], dead: Str, spare: Str) -> List<Member> {
  group.map(member => if member.machine == dead {
    Member { ..member, machine: spare }
  } else {
    member
  })
}

pub fn Layout.has_machine(self, machine: Str) -> Bool {
  @groups.any(group => group.any(member => member.machine == machine))
}

pub fn Layout.worker_count(self) -> Size { @seats.size }

pub fn Layout.seat(self, worker: WorkerId) -> Seat {
  require worker < @worker_count()

  @seats[worker]
}

// Returns the machine that a worker runs on now, which is where its messages have to go.
pub fn Layout.machine_of(self, worker: WorkerId) -> Str {
  require worker < @worker_count()

  seat = @seats[worker]
  @groups[seat.group][seat.position].machine
}

spec fn is_spread_out(group: [Member]) -> Bool {
  every j in 0..group.size {
    every i in 0..j { group[i].machine != group[j].machine }
  }
}

spec fn is_by_machine(members: [Member]) -> Bool {
  every j in 0..members.size {
    every i in 0..j { members[i].machine <= members[j].machine }
  }
}

// Whether any two members that are at least this far apart are on different machines.
spec fn differ_beyond(members: [Member], distance: Int) -> Bool {
  every j in 0..members.size {
    every i in 0..j {
      if j - i >= distance { members[i].machine != members[j].machine }
    }
  }
}
