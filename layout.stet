// Sorts workers into groups, so that losing a machine costs each group at most one member.

part proofs/sharing

import xxh
import ./parity { Place }
import ./stripes { next_position }

// Workers are numbered from 0, and keep their numbers when they move to another machine.
pub type WorkerId = Size

// A larger group needs less parity, but sends it through more workers.
pub type GroupSize = Int where it >= 2

pub data Member { worker: WorkerId, machine: Text }

// Where to find a worker among the groups.
pub data Seat { group: Size, position: Size }

// A hash of who is in each group, and in what order. The machines' names are no part of it.
pub type LayoutDigest = u64

// All that a worker takes from the layout. Its parity only fits its neighbors' if they agree on it.
pub data Role {
  place: Place,
  next_in_group: WorkerId,
  worker_count: Size,
  layout_digest: LayoutDigest,
}

pub type Layout {
  pub readonly groups: List<List<Member>>,
  seats: List<Seat>,
  internal readonly digest: LayoutDigest,
}
  // No group has two workers from the same machine, and no worker is without a neighbor.
  claim every group in @groups { is_spread_out(group) and group.size >= 2 }
  // Every worker is in exactly one group, and just once.
  claim @seats.size > 0 and are_seated(@groups, @seats)

pub type LayoutError =
  | no_workers
  | crowded(Text)
  | unknown_machine(Text)
  | spare_in_use(Text)
  | dead_in_list(Text)
  | no_place(WorkerId)

LayoutError is Shown {
  fn text(self) -> Text {
    match self {
      :no_workers => "there are no workers"
      :crowded(machine) => "{machine} has over half of the workers, so some would have no neighbor"
      :unknown_machine(machine) => "{machine} has no workers"
      :spare_in_use(machine) => "{machine} can't be a spare, since it has workers"
      :dead_in_list(machine) => "{machine} can't take its own workers, since it's dead"
      :no_place(worker) => "worker {worker} needs a listed machine that has none of its group"
    }
  }
}

// Groups the workers, given the name of each one's machine. A group has at least group_size
// members, unless the workers are spread over too few machines for that.
pub fn Layout.new(machines: [Text], group_size: GroupSize = 8) -> Layout fails LayoutError {
  claim if succeeds {
    result.worker_count() == machines.size
      and every id, machine in machines { result.machine_of(id) == machine }
  }

  if machines.is_empty() { fail :no_workers }
  members = by_machine(machines)
  (busiest, load) = longest_run(members)
  if load > members.size / 2 { fail :crowded(members[busiest].machine) }

  // A machine's workers are next to each other, and there are no more of them than there are
  // groups, so each lands in a different group.
  groups = deal(members, max(load, members.size / group_size))
  Layout { groups, seats: seats_in(groups, members.size), digest: digest_of(groups) }
}

// Which group comes first makes no difference to any worker, so it makes none to this.
fn digest_of(groups: [List<Member>]) -> LayoutDigest {
  var digest = u64(0)
  for group in groups {
    var hash = xxh.Xxh64.new()
    for member in group { hash.add(u64(member.worker).le_bytes()) }
    digest ^= hash.digest()
  }

  digest
}

fn by_machine(machines: [Text]) -> List<Member> {
  claim result.size == machines.size and is_by_machine(result) and are_distinct(result)
  claim every member in result {
    member.worker < machines.size and member.machine == machines[member.worker]
  }

  claim every id in 0..machines.size {
    any member in result { member.worker == id }
  }

  var members = List.filled_by(machines.size, id => Member { worker: id, machine: machines[id] })
  members.sort_by(member => member.machine[..])
  members
}

// Deals the members out like cards.
fn deal(members: [Member], group_count: Size) -> List<List<Member>> {
  proved require group_count >= 1 and 2 * group_count <= members.size
  proved require differ_beyond(members, group_count) and are_distinct(members)
  claim every group in result { is_spread_out(group) and group.size >= 2 }
  claim every group in result {
    every member in group { members.has(member) }
  }

  claim every member in members { is_in_a_group(result, member.worker) }
  claim has_no_repeat(result)

  groups = List.filled_by(group_count, first => every_nth(members, first, group_count))
  prove every at in 0..members.size { is_in_a_group(groups, members[at].worker) } by {
    prove groups[at % group_count][at / group_count] == members[at]
  }

  groups
}

fn seats_in(groups: [List<Member>], worker_count: Size) -> List<Seat> {
  proved require has_no_repeat(groups)
  proved require every id in 0..worker_count { is_in_a_group(groups, id) }
  claim result.size == worker_count and are_seated(groups, result)

  var seats = List.filled(worker_count, Seat { group: 0, position: 0 })
  for group, members in groups {
    invariant every done in 0..group { has_seats(groups[done], done, seats) }

    for position, member in members { seats[member.worker] = Seat { group, position } }
  }

  seats
}

// Returns the position of a member of the busiest machine, and how many members that machine has.
fn longest_run(members: [Member]) -> (Size, Size) {
  proved require is_by_machine(members)
  claim result.1 >= 1 and differ_beyond(members, result.1)

  var busiest = 0, load = 1
  for at, member in members {
    // No machine so far has more than `load` members, so each new one can raise that by only 1.
    invariant load >= 1 and differ_beyond(members[..at], load)

    if at >= load and members[at - load].machine == member.machine {
      busiest = at
      load += 1
    }
  }

  (busiest, load)
}

fn every_nth(members: [Member], first: Size, stride: Size) -> List<Member> {
  require stride >= 1
  claim if differ_beyond(members, stride) { is_spread_out(result) }
  claim if first + stride < members.size { result.size >= 2 }
  claim first + result.size * stride >= members.size
  claim every n, member in result {
    first + n * stride < members.size and member == members[first + n * stride]
  }

  var picked = List<Member>(), at = first
  while at < members.size {
    invariant at == first + picked.size * stride

    // Those that were picked are at least a stride behind all that are left.
    invariant if differ_beyond(members, stride) {
      is_spread_out(picked) and every later in at..members.size {
        every member in picked { member.machine != members[later].machine }
      }
    }

    picked.push(members[at])
    at += stride
  }

  picked
}

// Moves all the workers of a machine to a spare that has none. The groups keep their members.
pub fn Layout.replace(edit self, dead: Str, spare: Str) fails LayoutError {
  claim succeeds == ((old self).has_machine(dead) and not (old self).has_machine(spare))
  claim if fails { identical(self, old self) }
  claim @seats == old @seats and @digest == old @digest
  claim if succeeds {
    every id in 0..@worker_count() {
      was_on = (old self).machine_of(id)
      @machine_of(id) == if was_on == dead { spare } else { was_on }
    }
  }

  if not @has_machine(dead) { fail :unknown_machine(dead) }
  if @has_machine(spare) { fail :spare_in_use(spare) }
  @groups = @groups.map(group => moved(group, dead, spare))
}

fn moved(group: [Member], dead: Str, spare: Str) -> List<Member> {
  group.map(member => if member.machine == dead {
    Member { ..member, machine: spare }
  } else {
    member
  })
}

// Shares out the workers of a machine among others, which may have none yet, and returns the ones
// that moved. They go in rising order, each to the machine with the fewest workers by then, or on a
// tie to the first by name. A worker never joins a member of its group, since one death would then
// cost that group two. The groups keep their members.
pub fn Layout.share_out(edit self, dead: Str, among: [Text]) -> ignorable List<WorkerId>
    fails LayoutError {
  spec before = old self
  spec is_listed = is_among(dead, among)

  // It fails only for these reasons, says which, and then moves nobody.
  claim succeeds == (before.has_machine(dead) and not is_listed and before.has_room(dead, among))
  claim (fails :unknown_machine(_)) == not before.has_machine(dead)
  claim (fails :dead_in_list(_)) == (before.has_machine(dead) and is_listed)
  claim if fails and before.has_machine(dead) and not is_listed { fails :no_place(_) }
  claim if fails { identical(self, before) }

  // Just the dead machine's workers move, and they all do, to listed machines.
  claim if succeeds {
    every id in 0..@worker_count() {
      if before.machine_of(id) == dead {
        is_among(@machine_of(id), among)
      } else {
        @machine_of(id) == before.machine_of(id)
      }
    }
  }

  claim if succeeds {
    every id: WorkerId {
      result.has(id) == (id < @worker_count() and before.machine_of(id) == dead)
    }
  }

  // Each got the machine that it prefers, of those that have no member of its group.
  claim if succeeds {
    every id in 0..@worker_count() {
      if before.machine_of(id) == dead { got_its_preference(before, self, id, among) }
    }
  }

  // The parity that was made before still fits.
  claim @seats == before.seats
    and @digest == before.digest
    and have_same_workers(@groups, before.groups)

  if not @has_machine(dead) { fail :unknown_machine(dead) }
  if among.any(machine => machine == dead) { fail :dead_in_list(dead) }

  var shared = copy self, loads = @loads(), movers = List<WorkerId>()
  for id in 0..@worker_count() {
    invariant shared.seats == @seats and have_same_workers(shared.groups, @groups)
    invariant every other in 0..@worker_count() {
      if other < id and @machine_of(other) == dead {
        any machine in among {
          machine == shared.machine_of(other) and is_free_of(@groups[@seats[other].group], machine)
        }
      } else {
        shared.machine_of(other) == @machine_of(other)
      }
    }

    // The movers so far are just the dead machine's workers that have had their turn.
    invariant every other: WorkerId {
      movers.has(other) == (other < id and @machine_of(other) == dead)
    }

    invariant every machine: Text {
      if machine != dead { (loads.get(machine) else 0) == shared.load_of(machine) }
    }

    invariant every other in 0..id {
      if @machine_of(other) == dead { got_its_preference(self, shared, other, among) }
    }

    if @machine_of(id) != dead { continue }

    seat = @seats[id]
    machine = best_machine(@groups[seat.group], among, loads) else fail :no_place(id)
    spec unmoved = shared
    shared.move(id, machine)
    proof a_move_counts_once(self, unmoved, shared, id)
    loads.increment(machine)
    movers.push(id)
  }

  self = shared
  movers
}

fn Layout.move(edit self, worker: WorkerId, machine: Str) {
  proved require worker < @worker_count() and is_free_of(@groups[@seats[worker].group], machine)
  claim @seats == old @seats and have_same_workers(@groups, old @groups)
  claim every id in 0..@worker_count() {
    @machine_of(id) == if id == worker { machine } else { (old self).machine_of(id) }
  }

  seat = @seats[worker]
  @groups[seat.group][seat.position].machine = machine
}

// Returns how many workers each machine has.
fn Layout.loads(self) -> Map<Text, Int> {
  claim every machine: Text { (result.get(machine) else 0) == @load_of(machine) }

  var loads = Map<Text, Int>()
  for id in 0..@worker_count() {
    invariant every machine: Text { (loads.get(machine) else 0) == @count_on(machine, 0, id) }

    loads.increment(@machine_of(id))
  }

  loads
}

// Returns the machine that a member of this group would move to, if any is free of the group.
fn best_machine(group: [Member], among: [Text], loads: Map<Text, Int>) -> Text? {
  claim (result is none) == every machine in among { not is_free_of(group, machine) }
  claim if result is some(best) { among.has(best) and is_free_of(group, best) }
  claim if result is some(best) {
    every other in among {
      if is_free_of(group, other) {
        (loads.get(best) else 0) < (loads.get(other) else 0)
          or ((loads.get(best) else 0) == (loads.get(other) else 0) and best <= other)
      }
    }
  }

  among
    .filter(machine => group.all(member => member.machine != machine))
    .min_by(machine => (loads.get(machine) else 0, machine[..]))
}

pub fn Layout.has_machine(self, machine: Str) -> Bool {
  claim result == any id in 0..@worker_count() { @machine_of(id) == machine }

  @groups.any(group => group.any(member => member.machine == machine))
}

// Returns the machines that have workers.
internal fn Layout.machines(self) -> Set<Text> {
  claim every machine: Text { result.has(machine) == @has_machine(machine) }

  Set.of(List.filled_by(@worker_count(), id => copy @machine_of(id)))
}

pub fn Layout.worker_count(self) -> Size { @seats.size }

pub fn Layout.seat(self, worker: WorkerId) -> Seat {
  require worker < @worker_count()

  @seats[worker]
}

// Returns the machine that a worker runs on now, which is where its messages have to go.
pub fn Layout.machine_of(self, worker: WorkerId) -> Str {
  require worker < @worker_count()

  seat = @seats[worker]
  @groups[seat.group][seat.position].machine
}

internal fn Layout.role_of(self, worker: WorkerId) -> Role {
  require worker < @worker_count()
  claim @gives_role(worker, result)

  seat = @seats[worker]
  group = @groups[seat.group]
  Role {
    place: Place { position: seat.position, members: group.size },
    next_in_group: group[(seat.position + 1) % group.size].worker,
    worker_count: @worker_count(),
    layout_digest: @digest,
  }
}

internal spec fn Layout.gives_role(self, worker: Int, role: Role) -> Bool {
  group = @group_of(worker)
  role.worker_count == @worker_count()
    and role.layout_digest == @digest
    and role.place.position == @position_of(worker)
    and role.place.members == group.size
    and group.get(next_position(role.place.position, group.size))?.worker == role.next_in_group
}

// Returns the members of a worker's group, or none of them if there's no such worker.
internal spec fn Layout.group_of(self, worker: Int) -> [Member] {
  opaque

  claim if 0 <= worker < @seats.size {
    result.size >= 2
      and 0 <= @position_of(worker) < result.size
      and result[@position_of(worker)].worker == worker
  } else {
    result.size == 0
  }

  claim every position, member in result {
    member.worker < @seats.size and @position_of(member.worker) == position
  }

  claim result.size == 0 or @groups.has(result)

  seat = @seats.get(worker) else return []
  @groups[seat.group]
}

internal spec fn Layout.position_of(self, worker: Int) -> Int {
  @seats.get(worker)?.position else 0
}

internal proof fn neighbors_share_a_group(layout: Layout, worker: Int, position: Int) {
  require 0 <= position < layout.group_of(worker).size
  claim layout.group_of(layout.group_of(worker)[position].worker) == layout.group_of(worker)
}

spec fn is_spread_out(group: [Member]) -> Bool {
  every j in 0..group.size {
    every i in 0..j { group[i].machine != group[j].machine }
  }
}

// Whether each worker is in its seat, and each member of a group is the worker with that seat.
spec fn are_seated(groups: [List<Member>], seats: [Seat]) -> Bool {
  (every worker, seat in seats {
    seat.group < groups.size
      and seat.position < groups[seat.group].size
      and groups[seat.group][seat.position].worker == worker
  }) and every group, members in groups { has_seats(members, group, seats) }
}

spec fn has_seats(members: [Member], group: Int, seats: [Seat]) -> Bool {
  every position, member in members {
    member.worker < seats.size
      and seats[member.worker].group == group
      and seats[member.worker].position == position
  }
}

spec fn is_in_a_group(groups: [List<Member>], worker: Int) -> Bool {
  any group in groups {
    any member in group { member.worker == worker }
  }
}

spec fn has_no_repeat(groups: [List<Member>]) -> Bool {
  every g, group in groups {
    every i, member in group {
      every h, other_group in groups {
        every j, other in other_group {
          if member.worker == other.worker { g == h and i == j }
        }
      }
    }
  }
}

spec fn are_distinct(members: [Member]) -> Bool {
  every j in 0..members.size {
    every i in 0..j { members[i].worker != members[j].worker }
  }
}

spec fn is_by_machine(members: [Member]) -> Bool {
  every j in 0..members.size {
    every i in 0..j { members[i].machine <= members[j].machine }
  }
}

// Whether any two members that are at least this far apart are on different machines.
spec fn differ_beyond(members: [Member], distance: Int) -> Bool {
  every j in 0..members.size {
    every i in 0..j {
      if j - i >= distance { members[i].machine != members[j].machine }
    }
  }
}
