// Helpers that name each worker's machine, for tests that need many or draw them.

// Returns m0, m1 and so on, with one worker each.
pub fn one_each(count: Int) -> List<Text> { machines_with(List.filled(count, 1)) }

// The same, with this many workers on each.
pub fn machines_with(loads: [Int]) -> List<Text> {
  var machines = List<Text>()
  for machine, load in loads { machines.grow_by(load, "m{machine}") }
  machines
}

// Drawn layouts have few machines, so only these sizes give them several groups.
pub type SmallGroupSize = Int where 2 <= it <= 5
