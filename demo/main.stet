// Dye drifts down a channel that six workers share, in stretches of unequal length. A machine dies
// while a checkpoint is being made, and the run still ends exactly as an undisturbed one does.
import neighbors { Buffers, Cluster }

const machines: List<Text> = ["ash", "ash", "birch", "birch", "cedar", "cedar"]
const lengths: List<Int> = [8, 14, 5, 20, 3, 10]
const last_step = 60
const checkpoint_every = 20

// How much dye is in each of one worker's cells.
type Stretch = List<F64>

fn clear_channel() -> List<Stretch> { lengths.map(length => List.filled(length, 0.0)) }

// Dye enters for the first 15 steps, and each step carries part of every cell into the next.
fn advance(edit channel: List<Stretch>, step: Int) {
  var upstream = if step <= 15 { 1.0 } else { 0.0 }
  for edit stretch in channel {
    for edit cell in stretch { upstream = replace(edit cell, 0.3 * cell + 0.7 * upstream) }
  }
}

fn to_bytes(stretch: Stretch) -> List<u8> {
  var out = List<u8>()
  for cell in stretch { out.put_le64(cell.bits()) }
  out
}

fn print_channel(label: Str, channel: [Stretch]) {
  shades = " .:-=+*#%@"
  var picture = "|"
  for stretch in channel {
    for cell in stretch {
      picture.push_char(Char(shades[(cell * 9.5).to_int_clamped(0, 9)]))
    }

    picture.add("|")
  }

  Console.print("{picture} {label}")
}

// Rebuilds what the dead machine held, and returns the step that the channel is now back at.
fn roll_back(edit cluster: Cluster, edit channel: List<Stretch>) -> Int {
  step = cluster.recover()
  cluster.run()

  channel = clear_channel()
  for id, edit stretch in channel {
    if cluster.resume(id) is some(saved) { stretch = saved.state.load_le64s(F64.from_bits) }
  }

  step else 0
}

fn main() -> u8 {
  // These states are tiny, so the buffers are too. Real ones can keep the default.
  var cluster = Cluster.new(machines, buffers: Buffers { size: 16 })
  cluster.add_spare("dogwood")

  var channel = clear_channel(), step = 0
  while step < last_step {
    step += 1
    advance(edit channel, step)
    if step % checkpoint_every != 0 { continue }

    for id, stretch in channel { cluster.save(id, step, to_bytes(stretch)) }
    if step == 40 and cluster.layout.has_machine("birch") {
      for _ in 0..40 { cluster.deliver() }
      cluster.kill("birch")
      print_channel("birch died while saving {step}", channel)
      step = roll_back(edit cluster, edit channel)
      print_channel("resumed from {step} on {cluster.layout.machine_of(2)}", channel)
    } else {
      cluster.run()
      print_channel("saved {step}", channel)
    }
  }

  var undisturbed = clear_channel()
  for each_step in 1..=last_step { advance(edit undisturbed, each_step) }
  if channel != undisturbed {
    Log.line("the result differs from that of a run with no failure")
    return 1
  }

  Console.print("The result is exactly that of a run with no failure.")
  0
}
