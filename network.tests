import random
import ./message { Round }

fn numbered(to: Size) -> Message {
  round = Round { epoch: 0, number: 0, point: :start }
  Message { to, job: none, layout_digest: 0, round, body: :commit, attempt: 0 }
}

fn Network.depth(self) -> Int {
  if @shape is :halves(halves) { 1 + max(halves.older.depth(), halves.newer.depth()) } else { 0 }
}

type Order = oldest | newest | shuffled

test "thousands of messages come out as they would from a list, and the tree stays shallow" {
  order = each(Order.all)
  var network = Network.new(), model = List<Size>(), rng = random.new(1)
  for turn in 0..20_000 {
    // It fills up, stays about as full, and then empties.
    if turn < 4096 or (turn < 16_000 and rng.below(2) == 0) {
      network.push(numbered(turn))
      model.push(turn)
    } else if not model.is_empty() {
      index = match order {
        :oldest => 0
        :newest => model.size - 1
        :shuffled => rng.below(model.size)
      }

      expect network.remove(index).to == model.remove(index)
    }

    expect network.size == model.size
    if turn % 100 == 0 { expect network.depth() <= 16 }
  }
}
