// A network may repeat any message. Each of a group's members handles every parcel, so if they
// passed the repeats on, the traffic would double at each one.
import neighbors { Buffers, Layout, Message, Worker }

fn machines(count: Int) -> List<Text> { List.filled_by(count, n => "m{n}") }

test "if every message arrives twice, a worker still has only its two buffers going around" {
  layout = Layout.new(machines(8))
  var workers = List.filled_by(8, id => Worker.new(layout, id, Buffers { size: 4, count: 2 }))
  for edit worker in workers { worker.save(10, List.filled(100, u8(7))) }

  var network = Deque<Message>(), most_in_flight = 0
  loop {
    for edit worker in workers {
      while worker.next_message() is some(message) { network.push_back(message) }
    }

    most_in_flight = max(most_in_flight, network.size)
    message = network.pop_front() else break
    for _ in 0..2 { workers[message.to].receive(message) }
  }

  expect workers.all(worker => worker.completed_step() == 10)
  expect most_in_flight == 8 * 2
}
