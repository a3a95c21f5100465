// Does what main.stet does, but with no Cluster, and every message is encoded and decoded.
//
//     as_bytes MACHINES WORKERS_PER_MACHINE MEAN_KIB_PER_WORKER
import bytes
import neighbors { Layout, Message, Plan, Worker }
import ./states { print_time, state_of }

fn send_all(edit worker: Worker, edit network: Deque<List<u8>>) {
  while worker.next_message() is some(message) { network.push_back(bytes.encode(message)) }
}

fn settle(edit workers: List<Worker>) {
  var network = Deque<List<u8>>()
  for edit worker in workers { send_all(edit worker, edit network) }
  while network.pop_front() is some(sent) {
    message = bytes.try_decode<Message>(sent) else panic("a message can be decoded")
    edit worker = workers[message.to]
    worker.receive(message)
    send_all(edit worker, edit network)
  }
}

fn main() -> u8 {
  numbers = Env.args().map(arg => arg.to_int())
  [some(machine_count), some(per_machine), some(mean_kib)] = numbers else {
    Log.line("usage: as_bytes MACHINES WORKERS_PER_MACHINE MEAN_KIB_PER_WORKER")
    return 2
  }

  layout = Layout.new(List.filled_by(machine_count * per_machine, id => "node{id / per_machine}"))
  mean_size = mean_kib * 1024
  var workers = List.filled_by(layout.worker_count(), id => Worker.new(layout, id))
  for step in 1..=3 {
    var total = 0
    for id, edit worker in workers {
      state = state_of(id, step, mean_size)
      total += state.size
      worker.save(step, state)
    }

    start = Clock.monotonic()
    settle(edit workers)
    print_time("checkpoint {step}", total, Clock.monotonic() - start)
  }

  lost = workers[..per_machine].sum(worker => worker.bytes_held())
  for id in 0..per_machine { workers[id] = Worker.spare(layout, id, epoch: 1) }
  start = Clock.monotonic()
  plan = Plan.new(layout, List.filled_by(workers.size, id => workers[id].halt(1)))
  for edit worker in workers { worker.recover(plan) }
  settle(edit workers)
  print_time("rebuild", lost, Clock.monotonic() - start)

  for id, edit worker in workers {
    if not (worker.resume() is some(saved) and saved.state == state_of(id, 3, mean_size)) {
      Log.line("worker {id} got the wrong state back")
      return 1
    }
  }

  Console.print("all {workers.size} workers got their bytes back")
  0
}
