// Does what main.stet does, but with no Cluster, and every message is encoded and decoded.
//
//     as_bytes MACHINES WORKERS_PER_MACHINE MEAN_KIB_PER_WORKER
import bytes
import neighbors { Epoch, Layout, Message, Plan, Saved, Step, Worker, WorkerId }
import ./measure { Rig, measure }

type BytesRig { layout: Layout, workers: List<Worker>, epoch: Epoch = 0 }

BytesRig is Rig {
  fn save(edit self, id: WorkerId, step: Step, take state: List<u8>) {
    @workers[id].save(step, state)
  }

  fn settle(edit self) {
    var network = Deque<List<u8>>()
    for edit worker in @workers { send_all(edit worker, edit network) }
    while network.pop_front() is some(sent) {
      message = bytes.try_decode<Message>(sent) else panic("a message can be decoded")
      edit worker = @workers[message.to]
      worker.receive(message)
      send_all(edit worker, edit network)
    }
  }

  fn kill(edit self) -> Int {
    @epoch += 1
    var lost = 0
    for id, edit worker in @workers {
      if @layout.machine_of(id) != @layout.machine_of(0) { continue }
      lost += worker.bytes_held()
      worker = Worker.spare(@layout, id, @epoch)
    }

    lost
  }

  fn begin_recovery(edit self) {
    plan = Plan.new(@layout, List.filled_by(@workers.size, id => @workers[id].halt(@epoch)))
    for edit worker in @workers { worker.recover(plan) }
  }

  fn resume(edit self, id: WorkerId) -> Saved? { @workers[id].resume() }
}

fn send_all(edit worker: Worker, edit network: Deque<List<u8>>) {
  while worker.next_message() is some(message) { network.push_back(bytes.encode(message)) }
}

fn main() -> u8 {
  measure("as_bytes", checkpoints: 3, deaths: 1, machines => {
    layout = Layout.new(machines)
    BytesRig { layout, workers: List.filled_by(machines.size, id => Worker.new(layout, id)) }
  })
}
