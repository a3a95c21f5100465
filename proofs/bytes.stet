// Why every share and every parcel of a Job is right for the states that were saved.

part of proved

// All of a Job that the bytes in its shares and messages depend on.
spec data Scene { layout: Layout, workers: List<Worker>, saved: History, progress: Progress }

spec fn Scene.with_worker(self, id: Int, worker: Worker) -> Scene {
  require 0 <= id < @workers.size

  Scene { ..self, workers: @workers.with_item_at(id, worker) }
}

// Returns what a worker's group last saved for a step.
spec fn stripes_of(layout: Layout, saved: History, id: Int, step: Step) -> Stripes {
  opaque

  claim result.states.size == layout.group_of(id).size
  claim every position, member in layout.group_of(id) {
    result.states[position] == (saved.get((member.worker, step)) else [])
  }

  Stripes { states: layout.group_of(id).map(member => saved.get((member.worker, step)) else []) }
}

spec fn Scene.stripes(self, id: Int, step: Step) -> Stripes {
  stripes_of(@layout, @saved, id, step)
}

// Whether a worker has saved a step, and can't save it again before the next round is decided.
spec fn Scene.is_fixed(self, id: Int, step: Step) -> Bool {
  @workers.get(id) is some(worker)
    and @saved.has((worker.id, step))
    and (not is_newer(:step(step), @progress.point)
      or @progress.is_rebuilding()
      or worker.round.number > @progress.decided)
}

spec fn Scene.is_group_fixed(self, id: Int, step: Step) -> Bool {
  every member in @layout.group_of(id) { @is_fixed(member.worker, step) }
}

spec fn Scene.is_right_share(self, id: Int, share: Checkpoint?) -> Bool {
  if share is some(kept) {
    kept.place.position == @layout.position_of(id)
      and kept.agrees_with(@stripes(id, kept.step))
      and (kept.is_from_parity or @is_fixed(id, kept.step))
      and (kept.state_sizes is none or @is_group_fixed(id, kept.step))
  }
}

spec fn Scene.has_right_shares(self) -> Bool {
  every id, worker in @workers {
    @is_right_share(id, worker.completed) and @is_right_share(id, worker.pending)
  }
}

// Whether no member of a worker's group is lost, other than the one at this position.
spec fn Scene.is_whole_but_for(self, id: Int, position: Int) -> Bool {
  every other, member in @layout.group_of(id) {
    other == position or (@workers.get(member.worker) is some(worker) and not is_lost(worker))
  }
}

// Whether a roll call or a parcel carries what it should when it gets to where it's going.
spec fn Scene.is_right_message(self, message: Message) -> Bool {
  opaque

  if not is_open(message, @progress) { return true }
  asker = asker_of(message.body) else return true
  :step(step) = message.round.point else return false
  0 <= asker < @layout.group_of(message.to).size
    and (not @progress.is_rebuilding() or @is_whole_but_for(message.to, asker))
    and match message.body {
      :roll_call(call) => @is_right_roll_call(message.to, step, call)
      :parcel(parcel) => @is_right_parcel(message.to, step, parcel)
      :finished(_) | :commit => true
    }
}

spec fn Scene.is_right_roll_call(self, to: Int, step: Step, call: RollCall) -> Bool {
  group = @layout.group_of(to)
  holder = @layout.position_of(to)
  every position, member in group {
    // In a recovery, the first member that it passes knows every size.
    if has_passed(call.asker, holder, position)
        or (@progress.is_rebuilding() and holder != next_position(call.asker, group.size)) {
      @is_fixed(member.worker, step)
        and call.sizes.get(position) == @stripes(to, step).states[position].size
    }
  }
}

spec fn Scene.is_right_parcel(self, to: Int, step: Step, parcel: Parcel) -> Bool {
  slice = parcel.slice
  @is_group_fixed(to, step)
    and (@progress.is_rebuilding() or slice.stripe == parcel.asker)
    and every at in 0..slice.span.size() {
      (parcel.sum.get(at) else 0) == @stripes(to, step)
        .gathered(parcel.asker, @layout.position_of(to), slice.stripe, slice.span.start + at)
    }
}

spec fn has_passed(asker: Int, holder: Int, position: Int) -> Bool {
  if holder > asker { asker < position < holder } else { position > asker or position < holder }
}

// While a checkpoint is being rebuilt, no group has two members that are lost.
spec fn Scene.can_be_rebuilt(self) -> Bool {
  every id, worker in @workers {
    if is_lost(worker) { @is_whole_but_for(id, @layout.position_of(id)) }
  }
}

// Whether every state that was fixed is still fixed, with the same bytes.
spec fn keeps_states(before: Scene, after: Scene) -> Bool {
  identical(after.layout, before.layout) and every id: WorkerId {
    every step: Step {
      if before.is_fixed(id, step) {
        after.is_fixed(id, step) and after.saved.get((id, step)) == before.saved.get((id, step))
      }
    }
  }
}

// The same, with no round decided and nobody newly lost.
spec fn moves_on(before: Scene, after: Scene) -> Bool {
  keeps_states(before, after)
    and after.progress == before.progress
    and after.workers.size == before.workers.size
    and every id, worker in after.workers {
      if is_lost(worker) { is_lost(before.workers[id]) }
    }
}

proof fn stripes_stay(before: Scene, after: Scene, id: Int, step: Step) {
  require keeps_states(before, after) and before.is_group_fixed(id, step)
  claim after.is_group_fixed(id, step) and after.stripes(id, step) == before.stripes(id, step)
}

proof fn message_stays_right(before: Scene, after: Scene, message: Message) {
  require moves_on(before, after) and before.is_right_message(message)
  claim after.is_right_message(message)

  if message.round.point is :step(step) and before.is_group_fixed(message.to, step) {
    stripes_stay(before, after, message.to, step)
  }
}

// What's known of a worker that handles a roll call or a parcel of the open round.
spec fn is_handling(scene: Scene, plan: Plan?, message: Message, after: Worker) -> Bool {
  have_their_roles(scene.layout, scene.workers)
    and scene.workers.get(message.to) is some(worker)
    and is_in_step(worker, plan, scene.progress)
    and scene.is_right_share(message.to, newest_share(worker))
    and scene.is_right_message(message)
    and may_become(worker, message, after)
}

// What has been all the way around a group is just what its asker was missing.
proof fn filled_share_is_right(scene: Scene, plan: Plan?, message: Message, after: Worker) {
  require is_handling(scene, plan, message, after)
  require is_listening(scene.workers[message.to], message)
    and is_filled_further(scene.workers[message.to], message.body, after)
  claim scene.is_right_share(message.to, after.pending)
  claim after.pending is some(share) and scene.is_group_fixed(message.to, share.step)

  worker = scene.workers[message.to]
  if worker.pending is some(share) {
    stripes = scene.stripes(message.to, share.step)
    if message.body is :parcel(parcel) {
      prove every at in 0..parcel.slice.span.size() {
        (parcel.sum.get(at) else 0)
          == stripes.byte(parcel.asker, parcel.slice.stripe, parcel.slice.span.start + at)
      } by {
        the_rest_give_a_lost_part(
          stripes,
          parcel.asker,
          parcel.slice.stripe,
          parcel.slice.span.start + at,
        )
      }
    }
  }
}

// What was right when it reached one member is right when it reaches the next.
proof fn reply_is_right(
  scene: Scene,
  plan: Plan?,
  message: Message,
  after: Worker,
  reply: Message,
) {
  require is_handling(scene, plan, message, after)
  require may_reply(scene.workers[message.to], message, after, reply)
  claim scene.is_right_message(reply)

  worker = scene.workers[message.to]
  position = worker.role.place.position
  unfold scene.is_right_message(message)
  if is_open(reply, scene.progress)
      and asker_of(reply.body) is some(asker)
      and message.round.point is :step(step) {
    stripes = scene.stripes(message.to, step)
    neighbors_share_a_group(
      scene.layout,
      message.to,
      next_position(position, worker.role.place.members),
    )
    prove scene.layout.group_of(reply.to) == scene.layout.group_of(message.to)
    prove scene.layout.position_of(reply.to) == next_position(position, worker.role.place.members)
    prove newest_share(worker) is some(share) and share.step == step and share.agrees_with(stripes)
    prove if asker != position and scene.progress.is_rebuilding() {
      newest_share(worker) is some(share) and share.is_complete()
    }

    if reply.body is :parcel(parcel) {
      slice = parcel.slice
      prove every at in 0..slice.span.size() {
        (parcel.sum.get(at) else 0) == stripes.gathered(
          asker,
          next_position(position, worker.role.place.members),
          slice.stripe,
          slice.span.start + at,
        )
      } by {
        gathering_goes_around(stripes, asker, position, slice.stripe, slice.span.start + at)
      }
    }
  }
}

// Every share, and every message in flight, is right.
spec fn Scene.is_right(self, network: [Message]) -> Bool {
  @has_right_shares() and every message: Message {
    if is_in_flight(network, @workers, message) { @is_right_message(message) }
  }
}

// Nothing that was right goes wrong just because the job moves on.
proof fn all_stays_right(before: Scene, after: Scene) {
  require moves_on(before, after) and before.workers.size == before.layout.worker_count()
  claim every id, worker in before.workers {
    (if before.is_right_share(id, worker.completed) { after.is_right_share(id, worker.completed) })
      and if before.is_right_share(id, worker.pending) { after.is_right_share(id, worker.pending) }
  }

  claim every message: Message {
    if before.is_right_message(message) { after.is_right_message(message) }
  } by {
    message_stays_right(before, after, message)
  }

  claim if before.can_be_rebuilt() { after.can_be_rebuilt() }
}

proof fn delivery_keeps_it_right(
  before: Scene,
  plan: Plan?,
  network: [Message],
  message: Message,
  worker: Worker,
) {
  spec after = before.with_worker(message.to, worker)

  require message.to < before.workers.size and network.has(message)
  require have_their_roles(before.layout, before.workers)
    and is_in_step(before.workers[message.to], plan, before.progress)
  require before.is_right(network) and has_handled(before.workers[message.to], message, worker)

  claim after.is_right(network)
  claim if before.can_be_rebuilt() { after.can_be_rebuilt() }

  was = before.workers[message.to]
  prove is_handling(before, plan, message, worker)
  all_stays_right(before, after)
  if is_listening(was, message) and is_filled_further(was, message.body, worker) {
    filled_share_is_right(before, plan, message, worker)
  }

  prove every reply: Message {
    if may_reply(was, message, worker, reply) { before.is_right_message(reply) }
  } by {
    reply_is_right(before, plan, message, worker, reply)
  }
}

// Once a round is decided, every share is of its point or an older one, and no message is open.
proof fn deciding_keeps_it_right(
  before: Scene,
  plan: Plan?,
  network: [Message],
  progress: Progress,
) {
  spec after = Scene { ..before, progress }

  require have_their_roles(before.layout, before.workers)
    and are_in_step(before.workers, plan, progress)
  require before.is_right(network)
  require every worker in before.workers { worker.round.number == progress.decided }
  require every message: Message {
    if is_in_flight(network, before.workers, message) { not is_open(message, progress) }
  }

  claim after.is_right(network)
}

// Nothing depends yet on what an idle worker has for a step that it may save.
proof fn saving_keeps_it_right(
  before: Scene,
  plan: Plan?,
  network: [Message],
  id: WorkerId,
  step: Step,
  after: Scene,
) {
  require id < before.workers.size and after.workers.size == before.workers.size
  require have_their_roles(before.layout, before.workers)
    and is_in_step(before.workers[id], plan, before.progress)
  require before.is_right(network) and before.workers[id].status == :idle
  require if before.workers[id].completed is some(last) { step > last.step }
  require identical(after, Scene {
    ..before.with_worker(id, after.workers[id]),
    saved: after.saved,
  })

  require after.saved.get((id, step)) is some(state)
    and has_saved(before.workers[id], step, state, after.workers[id])
  require every key: (WorkerId, Step) {
    key == (id, step) or after.saved.get(key) == before.saved.get(key)
  }

  claim after.is_right(network)

  worker = after.workers[id]

  // The one entry of the history that changes wasn't fixed.
  prove not before.is_fixed(id, step) and after.is_fixed(id, step)
  prove moves_on(before, after)
  all_stays_right(before, after)
  prove after.is_right_share(id, worker.pending)
  prove after.has_right_shares()
}

// A worker that takes a plan keeps or drops its shares, or starts an empty one.
proof fn plan_keeps_it_right(
  before: Scene,
  network: [Message],
  id: WorkerId,
  point: Point,
  worker: Worker,
) {
  spec after = before.with_worker(id, worker)

  require id < before.workers.size and have_their_roles(before.layout, before.workers)
  require before.is_right(network) and (point == :start or before.can_be_rebuilt())
  require has_taken_plan(before.workers[id], point, worker)
    and (is_lost(before.workers[id]) or holds(before.workers[id], point))

  claim after.is_right(network)
  claim point == :start or after.can_be_rebuilt()

  all_stays_right(before, after)
  if worker.pending is some(share) { unfold share.agrees_with(after.stripes(id, share.step)) }
}

// What a worker sends again sets out just as the first copy did.
proof fn copy_is_right(scene: Scene, plan: Plan?, id: WorkerId, message: Message) {
  require id < scene.workers.size and have_their_roles(scene.layout, scene.workers)
  require is_in_step(scene.workers[id], plan, scene.progress)
    and scene.is_right_share(id, scene.workers[id].pending)
  require if plan is not none
      and scene.progress.is_rebuilding()
      and scene.progress.point != :start {
    scene.can_be_rebuilt()
  }

  require may_send_again(scene.workers[id], message)
  claim scene.is_right_message(message)

  worker = scene.workers[id]
  position = worker.role.place.position
  next = next_position(position, worker.role.place.members)
  if asker_of(message.body) is not none and worker.pending is some(share) {
    neighbors_share_a_group(scene.layout, id, next)
    prove scene.layout.group_of(message.to) == scene.layout.group_of(id)
    prove scene.layout.position_of(message.to) == next
    if message.body is :parcel(parcel) {
      stripes = scene.stripes(id, share.step)
      slice = parcel.slice
      prove every at in 0..slice.span.size() {
        stripes.gathered(position, next, slice.stripe, slice.span.start + at) == 0
      } by {
        gathering_goes_around(stripes, position, position, slice.stripe, slice.span.start + at)
      }
    }
  }
}

proof fn trying_keeps_it_right(
  before: Scene,
  plan: Plan?,
  network: [Message],
  id: WorkerId,
  worker: Worker,
) {
  spec after = before.with_worker(id, worker)

  require id < before.workers.size and have_their_roles(before.layout, before.workers)
  require is_in_step(before.workers[id], plan, before.progress)
  require if plan is not none
      and before.progress.is_rebuilding()
      and before.progress.point != :start {
    before.can_be_rebuilt()
  }

  require before.is_right(network) and has_tried(before.workers[id], worker)

  claim after.is_right(network)
  claim if before.can_be_rebuilt() { after.can_be_rebuilt() }

  all_stays_right(before, after)
  prove every message: Message {
    if may_send_again(before.workers[id], message) { before.is_right_message(message) }
  } by {
    copy_is_right(before, plan, id, message)
  }
}

// For a step that changes no worker's shares and sends nothing new.
proof fn nothing_else_matters(before: Scene, network: [Message], id: WorkerId, worker: Worker) {
  spec after = before.with_worker(id, worker)
  spec was = before.workers[id]

  require id < before.workers.size
    and before.workers.size == before.layout.worker_count()
    and before.is_right(network)
  require worker.id == was.id
    and worker.round == was.round
    and worker.is_new_spare == was.is_new_spare
  require identical(worker.completed, was.completed) and identical(worker.pending, was.pending)

  claim after.has_right_shares()
  claim every message: Message {
    if is_in_flight(network, before.workers, message) { after.is_right_message(message) }
  }

  claim if before.can_be_rebuilt() { after.can_be_rebuilt() }

  all_stays_right(before, after)
}

// Once a recovery is decided, and until someone saves again, nothing depends on a later step.
proof fn forgetting_keeps_it_right(before: Scene, network: [Message], saved: History) {
  spec after = Scene { ..before, saved }

  require have_their_roles(before.layout, before.workers) and before.is_right(network)
  require not before.progress.is_rebuilding()
  require every worker in before.workers { worker.round.number <= before.progress.decided }
  require every key: (WorkerId, Step) {
    is_newer(:step(key.1), before.progress.point) or saved.get(key) == before.saved.get(key)
  }

  claim after.is_right(network)

  all_stays_right(before, after)
}

// A failure changes no survivor's shares, and leaves no message open.
proof fn halting_keeps_it_right(before: Scene, network: [Message], dead: [WorkerId], after: Scene) {
  require have_their_roles(before.layout, before.workers) and before.is_right(network)
  require identical(after.layout, before.layout) and identical(after.saved, before.saved)
  require after.progress.is_rebuilding() and after.workers.size == before.workers.size
  require every id, worker in after.workers {
    is_halted_from(before.workers[id], dead.has(id), after.progress.epoch, worker)
  }

  require every message in network { not is_open(message, after.progress) }
  claim after.is_right(network)
}

// No share or message depends on which machine a worker is on.
proof fn moving_keeps_it_right(before: Scene, network: [Message], layout: Layout) {
  spec after = Scene { ..before, layout }

  require have_same_groups(before.layout, layout) and before.is_right(network)

  claim after.is_right(network)
  claim if before.can_be_rebuilt() { after.can_be_rebuilt() }

  prove every id: Int {
    every step: Step {
      after.stripes(id, step) == before.stripes(id, step)
        and after.is_group_fixed(id, step) == before.is_group_fixed(id, step)
    }
  }

  prove every message: Message {
    if before.is_right_message(message) { after.is_right_message(message) }
  }
}

proof fn a_plan_can_be_carried_out(scene: Scene, reports: [Report]) {
  require have_their_roles(scene.layout, scene.workers) and can_rebuild(scene.layout, reports)
  require reports.size == scene.workers.size
    and every id, worker in scene.workers { is_report_of(reports[id], worker) }
  claim scene.can_be_rebuilt()
}
