// Why a Job always gets a plan when no group has lost two members.

part of proved

proof fn a_plan_is_possible(before: Scene, dead: [WorkerId], after: Scene, reports: [Report]) {
  spec point = before.progress.point

  require have_their_roles(before.layout, before.workers)
    and loses_one_at_most(before.layout, before.workers, dead)
  require every worker in before.workers { holds(worker, point) or is_lost(worker) }
  require after.workers.size == before.workers.size and reports.size == before.workers.size
  require every id, worker in after.workers {
    is_halted_from(before.workers[id], dead.has(id), after.progress.epoch, worker)
      and is_report_of(reports[id], worker)
  }

  claim can_rebuild(before.layout, reports) and survivors_hold(reports, point)
  claim any survivor in reports { survivor.held.has(point) }

  prove every group in before.layout.groups {
    group.count(member => has_nothing(reports, member.worker)) <= 1
  } by {
    one_at_most_has_nothing(group, reports)
  }
}

proof fn one_at_most_has_nothing(group: [Member], reports: [Report]) {
  require every j in 0..group.size {
    every i in 0..j {
      not (has_nothing(reports, group[i].worker) and has_nothing(reports, group[j].worker))
    }
  }

  claim group.count(member => has_nothing(reports, member.worker)) <= 1
}

proof fn a_machine_is_one_at_most(scene: Scene, plan: Plan?, dead: [WorkerId]) {
  require are_in_step(scene.workers, plan, scene.progress)
    and are_on_one_machine(scene.layout, dead)
  claim if every worker in scene.workers { worker.status is :idle | :saving | :resumable } {
    loses_one_at_most(scene.layout, scene.workers, dead)
  }
}
