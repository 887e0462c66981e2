// What's known of the scheduler while it works.

part of delay

// Whether each plan to move a step names one that only calculates, or reads a pixel's input.
spec fn are_plans_for(plans: [Plan], ssa: Ssa, flow: Flow) -> Bool {
  plans.size == ssa.origins.size and every made in plans {
    if made.can_wait or made.timing is :at_each_use {
      made.block < flow.blocks.size
        and ssa.steps.items.get(made.step) is some(step)
        and step.op.kind is :calculation | :per_pixel
    }
  }
}

spec fn Scheduler.is_sound(self, ssa: Ssa, flow: Flow) -> Bool {
  ssa.fits(flow)
    and are_plans_for(@plans, ssa, flow)
    and ssa.origins.is_prefix_of(@delayed.origins)
    and @delayed.has_sound_values(flow)
    and @delayed.merge_inputs.size == ssa.merge_inputs.size
    and every step in @ready { ssa.is_sound_step(step, flow) }
    and every step in @rereads { @delayed.is_sound_step(step, flow) }
    and every step in @backward.items { @delayed.is_sound_step(step, flow) }
}

// A step only becomes ready when one of its reads is placed.
spec fn Scheduler.work_left(self) -> Int { @ready.size + @plans.sum(made => made.reads_left) }
