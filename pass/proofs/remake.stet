// What's known of the plans, and of the remaker while it works.

part of remake

// The part of `fits` that planning needs, which has nothing to do with the flow.
spec fn can_be_planned(draft: Draft) -> Bool {
  draft.banks.size == draft.ssa.origins.size and every step in draft.ssa.steps.items {
    every operand in step.operands { operand < draft.banks.size }
      and if step.op.has_result() { zero < step.result < draft.banks.size }
  }
}

// Whether each value has a plan, and each plan to move one names a step. Steps that have no result
// look up the plan for `zero`, so they stay in place.
spec fn are_plans_for(plans: [Plan], ssa: Ssa) -> Bool {
  plans.size == ssa.origins.size and plans[zero].timing is :in_place and every planned in plans {
    planned.timing is :in_place or planned.step < ssa.steps.items.size
  }
}

spec fn Remaker.is_sound(self, ssa: Ssa, flow: Flow) -> Bool {
  @draft.grows_from(ssa, flow)
    and are_plans_for(@plans, ssa)
    and @latest.size == @plans.size
    and every making in @latest { making.value < @draft.banks.size }
    and every step in @waiting { @can_place(step, flow) }
}

spec fn Remaker.can_place(self, step: Step, flow: Flow) -> Bool {
  @draft.ssa.is_sound_step(step, flow) and step.result < @plans.size
}

// Whether it's sound, and still in the block that it was in.
spec fn Remaker.goes_on(self, before: Remaker, ssa: Ssa, flow: Flow) -> Bool {
  @is_sound(ssa, flow) and @draft.ssa.steps.count() == before.draft.ssa.steps.count()
}
