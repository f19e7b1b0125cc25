part of figures

proof fn effects_cover_the_steps(all_steps: [Step]) {
  claim all_steps.sum(step => step.to - step.from)
    == Effect.all.sum(effect => shown_total(all_steps, effect))

  if all_steps.size > 0 { effects_cover_the_steps(all_steps[..all_steps.size - 1]) }
}
