// The terms that the package's claims are written in. They're never compiled.

part of promotion

// The step is one of the widenings, or one of a literal's adaptations.
pub spec fn Rules.declares(self, step: Widening) -> Bool {
  @widenings.has(step) or any literal in @literals { literal.declares(step) }
}

pub spec fn Literal.declares(self, step: Widening) -> Bool {
  step.from == @name and not step.is_lossy and (step.to == @default_kind or @adapts_to.has(step.to))
}

// The conversion uses only this table's steps, each starting where the last ended, and they lead
// from its first kind to its last. If the table is strict, none of them is lossy.
pub spec fn Table.allows(self, conversion: Conversion) -> Bool {
  steps = conversion.steps
  if steps.size == 0 { return conversion.from == conversion.to }
  steps[0].from == conversion.from
    and steps[steps.size - 1].to == conversion.to
    and (every at in 1..steps.size { steps[at].from == steps[at - 1].to })
    and every step in steps {
      @steps.has(step) and not (@mode == :strict and step.is_lossy)
    }
}

// Both are kinds of this table, and it allows some conversion from one to the other.
pub spec fn Table.widens(self, from: Str, to: Str) -> Bool {
  @numbers.get(from) is some(a) and @numbers.get(to) is some(b) and @order.reaches(a, b)
}
