// Ties the table's names to the numbers that its order works with.

part of promotion

// The exits are the same steps as the widenings, with numbers for their names.
spec fn are_numbered(
  widenings: [Widening],
  exits: [List<Step>],
  kinds: [Text],
  numbers: Map<Text, Size>,
) -> Bool {
  exits.size == kinds.size
    and (every widening in widenings {
      numbers.get(widening.from) is some(from)
        and from < exits.size
        and any step in exits[from] { is_named(step, widening, kinds) }
    })
    and every from in 0..exits.size {
      every step in exits[from] {
        any widening in widenings { is_named(step, widening, kinds) }
      }
    }
}

spec fn is_named(step: Step, widening: Widening, kinds: [Text]) -> Bool {
  step.to < kinds.size
    and kinds[step.from] == widening.from
    and kinds[step.to] == widening.to
    and step.is_lossy == widening.is_lossy
}
