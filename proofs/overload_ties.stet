// Why the overloads that are found for a tie are just the declared ones that are tied.

part of promotion

proof fn a_found_fit_is_minimal(
  table: Table,
  operator: Text,
  plans: [OverloadPlan],
  left: Size,
  right: Size,
  found: [OverloadPlan],
  at: Size,
  overload: Overload,
) {
  require are_plans_of(plans, operator, table.rules, table.kinds)
  require left < table.kinds.size, right < table.kinds.size
  require table.are_narrowest_fits(plans, left, right, found), at < found.size
  require is_plan_of(found[at], overload, operator, table.kinds)
  claim table.rules.overloads.has(overload)
  claim table.is_minimal_fit(overload, table.kinds[left], operator, table.kinds[right])

  prove every other in table.rules.overloads {
    if table.fits(other, table.kinds[left], operator, table.kinds[right])
        and table.is_narrower(other, overload) {
      other == overload
    }
  } by {
    if plans.first_where(each => is_plan_of(each, other, operator, table.kinds)) is some(plan) {
      no_fit_is_narrower(table, plans, left, right, found, at, plan)
    }
  }
}

proof fn a_minimal_fit_is_found(
  table: Table,
  operator: Text,
  plans: [OverloadPlan],
  left: Size,
  right: Size,
  found: [OverloadPlan],
  overload: Overload,
) {
  require are_plans_of(plans, operator, table.rules, table.kinds)
  require left < table.kinds.size, right < table.kinds.size
  require table.are_narrowest_fits(plans, left, right, found), table.rules.overloads.has(overload)
  require table.is_minimal_fit(overload, table.kinds[left], operator, table.kinds[right])
  claim any plan in found { is_plan_of(plan, overload, operator, table.kinds) }

  if plans.first_where(each => is_plan_of(each, overload, operator, table.kinds)) is some(plan) {
    prove table.spec_overload_fits(plan, left, right)
    if found.first_where(each => table.spec_is_narrower_overload(each, plan)) is some(narrow) {
      prove plans.has(narrow)
      if table.rules.overloads.first_where(each => is_plan_of(narrow, each, operator, table.kinds))
          is some(other) {
        prove other == overload
      }
    }
  }
}

proof fn a_tie_by_name(
  table: Table,
  operator: Text,
  plans: [OverloadPlan],
  left: Size,
  right: Size,
  found: [OverloadPlan],
  tied: [Overload],
) {
  require are_plans_of(plans, operator, table.rules, table.kinds)
  require left < table.kinds.size, right < table.kinds.size
  require table.are_narrowest_fits(plans, left, right, found),
    found.size >= 2,
    tied.size == found.size
  require every at in 0..found.size { is_plan_of(found[at], tied[at], operator, table.kinds) }
  claim table.are_tied_fits(tied, table.kinds[left], operator, table.kinds[right])

  prove every at in 0..tied.size {
    table.rules.overloads.has(tied[at])
      and table.is_minimal_fit(tied[at], table.kinds[left], operator, table.kinds[right])
  } by {
    a_found_fit_is_minimal(table, operator, plans, left, right, found, at, tied[at])
  }

  prove every overload in table.rules.overloads {
    if table.is_minimal_fit(overload, table.kinds[left], operator, table.kinds[right]) {
      tied.has(overload)
    }
  } by {
    a_minimal_fit_is_found(table, operator, plans, left, right, found, overload)
  }
}

proof fn a_tie_has_no_winner(
  table: Table,
  left: Text,
  operator: Text,
  right: Text,
  tied: [Overload],
) {
  spec reading = table.read_as(left, operator, right)

  require table.are_tied_fits(tied, reading.0, operator, reading.1)

  claim table.any_fits(reading.0, operator, reading.1)
  claim table.narrowest_fit(reading.0, operator, reading.1) is none

  prove table.is_minimal_fit(tied[0], reading.0, operator, reading.1)
  prove table.is_minimal_fit(tied[1], reading.0, operator, reading.1)
}
