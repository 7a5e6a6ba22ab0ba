// Facts about chains of needs, for the search for groups and for those who use it.
part of groups

spec fn members_before(drivers: [Driver], at: Int, end: Int) -> [Int] {
  range_list(0, end).filter(member => is_in_group(drivers, at, member))
}

spec fn are_dependents(dependents: [List<Int>], drivers: [Driver]) -> Bool {
  dependents.size == drivers.size
    and (every at in 0..drivers.size {
      every other in dependents[at] {
        0 <= other < drivers.size and drivers[other].needed_names().has(drivers[at].name)
      }
    })
    and every at in 0..drivers.size {
      every other in 0..drivers.size {
        if drivers[other].needed_names().has(drivers[at].name) { dependents[at].has(other) }
      }
    }
}

spec fn grow_with_dependents(groups: [Group], dependents: [List<Int>]) -> Bool {
  groups.size == dependents.size and every at in 0..groups.size {
    every other in dependents[at] {
      0 <= other < groups.size and groups[at].size <= groups[other].size
    }
  }
}

proof fn joins_dependent(drivers: [Driver], dependent: Int, at: Int, member: Int) {
  require 0 <= dependent < drivers.size and is_in_group(drivers, at, member)
  require drivers[dependent].needed_names().has(drivers[at].name)
  claim is_in_group(drivers, dependent, member)

  if member == at {
    has_chain(drivers, Steps { count: 1 }, drivers[dependent], drivers[member])
  } else {
    prove every steps: Steps {
      if needs_within(drivers, steps.count, drivers[at], drivers[member]) {
        depends_on(drivers, drivers[dependent], drivers[member])
      }
    } by {
      has_chain(drivers, Steps { count: steps.count + 1 }, drivers[dependent], drivers[member])
    }
  }
}

proof fn has_chain(drivers: [Driver], steps: Steps, driver: Driver, other: Driver) {
  require needs_within(drivers, steps.count, driver, other)
  claim depends_on(drivers, driver, other)
}

spec fn passes_to_dependents(drivers: [Driver], marks: [Bool]) -> Bool {
  marks.size == drivers.size and every at in 0..drivers.size {
    every other in 0..drivers.size {
      if marks[at] and drivers[other].needed_names().has(drivers[at].name) { marks[other] }
    }
  }
}

proof fn reaches_within(drivers: [Driver], member: Int, marks: [Bool], steps: Int) {
  require passes_to_dependents(drivers, marks), 0 <= member < drivers.size, marks[member]
  decreases steps
  claim every at in 0..drivers.size {
    if needs_within(drivers, steps, drivers[at], drivers[member]) { marks[at] }
  }

  if steps > 0 { reaches_within(drivers, member, marks, steps - 1) }
}

proof fn reaches_every_group(drivers: [Driver], member: Int, marks: [Bool]) {
  require passes_to_dependents(drivers, marks), 0 <= member < drivers.size, marks[member]
  claim every at in 0..drivers.size {
    if is_in_group(drivers, at, member) { marks[at] }
  }

  prove every steps: Steps {
    every at in 0..drivers.size {
      if needs_within(drivers, steps.count, drivers[at], drivers[member]) { marks[at] }
    }
  } by {
    reaches_within(drivers, member, marks, steps.count)
  }
}

pub proof fn has_members(drivers: [Driver], at: Int) {
  claim every member in group_of(drivers, at) { is_in_group(drivers, at, member) }
  claim every member in 0..drivers.size {
    if is_in_group(drivers, at, member) { group_of(drivers, at).has(member) }
  }

  claim group_of(drivers, at).size <= drivers.size
  claim every later in 0..group_of(drivers, at).size {
    every earlier in 0..later {
      group_of(drivers, at)[earlier] < group_of(drivers, at)[later]
    }
  }
}

pub proof fn has_inner_groups(drivers: [Driver], outer: Int, inner: Int) {
  require is_in_group(drivers, outer, inner)
  claim every member in 0..drivers.size {
    if is_in_group(drivers, inner, member) { is_in_group(drivers, outer, member) }
  }

  prove every member in 0..drivers.size {
    if is_in_group(drivers, inner, member) { is_in_group(drivers, outer, member) }
  } by {
    marks = range_list(0, drivers.size).map(at => is_in_group(drivers, at, member))
    prove every at in 0..drivers.size {
      every other in 0..drivers.size {
        if marks[at] and drivers[other].needed_names().has(drivers[at].name) { marks[other] }
      }
    } by {
      joins_dependent(drivers, other, at, member)
    }

    reaches_every_group(drivers, inner, marks)
  }
}

pub proof fn has_direct_needs(drivers: [Driver], at: Int, member: Int) {
  require 0 <= at < drivers.size and 0 <= member < drivers.size
  require drivers[at].needed_names().has(drivers[member].name)
  claim is_in_group(drivers, at, member)

  joins_dependent(drivers, at, member, member)
}

pub proof fn are_single_without_needs(drivers: [Driver]) {
  require drivers.sum(driver => driver.needed_names().size) <= 0
  claim every at in 0..drivers.size {
    every member in 0..drivers.size { is_in_group(drivers, at, member) == (at == member) }
  }

  claim every at in 0..drivers.size { group_of(drivers, at).size <= 1 }
}

proof fn keeps_chains(a: [Driver], b: [Driver], steps: Int, other: Driver) {
  require every driver in a {
    any same in b { identical(same, driver) }
  }

  decreases steps
  claim every driver in a {
    if needs_within(a, steps, driver, other) { needs_within(b, steps, driver, other) }
  }

  if steps > 0 { keeps_chains(a, b, steps - 1, other) }
}

proof fn keeps_depending(a: [Driver], b: [Driver], at: Int, other: Driver) {
  require every driver in a {
    any same in b { identical(same, driver) }
  }

  require 0 <= at < a.size
  claim if depends_on(a, a[at], other) { depends_on(b, a[at], other) }

  prove every steps: Steps {
    if needs_within(a, steps.count, a[at], other) { depends_on(b, a[at], other) }
  } by {
    keeps_chains(a, b, steps.count, other)
  }
}

pub proof fn order_makes_no_conflict(sorted: [Driver], listed: [Driver]) {
  require is_permutation(sorted, listed), are_free_of_conflicts(listed)
  claim are_free_of_conflicts(sorted)

  prove every at in 0..sorted.size {
    every a in 0..sorted.size {
      every b in 0..sorted.size {
        if is_in_group(sorted, at, a) and is_in_group(sorted, at, b) {
          not sorted[a].conflicts.has(sorted[b].name)
        }
      }
    }
  } by {
    keeps_depending(sorted, listed, at, sorted[a])
    keeps_depending(sorted, listed, at, sorted[b])
  }
}
