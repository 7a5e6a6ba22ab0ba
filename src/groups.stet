// A driver's group is itself and all that it needs, directly or through others.
part proofs/groups

import bitset { BitSet }
import ./manifest { Driver }
import ./mentions

// The positions of its members in the list of drivers, in ascending order.
pub type Group = List<Int>

// Whether `driver` needs `other` by a chain of at most this many needs.
spec fn needs_within(drivers: [Driver], steps: Int, driver: Driver, other: Driver) -> Bool {
  decreases steps

  steps > 0 and any next in drivers {
    driver.needed_names().has(next.name)
      and (next == other or needs_within(drivers, steps - 1, next, other))
  }
}

spec data Steps { count: Int }

pub spec fn depends_on(drivers: [Driver], driver: Driver, other: Driver) -> Bool {
  any steps: Steps { needs_within(drivers, steps.count, driver, other) }
}

// `at` and `member` are positions in the list.
pub spec fn is_in_group(drivers: [Driver], at: Int, member: Int) -> Bool {
  0 <= at < drivers.size
    and 0 <= member < drivers.size
    and (member == at or depends_on(drivers, drivers[at], drivers[member]))
}

pub spec fn group_of(drivers: [Driver], at: Int) -> [Int] {
  range_list(0, drivers.size).filter(member => is_in_group(drivers, at, member))
}

// Returns each driver's group. One that has over `most` members is cut to that many.
//
// A search from each driver could follow the same thousands of needs each time. This goes the other
// way, from each member to the drivers that need it, and so follows each need at most `most` times.
pub fn find(drivers: [Driver], most: Size) -> List<Group> {
  claim result.size == drivers.size
  claim every at in 0..drivers.size { result[at] == group_of(drivers, at).first_items(most) }

  dependents = mentions.positions_naming_each(drivers, drivers.map(driver => driver.needed_names()))
  var groups = List.filled(drivers.size, List<Int>())
  for member in 0..drivers.size {
    invariant groups.size == drivers.size
    invariant every at in 0..drivers.size {
      every each in groups[at] { each < member }
    }

    invariant grow_with_dependents(groups, dependents)
    invariant every at in 0..drivers.size {
      groups[at] == members_before(drivers, at, member).first_items(most)
    }

    add_member(edit groups, member, dependents, most, proof_only(drivers))
  }

  groups
}

// It can stop at a full group, since the groups of that driver's dependents are full too.
fn add_member(
  edit groups: List<Group>,
  member: Int,
  dependents: [List<Int>],
  most: Size,
  drivers: ProofOnly<[Driver]>,
) {
  proved require are_dependents(dependents, drivers) and grow_with_dependents(groups, dependents)
  proved require 0 <= member < groups.size
  proved require every at in 0..groups.size {
    every each in groups[at] { each < member }
  }

  claim groups.size == old groups.size
  claim every at in 0..groups.size {
    if is_in_group(drivers, at, member) and (old groups)[at].size < most {
      groups[at] == (old groups)[at] + [member]
    } else {
      groups[at] == (old groups)[at]
    }
  }

  spec before = groups
  var waiting: List<Int> = [member]
  while waiting.pop() is some(at) {
    invariant every each in waiting { is_in_group(drivers, each, member) }
    invariant every each in 0..groups.size {
      groups[each] == before[each]
        or (groups[each] == before[each] + [member]
          and before[each].size < most
          and is_in_group(drivers, each, member))
    }

    invariant waiting.has(member)
      or before[member].size >= most
      or groups[member].size > before[member].size
    invariant every each in 0..groups.size {
      if groups[each].size > before[each].size {
        every other in dependents[each] {
          waiting.has(other)
            or before[other].size >= most
            or groups[other].size > before[other].size
        }
      }
    }

    if groups[at].size >= most or groups[at].last() == member { continue }
    groups[at].push(member)
    prove every other in dependents[at] { is_in_group(drivers, other, member) } by {
      joins_dependent(drivers, other, at, member)
    }

    waiting.extend(dependents[at])
  }

  proof reaches_every_group(
    drivers,
    member,
    range_list(0, groups.size)
      .map(each => before[each].size >= most or groups[each].size > before[each].size),
  )
}

// For each driver, returns whether it's in another's group.
pub fn needed(groups: [Group]) -> List<Bool> {
  claim result.size == groups.size
  claim every at, group in groups {
    every member in group {
      member == at or (0 <= member < groups.size and result[member])
    }
  }

  var is_needed = List.filled(groups.size, false)
  for at, group in groups {
    for member in group {
      if member != at { is_needed[member] = true }
    }
  }

  is_needed
}

pub spec fn are_free_of_conflicts(drivers: [Driver]) -> Bool {
  every at in 0..drivers.size {
    every a in 0..drivers.size {
      every b in 0..drivers.size {
        if is_in_group(drivers, at, a) and is_in_group(drivers, at, b) {
          not drivers[a].conflicts.has(drivers[b].name)
        }
      }
    }
  }
}

// The group at `at` has both `declarer` and `rival`, which is among the declarer's conflicts.
pub data Clash { at: Int, declarer: Int, rival: Int }

pub spec fn is_clash(
  drivers: [Driver],
  groups: [Group],
  at: Int,
  declarer: Int,
  rival: Int,
) -> Bool {
  0 <= at < groups.size
    and 0 <= declarer < drivers.size
    and 0 <= rival < drivers.size
    and groups[at].has(declarer)
    and groups[at].has(rival)
    and drivers[declarer].conflicts.has(drivers[rival].name)
}

// Finds the first group that has two drivers which conflict.
//
// Thousands of groups may share the drivers that declare most of the conflicts. So this visits each
// conflict once, and compares the sets of groups that its two drivers are in.
pub fn first_clash(drivers: [Driver], groups: [Group]) -> Clash? {
  require groups.size == drivers.size
  claim if result is some(clash) {
    is_clash(drivers, groups, clash.at, clash.declarer, clash.rival)
  }

  claim if result is none {
    every at in 0..groups.size {
      every a in 0..drivers.size {
        every b in 0..drivers.size { not is_clash(drivers, groups, at, a, b) }
      }
    }
  }

  holders = holders_of_each(groups)
  conflicts = drivers.map(driver => driver.conflicts[..])
  var first: Clash? = none
  for rival, declarers in mentions.positions_naming_each(drivers, conflicts) {
    invariant if first is none {
      every at in 0..groups.size {
        every a in 0..drivers.size {
          every b in 0..rival { not is_clash(drivers, groups, at, a, b) }
        }
      }
    }

    spec was_none = first is none
    for done, declarer in declarers {
      invariant if first is some(clash) {
        is_clash(drivers, groups, clash.at, clash.declarer, clash.rival)
      }

      invariant if first is none {
        was_none and every at in 0..groups.size {
          every a in declarers[..done] { not is_clash(drivers, groups, at, a, rival) }
        }
      }

      at = least_shared(holders[declarer], holders[rival]) else continue
      if first is some(earlier) and earlier.at <= at { continue }
      first = Clash { at, declarer, rival }
    }
  }

  first
}

// For each driver, returns the groups that it's in.
fn holders_of_each(groups: [Group]) -> List<BitSet> {
  claim result.size == groups.size
  claim every member in 0..groups.size {
    every at: Int {
      result[member].has(at) == (0 <= at < groups.size and groups[at].has(member))
    }
  }

  var holders = List.filled(groups.size, BitSet.new())
  for at, group in groups {
    for done, member in group {
      invariant every other in 0..groups.size {
        every each: Int {
          holders[other].has(each)
            == ((0 <= each < at and groups[each].has(other))
              or (each == at and group[..done].has(other)))
        }
      }

      holders[member].add(at)
    }
  }

  holders
}

fn least_shared(a: BitSet, b: BitSet) -> Size? {
  claim match result {
    some(n) => a.has(n) and b.has(n)
    none => every n: Size { not (a.has(n) and b.has(n)) }
  }

  if not a.has_any(b) { return none }
  var both = copy a
  both.retain_all(b)
  both.first_from(0)
}
