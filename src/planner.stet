// Chooses the drivers for a partition.
//
// A higher-priority driver beats every combination of lower ones, so there's nothing to search for:
// go through the drivers from the highest down, and take each one whose group can join those taken
// so far.
//
// The terms in the claims are defined in specs/planner.stet.
part specs/planner, proofs/planner

import ./conflicts { are_in_conflict, Conflicts }
import ./groups { group_of, is_in_group }
import ./manifest { BlockSize, ByteCount, Driver, Manifest }

// `drivers` is in order of rank, and `outcomes` has one for each. A driver is known by its position
// there, which is also the number of its turn. Those named in `without` are excluded.
pub data Plan {
  partition_size: ByteCount,
  block_size: BlockSize,
  drivers: List<Driver>,
  without: List<Text>,
  outcomes: List<Outcome>,
  free: ByteCount,
}

// A driver that's chosen on another's turn was brought in by that one.
pub type Outcome = chosen(turn: Int) | left_out(Reason)

pub type Reason =
  | excluded  // The request asked to leave it out.
  | not_needed  // It's `only_if_needed`, and no chosen driver needs it.
  | needs_excluded(member: Int)  // Another of its group is excluded.
  | too_big(size: Int)  // Its group has this size, so it wouldn't fit even in the empty partition.
  | conflict(member: Int, rival: Int)  // One of its group can't ship with a driver that was chosen.
  | outranked(size: Int, room: ByteCount)  // The rest of its group has this size, and didn't fit.

pub fn plan(manifest: Manifest, without: [Text] = []) -> Plan {
  // Each driver has one outcome, and they're in order of rank.
  claim is_permutation(result.drivers, manifest.drivers)
  claim is_ranked(result.drivers, manifest.block_size)
  claim result.outcomes.size == result.drivers.size
  claim result.partition_size == manifest.partition_size
    and result.block_size == manifest.block_size
    and result.without == without

  // The chosen drivers fit, since `free` can't be negative, and no two of them conflict.
  claim result.used() + result.free == manifest.partition_size
  claim if groups.are_free_of_conflicts(manifest.drivers) { result.is_compatible() }

  // Each driver is chosen on the right turn, or given the right reason.
  claim every at in 0..result.drivers.size { result.has_right_outcome(at) }

  // A driver that's named is never chosen, even for one that needs it.
  claim every at, driver in result.drivers {
    if without.has(driver.name) { not result.ships(at) }
  }

  // A chosen driver ships with all that it needs.
  claim result.ships_whole_groups()

  // Whatever the reason says, a driver that's left out couldn't be added with its group, even by
  // giving up every lower-priority driver for it, unless the request excluded one of that group.
  claim every at, driver in result.drivers {
    result.ships(at)
      or driver.is_only_if_needed()
      or result.has_excluded_member(at)
      or not result.could_add(at, driver.priority)
  }

  drivers = ranked(manifest.drivers, manifest.block_size)
  all_groups = groups.find(drivers, most: drivers.size)
  is_needed = groups.needed(all_groups)
  var conflicts = Conflicts(drivers, is_needed)
  var made = Plan {
    partition_size: manifest.partition_size,
    block_size: manifest.block_size,
    outcomes: drivers.map(driver => {
      Outcome.left_out(if without.has(driver.name) { :excluded } else { :not_needed })
    }),
    drivers,
    without,
    free: manifest.partition_size,
  }

  spec in_order = made.drivers
  prove if groups.are_free_of_conflicts(manifest.drivers) {
    groups.are_free_of_conflicts(in_order)
  } by {
    groups.order_makes_no_conflict(in_order, manifest.drivers)
  }

  for turn, group in all_groups {
    invariant made.is_right_before(turn)
    invariant made.is_tracked_by(conflicts) and conflicts.is_needed == is_needed

    made.take_turn(turn, group, edit conflicts)
  }

  proof is_finished(made)
  made
}

pub fn rounded_size(driver: Driver, block_size: BlockSize) -> Int {
  // It's the smallest multiple of the block size that's at least the driver's size.
  claim result % block_size == 0 and result - block_size < driver.size <= result

  driver.size.round_up(block_size)
}

fn ranked(drivers: [Driver], block_size: BlockSize) -> List<Driver> {
  claim is_permutation(result, drivers)
  claim is_ranked(result, block_size)

  drivers.sorted_by(driver => (-driver.priority, rounded_size(driver, block_size), driver.name[..]))
}

fn Plan.take_turn(edit self, turn: Int, group: [Int], edit conflicts: Conflicts) {
  proved require @is_ready_for(turn, group, conflicts)
  claim @has_same_drivers(old self) and @is_right_before(turn + 1)
  claim @is_tracked_by(conflicts) and conflicts.is_needed == old conflicts.is_needed

  spec before = self
  if @is_marked_chosen(turn) or @is_marked_excluded(turn) or @drivers[turn].is_only_if_needed() {
    return
  }

  if @obstacle(turn, group, conflicts) is some(reason) {
    @outcomes[turn] = :left_out(reason)
    proof stays_right_after_leaving_out(before, self, turn, reason)
  } else {
    @choose(turn, group, edit conflicts)
    proof stays_right_after_choosing(before, self, turn)
  }
}

// Returns why the group of the driver whose turn it is can't be chosen, or none if it can.
fn Plan.obstacle(self, turn: Int, group: [Int], conflicts: Conflicts) -> Reason? {
  proved require @is_ready_for(turn, group, conflicts) and not @drivers[turn].is_only_if_needed()
  proved require not @is_excluded(turn)
  claim if result is some(reason) { @is_right_reason(turn, reason) } else { @can_join(turn) }

  proof groups.has_members(@drivers, turn)
  proof space_adds_up(self, turn)
  prove every at in 0..@drivers.size { @ships(at) == @is_chosen_before(turn, at) }
  prove @free == @room_at(turn)
  prove every at in 0..@drivers.size { @is_marked_excluded(at) == @is_excluded(at) }
  if group.first_where(member => @is_marked_excluded(member)) is some(member) {
    return :needs_excluded(member)
  }

  prove not @has_excluded_member(turn)
  group_size = group.sum(member => @size_of(member))
  prove group_size == @group_size(turn)
  if group_size > @partition_size { return :too_big(group_size) }

  if conflicts.rival_of(@drivers[turn]) is some(rival) { return :conflict(turn, rival) }
  prove not @is_barred(turn, turn)
  for done, member in group {
    invariant every earlier in group[..done] { not @is_barred(turn, earlier) }

    if member != turn and conflicts.rival_of_needed(member, @drivers[member]) is some(rival) {
      return :conflict(member, rival)
    }
  }

  size_to_add = group.sum(member => if @is_marked_chosen(member) { 0 } else { @size_of(member) })
  prove size_to_add == @size_to_add(turn)
  if size_to_add > @free { :outranked(size_to_add, @free) } else { none }
}

fn Plan.choose(edit self, turn: Int, group: [Int], edit conflicts: Conflicts) {
  proved require @is_tracked_by(conflicts) and @outcomes.size == @drivers.size
  proved require every member in group { @has(member) }
  claim @is_after_choosing(old self, turn, group)
  claim @used() + @free == (old self).used() + old @free
  claim @is_tracked_by(conflicts) and conflicts.is_needed == old conflicts.is_needed

  for member in group {
    spec before = self
    if @is_marked_chosen(member) { continue }
    @outcomes[member] = :chosen(turn)
    @free -= @size_of(member)
    conflicts.add(member, @drivers[member])
    proof uses_one_more(before, self, member)
  }
}

// Each of these three has a twin in specs/planner.stet, which says why they're kept apart.

// The claims' `space_of`, for a position that's in the list.
pub fn Plan.size_of(self, at: Int) -> Int { rounded_size(@drivers[at], @block_size) }

// The claims' `ships`, for a position that's in the list.
fn Plan.is_marked_chosen(self, at: Int) -> Bool { @outcomes[at] is :chosen(_) }

// The claims' `is_excluded`, but read from the mark that `plan` made, without searching `without`.
fn Plan.is_marked_excluded(self, at: Int) -> Bool { @outcomes[at] is :left_out(:excluded) }
