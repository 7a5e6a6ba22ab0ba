// What's true between one turn and the next, and why each turn keeps it so.
part of planner

spec fn Plan.has_same_drivers(self, other: Plan) -> Bool {
  identical(@drivers, other.drivers)
    and identical(@without, other.without)
    and @partition_size == other.partition_size
    and @block_size == other.block_size
    and @outcomes.size == other.outcomes.size
}

spec fn Plan.is_tracked_by(self, conflicts: Conflicts) -> Bool {
  identical(conflicts.drivers, @drivers)
    and (every at in conflicts.added { @ships(at) })
    and every at in 0..@drivers.size {
      if @ships(at) { conflicts.added.has(at) }
    }
}

// A driver whose turn is still to come is left out for now. One that's excluded has none.
spec fn Plan.is_right_so_far(self, turn: Int, at: Int) -> Bool {
  @has(at) and match @outcomes[at] {
    :chosen(earlier) => earlier < turn and @is_right_turn(at, earlier)
    :left_out(reason) => if at < turn or @is_excluded(at) {
      @is_right_reason(at, reason)
    } else {
      reason is :not_needed
    }
  }
}

spec fn Plan.is_right_before(self, turn: Int) -> Bool {
  @outcomes.size == @drivers.size
    and @used() + @free == @partition_size
    and (if groups.are_free_of_conflicts(@drivers) { @is_compatible() } else { true })
    and every at in 0..@drivers.size { @is_right_so_far(turn, at) }
}

spec fn Plan.is_ready_for(self, turn: Int, group: [Int], conflicts: Conflicts) -> Bool {
  @has(turn)
    and @is_right_before(turn)
    and @is_tracked_by(conflicts)
    and group == group_of(@drivers, turn)
    and every member in group {
      member == turn or (0 <= member < conflicts.is_needed.size and conflicts.is_needed[member])
    }
}

spec fn Plan.is_after_choosing(self, before: Plan, turn: Int, members: [Int]) -> Bool {
  @has_same_drivers(before) and every at in 0..@outcomes.size {
    if members.has(at) and not before.ships(at) {
      @outcomes[at] is :chosen(now) and now == turn
    } else {
      @outcomes[at] == before.outcomes[at]
    }
  }
}

// The size of a driver's group together with all that was chosen before its turn.
spec fn Plan.space_with(self, turn: Int) -> Int {
  range_list(0, @drivers.size).sum(at => {
    if @is_chosen_before(turn, at) or is_in_group(@drivers, turn, at) { @space_of(at) } else { 0 }
  })
}

spec fn Plan.can_join(self, turn: Int) -> Bool {
  @space_with(turn) <= @partition_size
    and not @has_excluded_member(turn)
    and every member in group_of(@drivers, turn) { not @is_barred(turn, member) }
}

proof fn space_adds_up(made: Plan, turn: Int) {
  claim made.space_with(turn) == made.partition_size - made.room_at(turn) + made.size_to_add(turn)
  claim made.group_size(turn) <= made.space_with(turn)

  all = range_list(0, made.drivers.size)
  filter_sum(all, at => is_in_group(made.drivers, turn, at), at => made.space_of(at))
  filter_sum(
    all,
    at => is_in_group(made.drivers, turn, at),
    at => if made.is_chosen_before(turn, at) { 0 } else { made.space_of(at) },
  )
}

proof fn uses_one_more(before: Plan, after: Plan, member: Int) {
  require after.has_same_drivers(before), after.ships(member), not before.ships(member)
  require every at in 0..after.outcomes.size {
    at == member or after.outcomes[at] == before.outcomes[at]
  }

  claim after.used() == before.used() + after.space_of(member)

  sum_differs_at(
    range_list(0, after.drivers.size),
    member,
    at => if after.ships(at) { after.space_of(at) } else { 0 },
    at => if before.ships(at) { before.space_of(at) } else { 0 },
  )
}

// A reason depends only on what was chosen before its turn.
proof fn keeps_reason(before: Plan, after: Plan, at: Int, reason: Reason) {
  require after.has_same_drivers(before), before.is_right_reason(at, reason)
  require every other in 0..after.drivers.size {
    after.is_chosen_before(at, other) == before.is_chosen_before(at, other)
  }

  claim after.is_right_reason(at, reason)

  prove after.has_excluded_member(at) == before.has_excluded_member(at)
  prove after.group_size(at) == before.group_size(at)
  prove after.size_to_add(at) == before.size_to_add(at)
  prove after.room_at(at) == before.room_at(at)
}

proof fn could_not_join(made: Plan, at: Int, reason: Reason) {
  require made.is_right_reason(at, reason), reason is not :not_needed
  claim not made.can_join(at)

  groups.has_members(made.drivers, at)
  space_adds_up(made, at)
}

// So a driver that lost its own turn is never brought in later.
proof fn could_join_earlier(made: Plan, at: Int, turn: Int) {
  require at <= turn, is_in_group(made.drivers, turn, at), made.can_join(turn)
  claim made.can_join(at)

  groups.has_inner_groups(made.drivers, turn, at)
  groups.has_members(made.drivers, turn)
  prove made.space_with(at) <= made.space_with(turn)
  prove every member in group_of(made.drivers, at) { not made.is_barred(turn, member) }
}

proof fn stays_right_after_leaving_out(before: Plan, after: Plan, turn: Int, reason: Reason) {
  require before.is_right_before(turn), before.is_right_reason(turn, reason), not before.ships(turn)
  require after.has_same_drivers(before), after.free == before.free
  require after.outcomes == before.outcomes.with_item_at(turn, :left_out(reason))
  claim after.is_right_before(turn + 1)

  prove after.used() == before.used()
  prove every at in 0..after.drivers.size { after.is_right_so_far(turn + 1, at) } by {
    match after.outcomes[at] {
      :chosen(earlier) => prove after.is_right_turn(at, earlier)
      :left_out(given) => if at <= turn or after.is_excluded(at) {
        keeps_reason(before, after, at, given)
      }
    }
  }
}

proof fn stays_right_after_choosing(before: Plan, after: Plan, turn: Int) {
  require before.has(turn), before.is_right_before(turn), before.can_join(turn)
  require not before.ships(turn), not before.drivers[turn].is_only_if_needed()
  require after.is_after_choosing(before, turn, group_of(before.drivers, turn))
  require after.used() + after.free == before.used() + before.free
  claim after.is_right_before(turn + 1)

  groups.has_members(before.drivers, turn)
  prove every at in 0..after.drivers.size { before.ships(at) == before.is_chosen_before(turn, at) }
  prove every at in 0..after.drivers.size {
    after.ships(at) == (before.ships(at) or is_in_group(before.drivers, turn, at))
  }

  prove if groups.are_free_of_conflicts(after.drivers) { after.is_compatible() }
  prove every at in 0..after.drivers.size { after.is_right_so_far(turn + 1, at) } by {
    match before.outcomes[at] {
      :chosen(earlier) => prove after.is_right_turn(at, earlier)
      :left_out(reason) => if is_in_group(before.drivers, turn, at) {
        if at < turn and reason is not :not_needed {
          could_not_join(before, at, reason)
          could_join_earlier(before, at, turn)
        }

        prove after.is_right_turn(at, turn)
      } else if at < turn or after.is_excluded(at) {
        keeps_reason(before, after, at, reason)
      }
    }
  }
}

proof fn could_not_add(made: Plan, at: Int) {
  require made.has(at), not made.can_join(at), is_ranked(made.drivers, made.block_size)
  require made.is_right_before(made.drivers.size), not made.has_excluded_member(at)
  claim not made.could_add(at, made.drivers[at].priority)

  priority = made.drivers[at].priority
  prove every other in 0..made.drivers.size {
    if made.is_chosen_before(at, other) { made.stays_at(priority, other) }
  } by {
    prove made.is_right_so_far(made.drivers.size, other)
  }
}

proof fn is_finished(made: Plan) {
  require made.is_right_before(made.drivers.size), is_ranked(made.drivers, made.block_size)
  claim every at in 0..made.drivers.size { made.has_right_outcome(at) }
  claim made.ships_whole_groups()
  claim every at, driver in made.drivers {
    made.ships(at)
      or driver.is_only_if_needed()
      or made.has_excluded_member(at)
      or not made.could_add(at, driver.priority)
  }

  prove every at in 0..made.drivers.size {
    if made.ships(at) {
      every member in group_of(made.drivers, at) { made.ships(member) }
    }
  } by {
    prove made.is_right_so_far(made.drivers.size, at)
    if made.outcomes[at] is :chosen(turn) { groups.has_inner_groups(made.drivers, turn, at) }
  }

  prove every at, driver in made.drivers {
    made.ships(at)
      or driver.is_only_if_needed()
      or made.has_excluded_member(at)
      or not made.could_add(at, driver.priority)
  } by {
    if made.outcomes[at] is :left_out(reason)
        and reason is not :not_needed
        and not made.has_excluded_member(at) {
      could_not_join(made, at, reason)
      could_not_add(made, at)
    }
  }
}
