// What a right plan is, in the terms that the planner's claims use. None of this runs.
//
// `ships`, `is_excluded` and `space_of` each have a twin that the code uses. Don't merge them: a
// slip in a shared function would change the code and its claim alike, and the proof would still
// pass. These also take any position, where the code's panic outside the list.
part of planner

// Whether `a` ranks ahead of `b`, or level with it, which only a driver of the same name does.
//
// Among equal priorities the smaller goes first, which fits the most of them unless some conflict.
// The name settles the rest, so that the order of the team's list never matters.
spec fn ranks_ahead(a: Driver, b: Driver, block_size: BlockSize) -> Bool {
  if a.priority != b.priority { return a.priority > b.priority }
  (a_size, b_size) = (rounded_size(a, block_size), rounded_size(b, block_size))
  if a_size != b_size { a_size < b_size } else { a.name <= b.name }
}

spec fn is_ranked(drivers: [Driver], block_size: BlockSize) -> Bool {
  every later in 0..drivers.size {
    every earlier in 0..later { ranks_ahead(drivers[earlier], drivers[later], block_size) }
  }
}

pub spec fn Plan.has(self, at: Int) -> Bool { 0 <= at < @drivers.size and at < @outcomes.size }

pub spec fn Plan.has_needs(self) -> Bool {
  any driver in @drivers { driver.needed_names().size > 0 }
}

// The code's twin is `is_marked_chosen`.
pub spec fn Plan.ships(self, at: Int) -> Bool { @has(at) and @outcomes[at] is :chosen(_) }

// Whether the request named this driver. The code's twin is `is_marked_excluded`.
spec fn Plan.is_excluded(self, at: Int) -> Bool {
  0 <= at < @drivers.size and @without.has(@drivers[at].name)
}

// A driver's rounded size. The code's twin is `size_of`.
pub spec fn Plan.space_of(self, at: Int) -> Int {
  if 0 <= at < @drivers.size { rounded_size(@drivers[at], @block_size) } else { 0 }
}

// Whether the request named this driver, or one that it needs.
spec fn Plan.has_excluded_member(self, at: Int) -> Bool {
  any member in group_of(@drivers, at) { @is_excluded(member) }
}

spec fn Plan.is_chosen_before(self, turn: Int, at: Int) -> Bool {
  @has(at) and @outcomes[at] is :chosen(earlier) and earlier < turn
}

spec fn Plan.group_size(self, at: Int) -> Int {
  group_of(@drivers, at).sum(member => @space_of(member))
}

// The size of the part of a driver's group that wasn't chosen before its turn.
spec fn Plan.size_to_add(self, turn: Int) -> Int {
  group_of(@drivers, turn).sum(member => {
    if @is_chosen_before(turn, member) { 0 } else { @space_of(member) }
  })
}

spec fn Plan.room_at(self, turn: Int) -> Int {
  @partition_size - range_list(0, @drivers.size).sum(at => {
    if @is_chosen_before(turn, at) { @space_of(at) } else { 0 }
  })
}

spec fn Plan.is_barred(self, turn: Int, at: Int) -> Bool {
  any rival in 0..@drivers.size {
    @is_chosen_before(turn, rival) and are_in_conflict(@drivers, rival, at)
  }
}

// The reason is true, and it's the first that applies in the order of `Reason`'s cases.
spec fn Plan.is_right_reason(self, at: Int, reason: Reason) -> Bool {
  0 <= at < @drivers.size
    and @is_excluded(at) == (reason is :excluded)
    and (reason is :excluded or @drivers[at].is_only_if_needed() == (reason is :not_needed))
    and (reason is :excluded | :not_needed | :needs_excluded(_) or not @has_excluded_member(at))
    and match reason {
      :excluded => true
      :not_needed => true  // No chosen driver needs it, by `ships_whole_groups`.
      :needs_excluded(member) => is_in_group(@drivers, at, member) and @is_excluded(member)
      :too_big(size) => size == @group_size(at) and size > @partition_size
      :conflict(member, rival) => @group_size(at) <= @partition_size
        and is_in_group(@drivers, at, member)
        and @is_chosen_before(at, rival)
        and are_in_conflict(@drivers, rival, member)
        and (member == at or not @is_barred(at, at))
      :outranked(size, room) => @group_size(at) <= @partition_size
        and (every member in group_of(@drivers, at) { not @is_barred(at, member) })
        and size == @size_to_add(at)
        and room == @room_at(at)
        and size > room
    }
}

// It's chosen on the first turn that succeeds for a group that has it. That's never later than its
// own, and never the turn of a driver that's `only_if_needed`.
spec fn Plan.is_right_turn(self, at: Int, turn: Int) -> Bool {
  is_in_group(@drivers, turn, at)
    and @has(turn)
    and @outcomes[turn] == :chosen(turn)
    and not @is_excluded(at)
    and not @drivers[turn].is_only_if_needed()
    and (turn <= at or @drivers[at].is_only_if_needed())
    and every member in group_of(@drivers, turn) { @is_chosen_before(turn + 1, member) }
}

spec fn Plan.has_right_outcome(self, at: Int) -> Bool {
  @has(at) and match @outcomes[at] {
    :chosen(turn) => @is_right_turn(at, turn)
    :left_out(reason) => @is_right_reason(at, reason)
  }
}

pub spec fn Plan.used(self) -> Int {
  range_list(0, @drivers.size).sum(at => if @ships(at) { @space_of(at) } else { 0 })
}

pub spec fn Plan.is_compatible(self) -> Bool {
  every a in 0..@drivers.size {
    every b in 0..@drivers.size {
      if @ships(a) and @ships(b) { not are_in_conflict(@drivers, a, b) }
    }
  }
}

pub spec fn Plan.ships_whole_groups(self) -> Bool {
  every at in 0..@drivers.size {
    every member in 0..@drivers.size {
      if @ships(at) and is_in_group(@drivers, at, member) { @ships(member) }
    }
  }
}

// Whether it would stay if every driver below `priority` were taken out, with those it brought in.
spec fn Plan.stays_at(self, priority: Int, at: Int) -> Bool {
  @has(at) and @outcomes[at] is :chosen(turn) and @has(turn) and @drivers[turn].priority >= priority
}

// Whether the group of the driver at `at` could join the drivers that stay at `priority`.
spec fn Plan.could_add(self, at: Int, priority: Int) -> Bool {
  together = range_list(0, @drivers.size).sum(each => {
    if @stays_at(priority, each) or is_in_group(@drivers, at, each) { @space_of(each) } else { 0 }
  })

  together <= @partition_size and every member in group_of(@drivers, at) {
    every other in 0..@drivers.size {
      if @stays_at(priority, other) { not are_in_conflict(@drivers, other, member) }
    }
  }
}
