// A plan as clients see it, with an explanation for each driver that's left out.
part proofs/report

import json { Json }
import ./groups
import ./manifest { Manifest }
import ./planner { Plan, Reason }

pub data Report is Json {
  revision: Text,
  partition_size: Int,
  block_size: Int,
  used: Int,
  free: Int,
  chosen: List<ChosenLine>,
  left_out: List<LeftOutLine>,
}

pub data ChosenLine is Json { name: Text, priority: Int, rounded_size: Int, needed_by: Text? }

pub type ReasonName = excluded | not_needed | needs_excluded | too_big | conflict | outranked

pub data LeftOutLine is Json {
  name: Text,
  priority: Int,
  rounded_size: Int,
  reason: ReasonName,
  conflicts_with: Text?,
  through: Text?,
  explanation: Text,
}

pub fn report_on(manifest: Manifest, revision: Str, without: [Text] = []) -> Report {
  // It's the planner's plan, line for line, so all that's claimed of that is true of this.
  claim result.revision == revision and result.describes(planner.plan(manifest, without))

  // A build that installs the chosen names never overflows the partition or ships two rivals.
  claim result.used == result.chosen.sum(line => line.rounded_size)
  claim result.used <= manifest.partition_size
    and result.used + result.free == manifest.partition_size
  claim if manifest.has_sound_names() and groups.are_free_of_conflicts(manifest.drivers) {
    every driver in manifest.drivers {
      every rival in driver.conflicts { not (result.ships(driver.name) and result.ships(rival)) }
    }
  }

  // Nor does it lack a driver that another needs.
  claim if manifest.has_sound_names() {
    every driver in manifest.drivers {
      every name in driver.needed_names() {
        if result.ships(driver.name) { result.ships(name) }
      }
    }
  }

  // Nor does it have a driver that it asked to go without.
  claim every name in without { not result.ships(name) }

  plan = planner.plan(manifest, without)
  report = report_of(plan, revision)
  proof adds_up(report, plan)
  proof ships_as_planned(report, plan, manifest)
  report
}

fn report_of(plan: Plan, revision: Str) -> Report {
  require plan.outcomes.size == plan.drivers.size
  claim result.revision == revision and result.describes(plan)
  claim result.used == plan.partition_size - plan.free

  has_needs = plan.drivers.any(driver => not driver.needed_names().is_empty())
  var chosen = List<ChosenLine>(), left_out = List<LeftOutLine>()
  for at, outcome in plan.outcomes {
    invariant chosen.size == chosen_before(plan, at).size
      and left_out.size == left_out_before(plan, at).size

    // Each chosen line so far describes the chosen driver at the same position.
    invariant every i in 0..chosen.size { chosen[i].describes(plan, chosen_before(plan, at)[i]) }

    // The left-out lines keep step with their drivers, as the chosen ones do.
    invariant every i in 0..left_out.size {
      left_out[i].describes(plan, left_out_before(plan, at)[i])
    }

    prove chosen_before(plan, at + 1)
      == if plan.ships(at) { chosen_before(plan, at) + [at] } else { chosen_before(plan, at) }
    prove left_out_before(plan, at + 1)
      == if plan.ships(at) { left_out_before(plan, at) } else { left_out_before(plan, at) + [at] }
    match outcome {
      :chosen(turn) => chosen.push(chosen_line(plan, at, turn))
      :left_out(reason) => left_out.push(left_out_line(plan, at, reason, has_needs))
    }
  }

  Report {
    revision,
    partition_size: plan.partition_size,
    block_size: plan.block_size,
    used: plan.partition_size - plan.free,
    free: plan.free,
    chosen,
    left_out,
  }
}

fn chosen_line(plan: Plan, at: Int, turn: Int) -> ChosenLine {
  claim if plan.has(at) and plan.outcomes[at] == :chosen(turn) { result.describes(plan, at) }

  ChosenLine {
    name: plan.drivers[at].name,
    priority: plan.drivers[at].priority,
    rounded_size: plan.size_of(at),
    needed_by: if turn != at { plan.drivers[turn].name } else { none },
  }
}

fn left_out_line(plan: Plan, at: Int, reason: Reason, has_needs: Bool) -> LeftOutLine {
  claim if plan.has(at)
      and plan.outcomes[at] == :left_out(reason)
      and has_needs == plan.has_needs() {
    result.describes(plan, at)
  }

  LeftOutLine {
    name: plan.drivers[at].name,
    priority: plan.drivers[at].priority,
    rounded_size: plan.size_of(at),
    reason: match reason {
      :excluded => :excluded
      :not_needed => :not_needed
      :needs_excluded(_) => :needs_excluded
      :too_big(_) => :too_big
      :conflict(_, _) => :conflict
      :outranked(_, _) => :outranked
    },
    conflicts_with: if reason is :conflict(_, rival) { plan.drivers[rival].name } else { none },
    through: if reason is :needs_excluded(member) | :conflict(member, _) and member != at {
      plan.drivers[member].name
    } else {
      none
    },
    explanation: match reason {
      :excluded => "This request asked to leave it out."
      :not_needed => "It ships only if needed, and no chosen driver needs it."
      :needs_excluded(member) =>
        "It needs {plan.drivers[member].name}, which this request asked to leave out."
      :too_big(size) => explain_too_big(plan, at, size)
      :conflict(member, rival) => explain_conflict(plan, at, member, rival)
      :outranked(size, room) => explain_outranked(plan, at, size, room, has_needs)
    },
  }
}

fn explain_too_big(plan: Plan, at: Int, size: Int) -> Text {
  claim result == too_big_text(plan, at, size)

  others = if size == plan.size_of(at) { "" } else { " with its dependencies" }
  partition = plan.partition_size.with_commas()
  "It needs {size.with_noun("byte", "bytes")}{others}, and the whole partition has {partition}."
}

fn explain_conflict(plan: Plan, at: Int, member: Int, rival: Int) -> Text {
  claim result == conflict_text(plan, at, member, rival)

  subject: Text = if member == at { "It" } else { "It needs {plan.drivers[member].name}, which" }
  :chosen(turn) = plan.outcomes[rival] else panic("a conflict is with a chosen driver")
  origin: Text = if turn != rival {
    "{plan.drivers[turn].name} brought in"
  } else if member != at {
    "was chosen earlier"
  } else {
    "ranks ahead of it"
  }

  "{subject} can't ship with {plan.drivers[rival].name}, which {origin}."
}

// Where there are needs, drivers that rank behind this one may have taken some of the room.
fn explain_outranked(plan: Plan, at: Int, size: Int, room: Int, has_needs: Bool) -> Text {
  claim if has_needs == plan.has_needs() { result == outranked_text(plan, at, size, room) }

  others = if size == plan.size_of(at) { "" } else { " with what it would bring in" }
  earlier = if has_needs { "chosen before its turn" } else { "that rank ahead of it" }
  needs = "It needs {size.with_noun("byte", "bytes")}{others}"
  "{needs}, and the drivers {earlier} leave {room.with_commas()}."
}

spec fn name_at(plan: Plan, at: Int) -> [u8] {
  if 0 <= at < plan.drivers.size { plan.drivers[at].name.bytes } else { [] }
}

// The field names the driver at `other`, or is left out if that's the line's own.
spec fn names_if_other(field: Text?, plan: Plan, at: Int, other: Int) -> Bool {
  if field is some(name) { other != at and name == name_at(plan, other) } else { other == at }
}

spec fn ChosenLine.describes(self, plan: Plan, at: Int) -> Bool {
  plan.has(at)
    and @name == plan.drivers[at].name
    and @priority == plan.drivers[at].priority
    and @rounded_size == plan.space_of(at)
    and plan.outcomes[at] is :chosen(turn)
    and names_if_other(@needed_by, plan, at, turn)
}

spec fn needs_phrase(size: Int) -> [u8] {
  "It needs " + decimal_with_commas(size) + if size == 1 { " byte" } else { " bytes" }
}

spec fn too_big_text(plan: Plan, at: Int, size: Int) -> [u8] {
  needs_phrase(size)
    + (if size == plan.space_of(at) { "" } else { " with its dependencies" })
    + ", and the whole partition has "
    + decimal_with_commas(plan.partition_size)
    + "."
}

spec fn conflict_text(plan: Plan, at: Int, member: Int, rival: Int) -> [u8] {
  (if member == at { "It".bytes } else { "It needs " + name_at(plan, member) + ", which" })
    + " can't ship with "
    + name_at(plan, rival)
    + ", which "
    + (if plan.has(rival) and plan.outcomes[rival] is :chosen(turn) and turn != rival {
      name_at(plan, turn) + " brought in"
    } else if member == at {
      "ranks ahead of it".bytes
    } else {
      "was chosen earlier".bytes
    })
    + "."
}

spec fn outranked_text(plan: Plan, at: Int, size: Int, room: Int) -> [u8] {
  needs_phrase(size)
    + (if size == plan.space_of(at) { "" } else { " with what it would bring in" })
    + ", and the drivers "
    + (if plan.has_needs() { "chosen before its turn" } else { "that rank ahead of it" })
    + " leave "
    + decimal_with_commas(room)
    + "."
}

spec fn LeftOutLine.describes(self, plan: Plan, at: Int) -> Bool {
  opaque
  plan.has(at)
    and @name == plan.drivers[at].name
    and @priority == plan.drivers[at].priority
    and @rounded_size == plan.space_of(at)
    and plan.outcomes[at] is :left_out(reason)
    and (reason is :conflict(_, _) or @conflicts_with is none)
    and (reason is :conflict(_, _) | :needs_excluded(_) or @through is none)
    and match reason {
      :excluded => @reason is :excluded and @explanation == "This request asked to leave it out."
      :not_needed => @reason is :not_needed
        and @explanation == "It ships only if needed, and no chosen driver needs it."
      :needs_excluded(member) => @reason is :needs_excluded
        and names_if_other(@through, plan, at, member)
        and @explanation
          == "It needs " + name_at(plan, member) + ", which this request asked to leave out."
      :too_big(size) => @reason is :too_big and @explanation == too_big_text(plan, at, size)
      :conflict(member, rival) => @reason is :conflict
        and @conflicts_with is some(name)
        and name == name_at(plan, rival)
        and names_if_other(@through, plan, at, member)
        and @explanation == conflict_text(plan, at, member, rival)
      :outranked(size, room) =>
        @reason is :outranked and @explanation == outranked_text(plan, at, size, room)
    }
}

spec fn chosen_before(plan: Plan, end: Int) -> [Int] {
  range_list(0, end).filter(at => plan.ships(at))
}

spec fn left_out_before(plan: Plan, end: Int) -> [Int] {
  range_list(0, end).filter(at => not plan.ships(at))
}

// Each driver has one line, and both lists are in the plan's order.
spec fn Report.describes(self, plan: Plan) -> Bool {
  chosen = chosen_before(plan, plan.drivers.size)
  left_out = left_out_before(plan, plan.drivers.size)
  @partition_size == plan.partition_size
    and @block_size == plan.block_size
    and @free == plan.free
    and @chosen.size == chosen.size
    and @left_out.size == left_out.size
    and (every i in 0..chosen.size { @chosen[i].describes(plan, chosen[i]) })
    and (every i in 0..left_out.size { @left_out[i].describes(plan, left_out[i]) })
}

spec fn Report.ships(self, name: Str) -> Bool {
  any line in @chosen { line.name == name }
}

// The JSON that a pipeline is sent loses nothing.
pub proof fn survives_json(report: Report) {
  claim json.try_decode<Report>(json.encode(report)) == report
}
