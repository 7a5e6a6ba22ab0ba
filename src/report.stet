// A plan as clients see it, with an explanation for each driver that's left out.
import json { Json }
import ./manifest { Driver, Manifest }
import ./planner { LeftOut, Plan }

pub data Report is Json {
  revision: Text,
  partition_size: Int,
  block_size: Int,
  used: Int,
  free: Int,
  chosen: List<ChosenLine>,
  left_out: List<LeftOutLine>,
}

pub data ChosenLine is Json { name: Text, priority: Int, rounded_size: Int }

pub type ReasonName = too_big | conflict | outranked

pub data LeftOutLine is Json {
  name: Text,
  priority: Int,
  rounded_size: Int,
  reason: ReasonName,
  conflicts_with: Text?,
  explanation: Text,
}

pub fn report_on(manifest: Manifest, revision: Str) -> Report {
  // It's the planner's plan, line for line, so all that's claimed of that is true of this.
  claim result.revision == revision and result.describes(planner.plan(manifest), manifest)

  // A build that installs the chosen names never overflows the partition or ships two rivals.
  claim result.used == result.chosen.sum(line => line.rounded_size)
  claim result.used <= manifest.partition_size
    and result.used + result.free == manifest.partition_size
  claim if manifest.has_sound_names() {
    every driver in manifest.drivers {
      every rival in driver.conflicts { not (result.ships(driver.name) and result.ships(rival)) }
    }
  }

  plan = planner.plan(manifest)
  Report {
    revision,
    partition_size: manifest.partition_size,
    block_size: manifest.block_size,
    used: manifest.partition_size - plan.free,
    free: plan.free,
    chosen: plan.chosen.map(driver => ChosenLine {
      name: driver.name,
      priority: driver.priority,
      rounded_size: planner.rounded_size(driver, manifest.block_size),
    }),
    left_out: plan.left_out.map(out => explain(out, manifest)),
  }
}

fn explain(out: LeftOut, manifest: Manifest) -> LeftOutLine {
  claim result.describes(out, manifest)

  rounded_size = planner.rounded_size(out.driver, manifest.block_size)
  needs = "It needs {rounded_size.with_noun("byte", "bytes")}"
  LeftOutLine {
    name: out.driver.name,
    priority: out.driver.priority,
    rounded_size,
    reason: match out.reason {
      :too_big => :too_big
      :conflict(_) => :conflict
      :outranked(_) => :outranked
    },
    conflicts_with: if out.reason is :conflict(rival) { rival } else { none },
    explanation: match out.reason {
      :too_big => "{needs}, and the whole partition has {manifest.partition_size.with_commas()}."
      :conflict(rival) => "It can't ship with {rival}, which ranks ahead of it."
      :outranked(room) =>
        "{needs}, and the drivers that rank ahead of it leave {room.with_commas()}."
    },
  }
}

spec fn ChosenLine.describes(self, driver: Driver, manifest: Manifest) -> Bool {
  @name == driver.name
    and @priority == driver.priority
    and @rounded_size == planner.rounded_size(driver, manifest.block_size)
}

spec fn needs_phrase(size: Int) -> [u8] {
  "It needs " + decimal_with_commas(size) + if size == 1 { " byte" } else { " bytes" }
}

spec fn LeftOutLine.describes(self, out: LeftOut, manifest: Manifest) -> Bool {
  @name == out.driver.name
    and @priority == out.driver.priority
    and @rounded_size == planner.rounded_size(out.driver, manifest.block_size)
    and match out.reason {
      :too_big => @reason is :too_big
        and @conflicts_with is none
        and @explanation
          == needs_phrase(@rounded_size)
            + ", and the whole partition has "
            + decimal_with_commas(manifest.partition_size)
            + "."
      :conflict(rival) => @reason is :conflict
        and @conflicts_with is some(name)
        and name == rival
        and @explanation == "It can't ship with " + rival + ", which ranks ahead of it."
      :outranked(room) => @reason is :outranked
        and @conflicts_with is none
        and @explanation
          == needs_phrase(@rounded_size)
            + ", and the drivers that rank ahead of it leave "
            + decimal_with_commas(room)
            + "."
    }
}

spec fn Report.describes(self, plan: Plan, manifest: Manifest) -> Bool {
  @partition_size == manifest.partition_size
    and @block_size == manifest.block_size
    and @free == plan.free
    and @chosen.size == plan.chosen.size
    and @left_out.size == plan.left_out.size
    and (every i in 0..@chosen.size { @chosen[i].describes(plan.chosen[i], manifest) })
    and (every i in 0..@left_out.size { @left_out[i].describes(plan.left_out[i], manifest) })
}

spec fn Report.ships(self, name: Str) -> Bool {
  any line in @chosen { line.name == name }
}

// The JSON that a pipeline is sent loses nothing.
pub proof fn survives_json(report: Report) {
  claim json.try_decode<Report>(json.encode(report)) == report
}
