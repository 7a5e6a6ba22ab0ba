// A plan as clients see it, with an explanation for each driver that's left out.
import json { Json }
import ./manifest { Manifest }
import ./planner { LeftOut }

pub data Report is Json {
  revision: Text,
  partition_size: Int,
  block_size: Int,
  used: Int,
  free: Int,
  chosen: List<ChosenLine>,
  left_out: List<LeftOutLine>,
}

pub data ChosenLine is Json { name: Text, priority: Int, rounded_size: Int }

pub data LeftOutLine is Json {
  name: Text,
  priority: Int,
  rounded_size: Int,
  reason: Literal,
  conflicts_with: Text?,
  explanation: Text,
}

pub fn report_on(manifest: Manifest, revision: Str) -> Report {
  plan = planner.plan(manifest)
  Report {
    revision,
    partition_size: manifest.partition_size,
    block_size: manifest.block_size,
    used: manifest.partition_size - plan.free,
    free: plan.free,
    chosen: plan.chosen.map(driver => ChosenLine {
      name: driver.name,
      priority: driver.priority,
      rounded_size: planner.rounded_size(driver, manifest.block_size),
    }),
    left_out: plan.left_out.map(out => explain(out, manifest)),
  }
}

fn explain(out: LeftOut, manifest: Manifest) -> LeftOutLine {
  rounded_size = planner.rounded_size(out.driver, manifest.block_size)
  needs = "It needs {rounded_size.with_noun("byte", "bytes")}"
  LeftOutLine {
    name: out.driver.name,
    priority: out.driver.priority,
    rounded_size,
    reason: match out.reason {
      :too_big => "too_big"
      :conflict(_) => "conflict"
      :outranked(_) => "outranked"
    },
    conflicts_with: if out.reason is :conflict(rival) { rival } else { none },
    explanation: match out.reason {
      :too_big => "{needs}, and the whole partition has {manifest.partition_size.with_commas()}."
      :conflict(rival) => "It can't ship with {rival}, which ranks ahead of it."
      :outranked(room) =>
        "{needs}, and the drivers that rank ahead of it leave {room.with_commas()}."
    },
  }
}
