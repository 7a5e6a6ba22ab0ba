// A slow model of README.md's rules, which tries every set of drivers, and shares no code with the
// planner or the report. Its numbers are small, so that ties, conflicts and full partitions are
// common.
import json
import ./manifest { Driver, DriverName, Manifest }

pub type Few = Int where 0 <= it <= 7
pub type Small = Int where 0 <= it <= 24
pub data Sketch { size: Small, priority: Few, conflicts: (Few?, Few?) }

pub fn drivers_from(sketches: [Sketch]) -> List<Driver> {
  var drivers = List<Driver>()
  for at, sketch in sketches.first_items(8) {
    rivals = [sketch.conflicts.0, sketch.conflicts.1].filter_map(other => other)
    conflicts = rivals.filter(other => other != at).map(other => DriverName("{other}"))
    drivers.push(Driver { name: "{at}", size: sketch.size, priority: sketch.priority, conflicts })
  }

  drivers
}

fn space_for(driver: Driver, block_size: Int) -> Int {
  var space = 0
  while space < driver.size { space += block_size }
  space
}

fn can_ship(set: [Driver], manifest: Manifest) -> Bool {
  set.sum(driver => space_for(driver, manifest.block_size)) <= manifest.partition_size
    and set.all(a => set.all(b => not a.conflicts.has(b.name)))
}

// Each driver is worth more than all of those behind it together.
fn worth(driver: Driver, manifest: Manifest) -> Int {
  space = space_for(driver, manifest.block_size)
  2.pow(manifest.drivers.count(other => {
    (other.priority, space, driver.name)
      < (driver.priority, space_for(other, manifest.block_size), other.name)
  }))
}

pub fn best_set(manifest: Manifest) -> List<Driver> {
  var sets: List<List<Driver>> = [[]]
  for driver in manifest.drivers { sets += sets.map(set => set + [driver]) }
  shippable = sets.filter(set => can_ship(set, manifest))
  shippable.max_by(set => set.sum(driver => worth(driver, manifest)))
    else panic("the empty set ships")
}

// Like `drivers_from`, but it leaves out conflicts with unlisted drivers, so a server accepts it.
pub fn valid_manifest(sketches: [Sketch], room: Small, block: Few) -> Manifest {
  var drivers = drivers_from(sketches)
  names = drivers.map(driver => driver.name)
  for edit driver in drivers { driver.conflicts.retain(name => names.has(name)) }
  Manifest { partition_size: 2 * room, block_size: block + 1, drivers }
}

// Checks each field of a report's JSON, and the order of its lists.
pub fn expect_right_report(body: Str, manifest: Manifest) {
  report = json.parse(body)
  best = best_set(manifest)
  used = best.sum(driver => space_for(driver, manifest.block_size))
  expect report.at("partition_size").int() == manifest.partition_size
  expect report.at("block_size").int() == manifest.block_size
  expect report.at("used").int() == used
  expect report.at("free").int() == manifest.partition_size - used

  var ahead = List<Driver>(), left_out_count = 0
  for driver in manifest.drivers.sorted_by(each => -worth(each, manifest)) {
    if best.has(driver) {
      expect_names(report.at("chosen").item(ahead.size), driver, manifest)
      ahead.push(driver)
    } else {
      line = report.at("left_out").item(left_out_count)
      expect_names(line, driver, manifest)
      expect_explains(line, driver, ahead, manifest)
      left_out_count += 1
    }
  }

  expect report.at("chosen").items().count() == ahead.size
  expect report.at("left_out").items().count() == left_out_count
}

fn expect_names(line: json.Node, driver: Driver, manifest: Manifest) {
  expect line.at("name").text() == driver.name
  expect line.at("priority").int() == driver.priority
  expect line.at("rounded_size").int() == space_for(driver, manifest.block_size)
}

// `ahead` has the chosen drivers that rank ahead of this one.
fn expect_explains(line: json.Node, driver: Driver, ahead: [Driver], manifest: Manifest) {
  (reason, explanation) = (line.at("reason").text(), line.at("explanation").text())
  named_rival = line.at("conflicts_with").opt_text()
  space = space_for(driver, manifest.block_size)
  needs = if space == 1 { "It needs 1 byte" } else { "It needs {space} bytes" }
  rivals =
    ahead.filter(other => other.conflicts.has(driver.name) or driver.conflicts.has(other.name))
  if space > manifest.partition_size {
    expect reason == "too_big" and named_rival is none
    expect explanation == "{needs}, and the whole partition has {manifest.partition_size}."
  } else if not rivals.is_empty() {
    name = named_rival else panic("a conflict names no rival")
    expect reason == "conflict" and rivals.any(rival => rival.name == name)
    expect explanation == "It can't ship with {name}, which ranks ahead of it."
  } else {
    room = manifest.partition_size - ahead.sum(other => space_for(other, manifest.block_size))
    expect reason == "outranked" and named_rival is none
    expect explanation == "{needs}, and the drivers that rank ahead of it leave {room}."
  }
}
