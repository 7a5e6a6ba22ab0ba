// A slow model of README.md's rules, which tries every set of drivers, and shares no code with the
// planner or the report. Its numbers are small, so that ties, conflicts and full partitions are
// common.
import json
import ./manifest { Driver, DriverName, Manifest }

pub type Few = Int where 0 <= it <= 7
pub type Small = Int where 0 <= it <= 24
pub data Sketch { size: Small, priority: Few, conflicts: (Few?, Few?) }

pub fn drivers_from(sketches: [Sketch]) -> List<Driver> {
  var drivers = List<Driver>()
  for at, sketch in sketches.first_items(8) {
    rivals = [sketch.conflicts.0, sketch.conflicts.1].filter_map(other => other)
    conflicts = rivals.filter(other => other != at).map(other => DriverName("{other}"))
    drivers.push(Driver { name: "{at}", size: sketch.size, priority: sketch.priority, conflicts })
  }

  drivers
}

// What a sketch's driver needs. It's apart, so that tests can try the same drivers without it.
pub data Wants { needs: (Few?, Few?), only_if_needed: Bool }

// Some of the groups may then have a conflict.
pub fn with_needs(take manifest: Manifest, wants: [Wants]) -> Manifest {
  count = manifest.drivers.size
  for at, each in wants.first_items(count) {
    others = [each.needs.0, each.needs.1].filter_map(other => other).map(other => other % count)
    manifest.drivers[at].needs =
      others.filter(other => other != at).map(other => DriverName("{other}"))
    manifest.drivers[at].only_if_needed = each.only_if_needed
  }

  manifest
}

// Leaves out each conflict that's inside a group, so a server accepts it.
fn without_clashes(manifest: Manifest) -> Manifest {
  groups = manifest.drivers.map(driver => group(driver, manifest).map(member => member.name))
  var drivers = copy manifest.drivers
  for edit driver in drivers {
    name = driver.name
    driver.conflicts.retain(rival => not groups.any(names => names.has(name) and names.has(rival)))
  }

  Manifest { ..manifest, drivers }
}

fn is_library(driver: Driver) -> Bool { driver.only_if_needed else false }

// These drivers and all that they need, in the manifest's order.
fn with_all_needed(drivers: [Driver], manifest: Manifest) -> List<Driver> {
  var names = drivers.map(driver => driver.name)
  for _ in manifest.drivers {
    for driver in manifest.drivers {
      if names.has(driver.name) and driver.needs is some(needs) {
        for name in needs { names.push_unique(name) }
      }
    }
  }

  manifest.drivers.filter(driver => names.has(driver.name))
}

pub fn group(driver: Driver, manifest: Manifest) -> List<Driver> {
  with_all_needed([driver], manifest)
}

fn are_rivals(a: Driver, b: Driver) -> Bool { a.conflicts.has(b.name) or b.conflicts.has(a.name) }

pub fn has_conflict(set: [Driver]) -> Bool { set.any(a => set.any(b => are_rivals(a, b))) }

fn space_for(driver: Driver, block_size: Int) -> Int {
  var space = 0
  while space < driver.size { space += block_size }
  space
}

fn space_for_all(set: [Driver], manifest: Manifest) -> Int {
  set.sum(driver => space_for(driver, manifest.block_size))
}

fn can_ship(set: [Driver], manifest: Manifest) -> Bool {
  space_for_all(set, manifest) <= manifest.partition_size and not has_conflict(set)
}

// Each driver is worth more than all of those behind it together.
fn worth(driver: Driver, manifest: Manifest) -> Int {
  space = space_for(driver, manifest.block_size)
  2.pow(manifest.drivers.count(other => {
    (other.priority, space, driver.name)
      < (driver.priority, space_for(other, manifest.block_size), other.name)
  }))
}

// A library is worth nothing, and is in a set only because another driver needs it. No set may have
// a driver that's named in `without`.
pub fn best_set(manifest: Manifest, without: [Text] = []) -> List<Driver> {
  var sets: List<List<Driver>> = [[]]
  for driver in manifest.drivers {
    if not is_library(driver) { sets += sets.map(set => set + [driver]) }
  }

  shippable = sets.filter(set => {
    whole = with_all_needed(set, manifest)
    can_ship(whole, manifest) and not whole.any(driver => without.has(driver.name))
  })

  best = shippable.max_by(set => set.sum(driver => worth(driver, manifest)))
    else panic("the empty set ships")
  with_all_needed(best, manifest)
}

// Like `drivers_from`, but it leaves out conflicts with unlisted drivers, so a server accepts it.
pub fn valid_manifest(sketches: [Sketch], room: Small, block: Few) -> Manifest {
  var drivers = drivers_from(sketches)
  names = drivers.map(driver => driver.name)
  for edit driver in drivers { driver.conflicts.retain(name => names.has(name)) }
  Manifest { partition_size: 2 * room, block_size: block + 1, drivers }
}

pub fn valid_with_needs(sketches: [Sketch], wants: [Wants], room: Small, block: Few) -> Manifest {
  without_clashes(with_needs(valid_manifest(sketches, room, block), wants))
}

// Returns the names at those of the positions that the manifest has.
pub fn names_at(positions: [Few], manifest: Manifest) -> List<Text> {
  positions.filter_map(at => manifest.drivers.get(at).map(driver => "{driver.name}"))
}

// Checks each field of a report's JSON, and the order of its lists.
pub fn expect_right_report(body: Str, manifest: Manifest, without: [Text] = []) {
  report = json.parse(body)
  best = best_set(manifest, without)
  used = space_for_all(best, manifest)
  expect report.at("partition_size").int() == manifest.partition_size
  expect report.at("block_size").int() == manifest.block_size
  expect report.at("used").int() == used
  expect report.at("free").int() == manifest.partition_size - used

  in_order = manifest.drivers.sorted_by(each => -worth(each, manifest))
  var ahead = List<Driver>(), left_out_count = 0
  for driver in in_order {
    if best.has(driver) {
      line = report.at("chosen").item(ahead.size)
      expect_names(line, driver, manifest)
      expect line.at("needed_by").opt_text() == bringer_of(driver, best, manifest)
      ahead.push(driver)
    } else {
      line = report.at("left_out").item(left_out_count)
      expect_names(line, driver, manifest)
      earlier = with_all_needed(ahead.filter(other => not is_library(other)), manifest)
      expect_explains(line, driver, earlier, manifest, without)
      left_out_count += 1
    }
  }

  expect report.at("chosen").items().count() == ahead.size
  expect report.at("left_out").items().count() == left_out_count
}

// The first of the chosen drivers to have a turn and this one in its group, unless that's itself.
fn bringer_of(driver: Driver, chosen: [Driver], manifest: Manifest) -> Text? {
  wanting = chosen.filter(other => not is_library(other) and group(other, manifest).has(driver))
  first = wanting.max_by(other => worth(other, manifest)) else panic("nothing needs it")
  if first == driver { none } else { first.name }
}

fn expect_names(line: json.Node, driver: Driver, manifest: Manifest) {
  expect line.at("name").text() == driver.name
  expect line.at("priority").int() == driver.priority
  expect line.at("rounded_size").int() == space_for(driver, manifest.block_size)
}

// `earlier` has the drivers that were chosen before this one's turn.
fn expect_explains(
  line: json.Node,
  driver: Driver,
  earlier: [Driver],
  manifest: Manifest,
  without: [Text],
) {
  (reason, explanation) = (line.at("reason").text(), line.at("explanation").text())
  expect reason == "conflict" or line.at("conflicts_with").opt_text() is none
  expect reason is "conflict" | "needs_excluded" or line.at("through").opt_text() is none

  members = group(driver, manifest)
  barred = members.filter(member => earlier.any(other => are_rivals(member, other)))
  excluded = members.filter(member => without.has(member.name))
  if excluded.has(driver) {
    expect reason == "excluded"
    expect explanation == "This request asked to leave it out."
  } else if is_library(driver) {
    expect reason == "not_needed"
    expect explanation == "It ships only if needed, and no chosen driver needs it."
  } else if excluded.max_by(member => worth(member, manifest)) is some(member) {
    expect reason == "needs_excluded" and line.at("through").text() == member.name
    expect explanation == "It needs {member.name}, which this request asked to leave out."
  } else if space_for_all(members, manifest) > manifest.partition_size {
    needs = needs_phrase(driver, members, " with its dependencies", manifest)
    expect reason == "too_big"
    expect explanation == "{needs}, and the whole partition has {manifest.partition_size}."
  } else if barred.max_by(member => (member == driver, worth(member, manifest))) is some(member) {
    expect reason == "conflict"
    expect_explains_conflict(line, driver, member, earlier, manifest)
  } else {
    missing = members.filter(member => not earlier.has(member))
    needs = needs_phrase(driver, missing, " with what it would bring in", manifest)
    room = manifest.partition_size - space_for_all(earlier, manifest)
    has_needs = manifest.drivers.any(each => group(each, manifest).size > 1)
    which = if has_needs { "chosen before its turn" } else { "that rank ahead of it" }
    expect reason == "outranked"
    expect explanation == "{needs}, and the drivers {which} leave {room}."
  }
}

fn needs_phrase(driver: Driver, counted: [Driver], if_more: Str, manifest: Manifest) -> Text {
  space = space_for_all(counted, manifest)
  needs = if space == 1 { "It needs 1 byte" } else { "It needs {space} bytes" }
  if space > space_for(driver, manifest.block_size) { needs + if_more } else { needs }
}

// `member` is the one of the driver's group that has the conflict.
fn expect_explains_conflict(
  line: json.Node,
  driver: Driver,
  member: Driver,
  earlier: [Driver],
  manifest: Manifest,
) {
  name = line.at("conflicts_with").text()
  rival = earlier.first_where(other => other.name == name) else panic("the rival isn't chosen")
  expect are_rivals(member, rival)

  (through, explanation) = (line.at("through").opt_text(), line.at("explanation").text())
  brought = bringer_of(rival, earlier, manifest).map(bringer => "{bringer} brought in")
  if member == driver {
    expect through is none
    expect explanation == "It can't ship with {name}, which {brought else "ranks ahead of it"}."
  } else {
    origin = brought else "was chosen earlier"
    expect through is some(needed) and needed == member.name
    expect explanation == "It needs {member.name}, which can't ship with {name}, which {origin}."
  }
}
