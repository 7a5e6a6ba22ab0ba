import ./driver_helpers { new_driver }
import ./manifest { Driver }
import ./model { Few, Sketch, Small, Wants }

test "a report explains each kind of reason" {
  manifest = json.decode<Manifest>(
    `{"partition_size":16384,"block_size":4096,"drivers":[`
      + `{"name":"audio","size":4097,"priority":5},`
      + `{"name":"gpu","size":20000,"priority":10},`
      + `{"name":"leds","size":100,"priority":1},`
      + `{"name":"wifi","size":9000,"priority":9},`
      + `{"name":"wifi-old","size":2000,"priority":7,"conflicts":["wifi"]}]}`
  )
  expect json.encode(report_on(manifest, "r1"))
    == `{"revision":"r1","partition_size":16384,"block_size":4096,"used":16384,"free":0,"chosen":[`
      + `{"name":"wifi","priority":9,"rounded_size":12288},`
      + `{"name":"leds","priority":1,"rounded_size":4096}],"left_out":[`
      + `{"name":"gpu","priority":10,"rounded_size":20480,"reason":"too_big",`
      + `"explanation":"It needs 20,480 bytes, and the whole partition has 16,384."},`
      + `{"name":"wifi-old","priority":7,"rounded_size":4096,"reason":"conflict","conflicts_with":"wifi",`
      + `"explanation":"It can't ship with wifi, which ranks ahead of it."},`
      + `{"name":"audio","priority":5,"rounded_size":8192,"reason":"outranked",`
      + `"explanation":"It needs 8,192 bytes, and the drivers that rank ahead of it leave 4,096."}]}`
}

// Has the fields of each line that say why, and then `used`.
fn summary(partition_size: u8, drivers: [Driver], without: [Text] = []) -> List<Text> {
  report = report_on(Manifest { partition_size, block_size: 10, drivers }, "r1", without)
  chosen = report.chosen.map(line => "{line.name}{field("needed_by", line.needed_by)}")
  left_out = report.left_out.map(line => {
    rivals = field("conflicts_with", line.conflicts_with) + field("through", line.through)
    "{line.name} ({line.rounded_size}) {line.reason}{rivals}: {line.explanation}"
  })

  chosen + left_out + ["used {report.used}"]
}

fn field(name: Str, value: Text?) -> Text { " {name}={value else return ""}" }

fn wireless_drivers() -> List<Driver> {
  [
    new_driver("iwlmvm", 25, 90, needs: ["mac80211"]),
    new_driver("audio", 30, 50),
    new_driver("mac80211", 21, 5, needs: ["cfg80211"]),
    new_driver("cfg80211", 11, 5),
    new_driver("led", 20, 1),
  ]
}

test "a driver brings in its whole group, ahead of higher drivers" {
  expect summary(100, wireless_drivers()) == [
    "iwlmvm",
    "cfg80211 needed_by=iwlmvm",
    "mac80211 needed_by=iwlmvm",
    "led",
    "audio (30) outranked: It needs 30 bytes, and the drivers chosen before its turn leave 20.",
    "used 100",
  ]
}

test "when a group is too big, its other drivers still have their turns" {
  expect summary(70, wireless_drivers()) == [
    "audio",
    "cfg80211",
    "led",
    "iwlmvm (30) too_big: It needs 80 bytes with its dependencies, and the whole partition has 70.",
    "mac80211 (30) outranked: It needs 30 bytes, and the drivers chosen before its turn leave 20.",
    "used 70",
  ]
}

test "a driver that's only_if_needed has no turn" {
  var drivers = wireless_drivers()
  for at in [2, 3] { drivers[at].only_if_needed = true }
  expect summary(70, drivers) == [
    "audio",
    "led",
    "iwlmvm (30) too_big: It needs 80 bytes with its dependencies, and the whole partition has 70.",
    "cfg80211 (20) not_needed: It ships only if needed, and no chosen driver needs it.",
    "mac80211 (30) not_needed: It ships only if needed, and no chosen driver needs it.",
    "used 50",
  ]
  expect summary(100, drivers) == summary(100, wireless_drivers())
}

test "a driver that needs an excluded one says which, and others have its room" {
  why = "needs_excluded through=cfg80211: It needs cfg80211, which this request asked to leave out."
  expect summary(100, wireless_drivers(), ["cfg80211"]) == [
    "audio",
    "led",
    "iwlmvm (30) {why}",
    "cfg80211 (20) excluded: This request asked to leave it out.",
    "mac80211 (30) {why}",
    "used 50",
  ]
}

test "a shared driver takes its room once" {
  drivers = [
    new_driver("a", 20, 9, needs: ["core"]),
    new_driver("b", 20, 8, needs: ["core"]),
    new_driver("c", 10, 7, needs: ["core", "fw"]),
    new_driver("core", 40, 1),
    new_driver("fw", 20, 0),
  ]
  expect summary(100, drivers) == [
    "a",
    "b",
    "core needed_by=a",
    "fw",
    "c (10) outranked: It needs 30 bytes with what it would bring in, "
      + "and the drivers chosen before its turn leave 20.",
    "used 100",
  ]
}

test "a conflict names the needed driver that has it, and whichever brought the rival in" {
  drivers = [
    new_driver("gpu", 10, 9, needs: ["drm"]),
    new_driver("vesa", 10, 8, conflicts: ["drm"]),
    new_driver("splash", 10, 7, needs: ["vesa"]),
    new_driver("drm", 10, 1),
  ]
  expect summary(100, drivers) == [
    "gpu",
    "drm needed_by=gpu",
    "vesa (10) conflict conflicts_with=drm: It can't ship with drm, which gpu brought in.",
    "splash (10) conflict conflicts_with=drm through=vesa: "
      + "It needs vesa, which can't ship with drm, which gpu brought in.",
    "used 20",
  ]
}

test "a circle ships whole or not at all" {
  drivers = [
    new_driver("z", 50, 9),
    new_driver("x", 30, 5, needs: ["y"]),
    new_driver("y", 30, 2, needs: ["x"]),
  ]
  why = "It needs 60 bytes with what it would bring in, and the drivers chosen before its turn leave 50."
  expect summary(100, drivers)
    == ["z", "x (30) outranked: {why}", "y (30) outranked: {why}", "used 50"]
  expect summary(110, drivers) == ["z", "x", "y needed_by=x", "used 110"]
}

test "a report's numbers add up, and it has every driver" (manifest: Manifest) {
  report = report_on(manifest, "r1")
  expect report.used == report.chosen.sum(line => line.rounded_size)
  expect report.used + report.free == manifest.partition_size
  names = report.chosen.map(line => line.name) + report.left_out.map(line => line.name)
  expect names.sorted() == manifest.drivers.map(driver => "{driver.name}").sorted()
}

test "a report's JSON agrees with the model" (sketches: [Sketch], room: Small, block: Few) {
  manifest = model.valid_manifest(sketches, room, block)
  model.expect_right_report(json.encode(report_on(manifest, "r1")), manifest)
}

test "a report on drivers with needs agrees with the model, whatever their order" (
  sketches: [Sketch; 8],
  wants: [Wants],
  room: Small,
  block: Few,
) {
  manifest = model.valid_with_needs(sketches, wants, room, block)
  for partition_size in [manifest.partition_size, 3 * manifest.partition_size] {
    sized = Manifest { ..manifest, partition_size }
    report = report_on(sized, "r1")
    model.expect_right_report(json.encode(report), sized)
    expect report == report_on(Manifest { ..sized, drivers: sized.drivers.reversed() }, "r1")
  }
}

test "a report without some drivers agrees with the model, whatever the order of their names" (
  sketches: [Sketch; 8],
  wants: [Wants],
  excluded: [Few; 3],
  room: Small,
  block: Few,
) {
  valid = model.valid_with_needs(sketches, wants, room, block)
  manifest = Manifest { ..valid, partition_size: 2 * valid.partition_size }
  for count in [1, 3] {
    without = model.names_at(excluded[..count], manifest)
    report = report_on(manifest, "r1", without)
    model.expect_right_report(json.encode(report), manifest, without)
    expect report == report_on(manifest, "r1", without.reversed() + without)
  }
}
