// Saving a manifest and reading it back, and what is refused.
import json
import tasks
import server/scenarios { Reply, TestClient, checkpoint }
import ../manifest { Manifest }
import ./samples { manifest_with, one_driver }
import ./steps { add_team, sign_up, with_server, with_team }

test "a manifest reads back as it was saved" with scenarios {
  with_team((ann, team) => {
    path = "{team}/manifest"
    expect ann.get(path).status() == 404

    manifest = manifest_with(`{"name":"wifi","size":5000,"priority":-3,"conflicts":[]}`)
    saved = ann.put(path, manifest)
    expect ann.get(path).body == manifest
    expect ann.get(path).header("etag") == `"` + saved.text_at("revision") + `"`
  })
}

test "needs and marks read back only where they were sent" with scenarios {
  with_team((ann, team) => {
    path = "{team}/manifest"
    manifest = manifest_with(
      `{"name":"a","size":1,"priority":1,"conflicts":[],"needs":["b","c","b"]},`
        + `{"name":"b","size":1,"priority":1,"conflicts":[],"needs":["a"],"only_if_needed":true},`
        + `{"name":"c","size":1,"priority":1,"conflicts":[]},`
        + `{"name":"d","size":1,"priority":1,"conflicts":[],"needs":[],"only_if_needed":false}`
    )
    expect ann.put(path, manifest).status() == 200
    expect ann.get(path).body == manifest
  })
}

test "a bad manifest is refused with the field at fault, and changes nothing" with scenarios {
  with_team((ann, team) => {
    path = "{team}/manifest"
    expect ann.put(path, one_driver("wifi")).status() == 200

    good = `{"name":"a","size":1,"priority":1}`
    for (manifest, field) in [
      (manifest_with(good).replace("4096", "0"), "block_size"),
      (manifest_with(good).replace("8192", "-1"), "partition_size"),
      (manifest_with(`{"name":"","size":1,"priority":1}`), "drivers[0].name"),
      (manifest_with(`{"name":"a","size":1000000000000001,"priority":1}`), "drivers[0].size"),
      (manifest_with(`{"name":"a","size":1}`), "drivers[0].priority"),
      (manifest_with(`{"name":"a","size":1,"priority":1000000000000001}`), "drivers[0].priority"),
      (manifest_with(`{"name":"a","size":1,"priority":-1000000000000001}`), "drivers[0].priority"),
      (manifest_with(good).replace("4096", "1000000000000001"), "block_size"),
      (manifest_with("{good},{good}"), "drivers[1].name"),
      (manifest_with(`{"name":"a","size":1,"priority":1,"conflict":["b"]}`), "drivers[0].conflict"),
      (
        manifest_with(`{"name":"a","size":1,"priority":1,"conflicts":["a"]}`),
        "drivers[0].conflicts[0]",
      ),
      (
        manifest_with(good + `,{"name":"b","size":1,"priority":1,"conflicts":["a","A"]}`),
        "drivers[1].conflicts[1]",
      ),
      (manifest_with(`{"name":"a","size":1,"priority":1,"needs":["a"]}`), "drivers[0].needs[0]"),
      (manifest_with(`{"name":"a","size":1,"priority":1,"needs":["b"]}`), "drivers[0].needs[0]"),
      (manifest_with(`{"name":"a","size":1,"priority":1,"needs":[""]}`), "drivers[0].needs[0]"),
      (manifest_with(`{"name":"a","size":1,"priority":1,"needs":null}`), "drivers[0].needs"),
      (
        manifest_with(good + `,{"name":"b","size":1,"priority":1,"needs":["a","a","A"]}`),
        "drivers[1].needs[2]",
      ),
      (
        manifest_with(`{"name":"a","size":1,"priority":1,"only_if_needed":"yes"}`),
        "drivers[0].only_if_needed",
      ),
    ] {
      refusal = ann.put(path, manifest)
      expect refusal.status() == 400 and refusal.text_at("field") == field
    }

    expect ann.get(path).text_at("drivers.0.name") == "wifi"
  })
}

test "a manifest may have 1.15 MB of JSON, and a name 200 bytes" with scenarios {
  with_team((ann, team) => {
    path = "{team}/manifest"
    expect ann.put(path, one_driver("wifi").pad_end(1_150_000)).status() == 200
    expect ann.put(path, one_driver("wifi").pad_end(1_150_001)).status() == 413

    longest = "é".repeat(100)
    expect ann.put(path, one_driver(longest)).status() == 200
    expect ann.put(path, one_driver("{longest}a")).text_at("field") == "drivers[0].name"
  })
}

// Has the most drivers that are allowed, and leaves out their `conflicts`, as a client may.
fn crowded_manifest(name_size: Int) -> Text {
  drivers = List.filled_by(10_000, i => {
    json.object().put("name", i.zero_pad(name_size)).put("size", 1).put("priority", 1).finish()
  })

  manifest_with(drivers.join(","))
}

test "a manifest of nearly 1 MB can be read, and saved again as it was read" with scenarios {
  with_team((ann, team) => {
    path = "{team}/manifest"
    manifest = crowded_manifest(name_size: 65)
    expect 990_000 < manifest.size <= 1_000_000
    expect ann.put(path, manifest).status() == 200
    read = ann.get(path)
    expect ann.with_header("if-match", read.header("etag")).put(path, read.body).status() == 200
  })
}

test "a manifest that reads back at exactly 1.15 MB can be sent back" with scenarios {
  with_team((ann, team) => {
    path = "{team}/manifest"
    var crowded = json.decode<Manifest>(crowded_manifest(name_size: 65))
    for at in 0..1_150_000 - json.encode(crowded).size { crowded.drivers[at].size = 10 }
    manifest = json.encode(crowded)
    expect manifest.size == 1_150_000 and not manifest.contains("need")
    expect ann.put(path, manifest).status() == 200
    expect ann.get(path).body == manifest
  })
}

test "a manifest may declare 50,000 needs, counting repeats" with scenarios {
  with_team((ann, team) => {
    path = "{team}/manifest"
    drivers = `{"name":"a","size":1,"priority":1,"needs":["b"]},{"name":"b","size":1,"priority":1,"needs":[NEEDS"a"]}`
    most = manifest_with(drivers.replace("NEEDS", `"a",`.repeat(49_998)))
    expect ann.put(path, most).status() == 200
    refusal = ann.put(path, most.replace(`["b"]`, `["b","b"]`))
    expect refusal.status() == 400 and refusal.text_at("field") == "drivers"
  })
}

// Returns drivers of which each but the last needs the next.
fn chain(count: Int) -> Text {
  List
    .filled_by(count, i => {
      needs: List<Text> = if i + 1 < count { ["driver{i + 1}"] } else { [] }
      json.object()
        .put("name", "driver{i}")
        .put("size", 1)
        .put("priority", 1)
        .put("needs", needs)
        .finish()
    })
    .join(",")
}

// Saves a manifest, and then sends these drivers, which have to get 400 and change nothing.
fn refusal_of(owner: TestClient, drivers: Str) -> Reply {
  team = add_team(owner)
  expect owner.put("{team}/manifest", one_driver("wifi")).status() == 200
  earlier = owner.get("{team}/plan").body
  refusal = owner.put("{team}/manifest", manifest_with(drivers))
  expect refusal.status() == 400 and owner.get("{team}/plan").body == earlier
  refusal
}

test "a group may have 100 drivers" with scenarios {
  with_team((ann, team) => {
    expect ann.put("{team}/manifest", manifest_with(chain(100))).status() == 200
    expect refusal_of(ann, chain(101)).text_at("field") == "drivers[0].needs"

    // The first of these has a group of just 100.
    on_top = `{"name":"a","size":1,"priority":1,"needs":["driver201"]},`
      + `{"name":"b","size":1,"priority":1,"needs":["a"]},`
    expect refusal_of(ann, on_top + chain(300)).text_at("field") == "drivers[1].needs"
  })
}

test "a group that has two conflicting drivers is refused, and only the sender is told their names"
    with scenarios {
  with_server(() => {
    ann = sign_up("ann")
    since = checkpoint()
    drivers = `{"name":"a","size":1,"priority":1,"needs":["bravo","charlie"]},`
      + `{"name":"bravo","size":1,"priority":1,"conflicts":["charlie"]},`
      + `{"name":"charlie","size":1,"priority":1}`
    refusal = refusal_of(ann, drivers)
    expect refusal.text_at("field") == "drivers[0].needs"
    expect refusal.text_at("message")
      == "drivers[0].needs: makes a group with two drivers that conflict: bravo and charlie"
    expect since.places_reached("charlie").is_empty()

    // Whichever fault comes first in the list is the one that's reported, in the same form.
    too_large = refusal_of(ann, "{chain(101)},{drivers}")
    expect too_large.text_at("message")
      == "drivers[0].needs: makes a group of more than 100 drivers"
    expect refusal_of(ann, "{drivers},{chain(101)}").body == refusal.body
    expect refusal.text_at("error") == too_large.text_at("error")

    own_need = `{"name":"a","size":1,"priority":1},`
      + `{"name":"b","size":1,"priority":1,"needs":["a"],"conflicts":["a"],"only_if_needed":true}`
    expect refusal_of(ann, own_need).text_at("field") == "drivers[1].needs"
  })
}

test "a need that's the driver itself, or isn't listed, leaves the earlier plan" with scenarios {
  with_server(() => {
    driver = `{"name":"a","size":1,"priority":1,"needs":["NEED"]}`.replace("NEED", each("a", "b"))
    expect refusal_of(sign_up("ann"), driver).text_at("field") == "drivers[0].needs[0]"
  })
}

test "a manifest is refused if it would read back too large to send" with scenarios {
  with_team((ann, team) => {
    path = "{team}/manifest"
    manifest = crowded_manifest(name_size: 66)
    expect manifest.size < 1_150_000
    expect ann.put(path, manifest).status() == 413
    expect ann.get(path).status() == 404
  })
}

test "of two edits to the same revision, only one is saved" with scenarios {
  with_team((ann, team) => {
    path = "{team}/manifest"
    editor = ann.with_header("if-match", ann.put(path, one_driver("wifi")).header("etag"))
    statuses = simulate(
      only: [],
      () => tasks.map_index(2, i => editor.put(path, one_driver("{i}")).status()),
    )
    expect statuses.sorted() == [200, 412]
    expect ann.get(path).text_at("drivers.0.name") == if statuses[0] == 200 { "0" } else { "1" }
  })
}

test "whatever fails, a manifest is saved whole, and one that was acknowledged is kept"
    with scenarios {
  with_team((ann, team) => {
    path = "{team}/manifest"
    expect ann.put(path, one_driver("old")).status() == 200
    reply = simulate(() => ann.put(path, one_driver("new")))
    kept = ann.get(path).text_at("drivers.0.name")
    expect kept == "new" or (kept == "old" and reply.end is not :status(200))
  })
}

test "If-Match is stale if there's no manifest, or the same one has been saved again"
    with scenarios {
  with_team((ann, team) => {
    (path, manifest) = ("{team}/manifest", one_driver("wifi"))
    for etag in [`"abc"`, "*"] {
      refusal = ann.with_header("if-match", etag).put(path, manifest)
      expect refusal.status() == 412 and refusal.text_at("error") == "stale"
      missing = ann.get(path)
      expect missing.status() == 404 and missing.text_at("error") == "no_manifest"
    }

    (first, second) = (ann.put(path, manifest), ann.put(path, manifest))
    expect first.text_at("revision") != second.text_at("revision")
    late = ann.with_header("if-match", first.header("etag")).put(path, manifest)
    expect late.status() == 412 and late.text_at("error") == "stale"
  })
}
