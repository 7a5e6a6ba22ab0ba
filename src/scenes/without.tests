// Leaving drivers out of one plan, and refusing any other query.
import json
import tasks
import server/scenarios { Reply, TestClient, anonymous, checkpoint }
import ../manifest { Manifest }
import ../model
import ./samples { with_rival_and_library }
import ./steps { add_pipeline, add_team, log_in, sign_up, with_server, with_team }

// Whoever asks for a plan, and the route that they ask.
data Asker { client: TestClient, path: Text }

fn Asker.get(self, query: Str) -> Reply { @client.get("{@path}{query}") }

// A test that calls this runs once for each of the two plan routes.
fn each_asker(owner: TestClient, team: Str) -> Asker {
  (pipeline, _) = add_pipeline(owner, team)
  each(Asker { client: owner, path: "{team}/plan" }, Asker { client: pipeline, path: "/plan" })
}

// Saves the manifest for a new team.
fn asker_for(manifest: Str) -> Asker {
  ann = sign_up("ann")
  team = add_team(ann)
  expect ann.put("{team}/manifest", manifest).status() == 200
  each_asker(ann, team)
}

const five_drivers = `{"partition_size":100,"block_size":10,"drivers":[`
  + `{"name":"wifi","size":41,"priority":9,"conflicts":[]},`
  + `{"name":"wifi-old","size":30,"priority":7,"conflicts":["wifi"]},`
  + `{"name":"audio","size":40,"priority":5,"conflicts":[]},`
  + `{"name":"huge","size":101,"priority":3,"conflicts":[]},`
  + `{"name":"led","size":20,"priority":1,"conflicts":[]}]}`

// Describes a plan in one line, with the chosen drivers first.
fn outline(plan: Reply) -> Text {
  chosen = List.filled_by(plan.int_at("chosen.size"), i => plan.text_at("chosen.{i}.name"))
  left_out = List.filled_by(plan.int_at("left_out.size"), i => {
    "{plan.text_at("left_out.{i}.name")} {plan.text_at("left_out.{i}.reason")}"
  })

  "{chosen.join(", ")} use {plan.int_at("used")}; {left_out.join(", ")}"
}

test "other drivers can have an excluded one's room, and so can its rival" with scenarios {
  with_server(() => {
    asker = asker_for(five_drivers)
    no_audio = asker.get("?without=audio")
    expect outline(no_audio) == "wifi, led use 70; wifi-old conflict, audio excluded, huge too_big"
    expect no_audio.int_at("free") == 30
    expect no_audio.json_at("left_out.1")
      == `{"name":"audio","priority":5,"rounded_size":40,"reason":"excluded",`
        + `"explanation":"This request asked to leave it out."}`

    no_wifi = asker.get("?without=wifi")
    expect outline(no_wifi) == "wifi-old, audio, led use 90; wifi excluded, huge too_big"
    expect no_wifi.int_at("left_out.0.rounded_size") == 50
  })
}

test "the order of the excluded names makes no difference, nor does a repeat" with scenarios {
  with_server(() => {
    asker = asker_for(five_drivers)
    plan = asker.get("?without=huge&without=wifi-old&without=huge")
    expect outline(plan) == "wifi, audio use 90; wifi-old excluded, huge excluded, led outranked"
    expect not plan.contains("conflicts_with")
    expect plan.text_at("left_out.2.explanation")
      == "It needs 20 bytes, and the drivers that rank ahead of it leave 10."
    expect asker.get("?without=wifi-old&without=huge").body == plan.body
  })
}

test "one request's `without` changes nothing for the others, at the same time or later"
    with scenarios {
  with_team((ann, team) => {
    revision = ann.put("{team}/manifest", five_drivers).text_at("revision")
    asker = each_asker(ann, team)
    queries = ["", "?without=audio", "?without=wifi", "?without=huge&without=wifi-old&without=huge"]
    alone = queries.map(query => asker.get(query))
    expect outline(alone[0]) == "wifi, audio use 90; wifi-old conflict, huge too_big, led outranked"
    expect alone.all(plan => plan.text_at("revision") == revision)

    together = simulate(only: [], () => tasks.map_index(4, i => asker.get(queries[i]).body))
    expect together == alone.map(plan => plan.body)
    expect asker.get("").body == alone[0].body
    expect ann.get("{team}/manifest").body == five_drivers
    expect ann.get("{team}/manifest").header("etag") == `"` + revision + `"`
  })
}

test "`without` takes at most 20 values, each the exact name of a listed driver" with scenarios {
  with_server(() => {
    asker = asker_for(five_drivers)
    most = "?without=audio" + "&without=audio".repeat(19)
    expect asker.get(most).body == asker.get("?without=audio").body

    since = checkpoint()
    for query in [
      "?without=Wifi",
      "?without=",
      "?without",
      "?without=audio,led",
      "?without=audio&without=nothing",
      "?without=audio&without=",
      "?without=audio%20",
      "?without=%FF",
      "?without=%zz",
      "?without={"a".repeat(201)}",
      "{most}&without=audio",
    ] {
      refusal = asker.get(query)
      expect refusal.status() == 400 and refusal.text_at("field") == "without"
    }

    expect asker.get("?without=led&without=audiio").text_at("message")
      == "without: value 2 has to name a listed driver"
    expect since.places_reached("audiio").is_empty()
  })
}

const three_drivers = `{"partition_size":100,"block_size":10,"drivers":[`
  + `{"name":"wifi","size":41,"priority":9},{"name":"audio","size":40,"priority":5},`
  + `{"name":"led","size":20,"priority":1}]}`

test "a plan is refused if its query has any parameter but `without`" with scenarios {
  with_team((ann, team) => {
    bo = sign_up("bo")
    expect ann.put("{team}/manifest", three_drivers).status() == 200
    asker = each_asker(ann, team)
    for query in [
      "?without[]=audio",
      "?without%5B%5D=audio",
      "?without[0]=audio",
      "?Without=audio",
      "?witout=audio",
      "?audio",
      "?=audio",
      "?=",
      "?%ff=1",
      "?build=1",
      "?build=1&build=%zz",
      "??without=audio",
      "?without=audio&exclude=wifi",
    ] {
      refusal = asker.get(query)
      expect refusal.status() == 400 and refusal.text_at("field") == "without"
      expect refusal.text_at("message") == "without: is the only parameter"

      (hidden, missing) = (bo.get("{team}/plan{query}"), bo.get("/teams/none/plan{query}"))
      expect hidden.status() == missing.status() and hidden.body == missing.body
    }
  })
}

// The ways to write one part of a query, and the driver that each asks to leave out.
table QueryPart | written: Str        | excludes: Str {
  stray         | ""                  | ""
  plain         | "without=audio"     | "audio"
  encoded       | "%77ith%6fut=%6Ced" | "led"
  last_encoded  | "withou%74=wifi"    | "wifi"
}

test "a plan leaves out what each parameter names, and one more of any other name is refused" (
  parts: [QueryPart; 3],
  prefix: [u8],
  suffix: [u8],
  has_value: Bool,
) with scenarios {
  with_server(() => {
    asker = asker_for(three_drivers)
    written = parts.map(part => "{part.written}")
    plan = asker.get("?{written.join("&")}")
    without = parts.filter(part => part is not :stray).map(part => "{part.excludes}")
    model.expect_right_report(plan.body, json.decode<Manifest>(three_drivers), without)

    for name in [
      concat([prefix, "without"]),
      concat(["without", suffix]),
      concat([prefix, suffix]),
    ] {
      if name == "without".bytes or (name.is_empty() and not has_value) { continue }
      for at in 0..=written.size {
        var all = copy written
        all.insert(at, name.percent_encode() + if has_value { "=audio" } else { "" })
        refusal = asker.get("?{all.join("&")}")
        expect refusal.status() == 400 and refusal.text_at("field") == "without"
      }
    }
  })
}

test "an empty query or a stray & still gets a plan, and other routes ignore other parameters"
    with scenarios {
  with_server(() => {
    asker = asker_for(three_drivers)
    for query in ["", "?", "?&"] {
      expect outline(asker.get(query)) == "wifi, audio use 90; led outranked"
    }

    for query in ["?without=audio", "?without=audio&", "?with%6Fut=audio"] {
      expect outline(asker.get(query)) == "wifi, led use 70; audio excluded"
    }

    expect log_in("ann").get("/teams?limit=1&x=1").status() == 200
  })
}

test "an excluded name is percent-encoded, and may have a comma" with scenarios {
  with_server(() => {
    asker = asker_for(
      `{"partition_size":30,"block_size":10,"drivers":[{"name":"snd,usb","size":10,"priority":3},`
        + `{"name":"c++ é","size":10,"priority":2},{"name":"snd","size":10,"priority":1}]}`
    )
    plan = asker.get("?without=snd%2Cusb&without=c%2B%2B%20%C3%A9")
    expect outline(plan) == "snd use 10; snd,usb excluded, c++ é excluded"
    expect asker.get("?without=snd,usb&without=c%2B%2B+%C3%A9").body == plan.body
    expect asker.get("?without=c++%20%C3%A9").status() == 400
  })
}

test "a driver that needs an excluded one isn't shipped" with scenarios {
  with_server(() => {
    plan = asker_for(with_rival_and_library("wifi")).get("?without=core")
    expect outline(plan) == "old use 4096; wifi needs_excluded, core excluded"
    expect plan.json_at("left_out.0")
      == `{"name":"wifi","priority":2,"rounded_size":4096,"reason":"needs_excluded","through":"core",`
        + `"explanation":"It needs core, which this request asked to leave out."}`
  })
}

test "`without` gets 404 if there's no manifest, and tells an outsider no names" with scenarios {
  with_team((ann, team) => {
    bo = sign_up("bo")
    refusal = each_asker(ann, team).get("?without=audio")
    expect refusal.status() == 404 and refusal.text_at("error") == "no_manifest"

    expect ann.put("{team}/manifest", five_drivers).status() == 200
    for query in ["?without=audio", "?without=nothing", "?" + "without=audio&".repeat(21)] {
      hidden = bo.get("{team}/plan{query}")
      expect hidden.status() == 404 and hidden.body == bo.get("{team}/plan").body
      expect anonymous().get("/plan{query}").status() == 401
    }
  })
}

test "a manifest with no drivers has an empty plan, and nothing to leave out" with scenarios {
  with_server(() => {
    asker = asker_for(`{"partition_size":105,"block_size":10,"drivers":[]}`)
    plan = asker.get("")
    expect plan.int_at("used") == 0 and plan.int_at("free") == 105
    expect plan.json_at("chosen") == "[]" and plan.json_at("left_out") == "[]"
    refusal = asker.get("?without=a")
    expect refusal.status() == 400 and refusal.text_at("field") == "without"
  })
}
