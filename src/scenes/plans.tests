// The plan that each route gives for the saved manifest. without.tests has the query.
import json
import tasks
import server/scenarios { power_loss, start }
import ../model { Few, Sketch, Small, Wants }
import ./samples { with_rival }
import ./steps { add_pipeline, with_team }

test "the plan follows the latest manifest" with scenarios {
  with_team((ann, team) => {
    expect ann.get("{team}/plan").status() == 404
    expect ann.get("{team}/plan").text_at("error") == "no_manifest"

    for name in ["wifi", "audio"] {
      revision = ann.put("{team}/manifest", with_rival(name)).text_at("revision")
      plan = ann.get("{team}/plan")
      expect plan.text_at("revision") == revision
      expect plan.int_at("chosen.size") == 1 and plan.text_at("chosen.0.name") == name
      expect plan.text_at("left_out.0.conflicts_with") == name
    }
  })
}

test "a manifest with needs and marks reads back, and has the same plan after a restart"
    with scenarios {
  with_team((ann, team) => {
    manifest = `{"partition_size":70,"block_size":10,"drivers":[`
      + `{"name":"iwlmvm","size":25,"priority":90,"conflicts":[],"needs":["mac80211"]},`
      + `{"name":"audio","size":30,"priority":50,"conflicts":[]},`
      + `{"name":"mac80211","size":21,"priority":5,"conflicts":[],"needs":["cfg80211"],"only_if_needed":true},`
      + `{"name":"cfg80211","size":11,"priority":5,"conflicts":[],"only_if_needed":true},`
      + `{"name":"led","size":20,"priority":1,"conflicts":[]}]}`
    expect ann.put("{team}/manifest", manifest).status() == 200
    plan = ann.get("{team}/plan")
    expect plan.int_at("used") == 50 and plan.text_at("left_out.1.reason") == "not_needed"

    power_loss()
    start([])
    expect ann.get("{team}/manifest").body == manifest
    expect ann.get("{team}/plan").body == plan.body

    expect ann.put("{team}/manifest", manifest.replace(":70,", ":100,")).status() == 200
    expect ann.get("{team}/plan").json_at("chosen.1")
      == `{"name":"cfg80211","priority":5,"rounded_size":20,"needed_by":"iwlmvm"}`
  })
}

test "a pipeline gets the model's report on whatever manifest was saved" (
  sketches: [Sketch],
  wants: [Wants],
  excluded: [Few; 2],
  room: Small,
  block: Few,
) with scenarios {
  with_team((ann, team) => {
    (pipeline, _) = add_pipeline(ann, team)
    plain = model.valid_manifest(sketches, room, block)
    for manifest in [plain, model.valid_with_needs(sketches, wants, room, block)] {
      revision = ann.put("{team}/manifest", json.encode(manifest)).text_at("revision")
      for without in [model.names_at(excluded, manifest), []] {
        values = without.map(name => "without={name}")
        query: Text = if without.is_empty() { "" } else { "?{values.join("&")}" }
        for reply in [pipeline.get("/plan{query}"), ann.get("{team}/plan{query}")] {
          expect reply.text_at("revision") == revision
          model.expect_right_report(reply.body, manifest, without)
        }
      }
    }
  })
}

test "a build that runs during an edit gets the whole of one plan or the other" with scenarios {
  with_team((ann, team) => {
    (pipeline, _) = add_pipeline(ann, team)
    expect ann.put("{team}/manifest", with_rival("wifi")).status() == 200
    earlier = pipeline.get("/plan").body
    replies = simulate(only: [], () => tasks.map_index(3, i => {
      if i == 0 { ann.put("{team}/manifest", with_rival("audio")) } else { pipeline.get("/plan") }
    }))

    later = pipeline.get("/plan").body
    expect later != earlier
      and replies[1..].all(reply => reply.body == earlier or reply.body == later)
  })
}
