import random
import tasks
import server/saved_state
import server/scenarios { kill, start, TestClient }
import ./changes { Change }
import ./model { World }
import ./samples
import ./scenes {
  apply_change, column, link_json, new_volunteer, propose, propose_change, undo_change, with_server,
}
import ./state { State }
import ./roles

// The status of each link, from the oldest.
fn statuses(volunteer: TestClient) -> Text {
  column(volunteer.get("/links"), "status").reversed().join(" ")
}

test "undoing a change withdraws its decisions, and no other change's" with scenarios {
  with_server(() => {
    val = new_volunteer("val")
    link = link_json("synonym", "a", "b")
    (a, b) = (propose_change(val, [link]), propose_change(val, [link]))
    c = propose_change(val, [], [val.get(a).text_at("apply.0.id")])

    apply_change(val, a)
    apply_change(val, b)
    undo_change(val, a)
    expect statuses(val) == "active"
    expect column(val.get("/history"), "links.size") == ["0", "0", "1"]
    undo_change(val, b)
    expect statuses(val) == "undone"

    apply_change(val, a)
    apply_change(val, c)
    kill()
    start([])
    undo_change(val, c)
    expect statuses(val) == "active"

    for (change, action) in [(c, "apply"), (a, "undo"), (c, "undo")] {
      expect val.post("{change}/{action}", "").status() == 200
      expect statuses(val) == "undone"
    }
  })
}

test "undoing a change leaves what was decided of a link alone, before or since" with scenarios {
  with_server(() => {
    val = new_volunteer("val")
    (k, p) = (propose(val, "synonym", "a", "k"), propose(val, "synonym", "a", "p"))
    scenes.apply(val, k)
    change = propose_change(val, ["k", "p", "q"].map(it => link_json("synonym", "a", it)))
    apply_change(val, change)
    expect val.post("/links/{p}/apply", "").text_at("error") == "wrong_status"
    scenes.undo(val, p)
    expect statuses(val) == "active undone active"
    scenes.apply(val, p)
    undo_change(val, change)
    expect statuses(val) == "active active undone"
  })
}

test "a link that was applied before there were changes counts as decided" {
  var state = State { links_revision: 1 }
  state.links.put("k", samples.synonym("a", "k"))
  (apply, undo): (List<Text>, List<Text>) = if each(true, false) {
    (["k"], [])
  } else {
    ([], ["k"])
  }

  state.changes.put("c", Change { note: "Tidy", apply, undo })
  for _ in 0..2 {
    state.switch_change("c", saved_state.fake_tx("val", Moment.epoch()))
  }

  expect state.links.get("k")?.status == :active
}

test "a link that has never been active stays proposed when a change undoes it" with scenarios {
  with_server(() => {
    val = new_volunteer("val")
    link = propose(val, "synonym", "a", "b")
    change = propose_change(val, [], [link])
    for action in ["apply", "undo"] {
      revision = val.get("/links/{link}/preview").int_at("revision")
      reply = val.post("{change}/{action}?revision={revision}", "")
      expect reply.text_at("undo.0.status") == "proposed"

      // It switched no link, but that preview is stale all the same.
      expect val.post("/links/{link}/apply?revision={revision}", "").text_at("error")
        == "stale_preview"
    }
  })
}

test "volunteers who work on one link at once leave it as the last decision says" with scenarios {
  with_server(() => {
    volunteers = [new_volunteer("val"), new_volunteer("vic"), new_volunteer("vi")]
    val = volunteers[0]
    link = propose(val, "synonym", "a", "b")
    applying = [link_json("synonym", "a", "b")]
    paths = [
      propose_change(val, applying),
      propose_change(val, [], [link]),
      propose_change(val, applying),
    ]
    _ = simulate(only: [], () => tasks.map_index(3, at => {
      apply_change(volunteers[at], paths[at])
      if at == 2 { undo_change(volunteers[at], paths[at]) }
    }))

    history = val.get("/history")
    standing = column(history, "by").filter(name => name != "vi")
    expect history.int_at("items.size") == 4
    expect (statuses(val) == "active") == (standing[0] == "val")
  })
}

// Four links, of which some may have been applied before there was a history, and five changes.
fn drawn_start(edit rng: random.Rng) -> (State, World) {
  var state = State { links_revision: 4 }, world = World {}
  for at in 0..4 {
    world.links.push(model.Link {
      kind: :broader,
      tag: "{at}",
      target: "a",
      source: none,
      is_active: false,
    })

    if rng.below(2) == 0 { world.switch_link(at) }
    state.links.insert("{at}", samples.link_from(world.links[at]))
  }

  for at in 0..5 {
    world.changes.push(model.some_change(edit rng, world.links.size))
    state.changes.insert("{at}", samples.change_from(world.changes[at]))
  }

  (state, world)
}

test "however steps overlap, links are as the model says, and so is the history" (seed: u64) {
  var rng = random.new(seed), tx = saved_state.fake_tx("val", Moment.epoch(), roles.volunteer)
  var (state, world) = drawn_start(edit rng)
  for step in 1..=40 {
    (before, was) = (copy state, copy world.links)
    var named: List<Int> = [rng.below(world.links.size)]
    if rng.below(4) == 0 {
      state.switch_link("{named[0]}", tx)
      world.switch_link(named[0])
    } else {
      at = rng.below(world.changes.size)
      state.switch_change("{at}", tx)
      world.switch_change(at)
      named = world.changes[at].apply + world.changes[at].undo
    }

    saved_state.run_rules(before, state, edit tx)
    expect tx.broken_rule is none
    links = state.links.all().values()
    expect links.map(link => link.status == :active) == world.links.map(link => link.is_active)

    switched = named.filter(at => was[at].is_active != world.links[at].is_active)
    entries = state.history.all().values()
    expect entries.size == step
    expect entries[step - 1].links.map((id, link) => (id, link))
      == switched.map(at => ("{at}", links[at]))
  }
}
