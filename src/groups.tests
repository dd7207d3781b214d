import keys
import tasks
import server/scenarios { Reply, anonymous }
import server/test_db
import ./scene {
  add_group, add_person, admin, cluster, is_conflict, is_refused, patch_mark, post_group, submit,
  with_server,
}

with scenarios
with Keys, keys.KeyChecks = scene.secrets()

test "administrators divide the cluster, and a head subdivides theirs to any depth" {
  with_server(() => {
    (dean, ann) = (add_person("dean"), add_person("ann"))
    science = add_group(cluster, "Science", 60, head_id: dean.id)
    arts = add_group(cluster, "Arts", 40)

    physics = post_group(dean.client, science, "Physics", 3, ann.id).int_at("id")
    lasers = post_group(ann.client, physics, "Lasers", 1).int_at("id")
    expect post_group(dean.client, lasers, "Blue", 1).status() == 201

    // A sibling of her own group would be a second share for her.
    for parent in [cluster, arts, science] {
      expect post_group(ann.client, parent, "Mine", 1).status() == 403
    }

    faculties = ann.client.get("/groups?parent_id={cluster}")
    expect faculties.int_at("items.size") == 2 and faculties.text_at("items.1.name") == "Arts"
    expect ann.client.get("/groups/{physics}").int_at("head_id") == ann.id
    expect anonymous().get("/groups").status() == 401
  })
}

test "a group needs a parent, a name of its own, some shares and a head who exists" {
  with_server(() => {
    science = add_group(cluster, "Science", 1)
    expect post_group(admin(), 99, "Arts", 1).status() == 404
    expect is_conflict(post_group(admin(), cluster, "Science", 1), "name_taken")
    expect is_refused(post_group(admin(), cluster, "Arts", 1, 99), 400, "unknown_head")
    for name in ["", " ", "a\u{0}b", "a".repeat(101)] {
      expect post_group(admin(), cluster, name, 1).status() == 400
    }

    for shares in [-1, 0, 1_000_000_001] {
      expect post_group(admin(), cluster, "Arts", shares).status() == 400
    }

    expect post_group(admin(), science, "Science", 1_000_000_000).status() == 201
  })
}

test "a head has a quota of groups, and an administrator has none" {
  with_server(settings: ["GROUPS_PER_HEAD=1"], () => {
    dean = add_person("dean")
    science = add_group(cluster, "Science", 1, head_id: dean.id)
    expect post_group(dean.client, science, "Physics", 1).status() == 201
    expect is_conflict(post_group(dean.client, science, "Biology", 1), "too_many_groups")
    expect post_group(admin(), science, "Biology", 1).status() == 201
  })
}

test "a group's shares and head are set from above, and never by its own head" {
  with_server(() => {
    (dean, ann, bo) = (add_person("dean"), add_person("ann"), add_person("bo"))
    science = add_group(cluster, "Science", 60, head_id: dean.id)
    physics = "/groups/{add_group(science, "Physics", 3, head_id: ann.id)}"

    expect ann.client.patch(physics, `{"shares":9}`).status() == 403
    expect ann.client.patch(physics, `{"head_id":null}`).status() == 403
    expect ann.client.patch("/groups/{science}", `{"own_shares":2}`).status() == 403
    expect dean.client.patch("/groups/{science}", `{"shares":61}`).status() == 403
    expect bo.client.patch(physics, `{"name":"Mine"}`).status() == 403
    expect admin().get(physics).int_at("shares") == 3

    expect ann.client.patch(physics, `{"name":"Optics","own_shares":5}`).status() == 204
    expect dean.client.patch(physics, "\{\"shares\":9,\"head_id\":{bo.id}}").status() == 204
    shown = admin().get(physics)
    expect shown.text_at("name") == "Optics"
    expect shown.int_at("shares") == 9 and shown.int_at("own_shares") == 5

    // The last head has lost her rights.
    expect ann.client.patch(physics, `{"own_shares":6}`).status() == 403
    expect bo.client.patch(physics, `{"own_shares":6}`).status() == 204
  })
}

test "a change can't move a group, or give it what a new one couldn't have" {
  with_server(() => {
    science = "/groups/{add_group(cluster, "Science")}"
    _ = add_group(cluster, "Arts")
    expect is_conflict(admin().patch(science, `{"name":"Arts"}`), "name_taken")
    for body in [`{"parent_id":3}`, `{"shares":0}`, `{"head_id":99}`] {
      expect admin().patch(science, body).status() == 400
    }

    expect admin().patch("/groups/99", `{"shares":2}`).status() == 404
    expect admin().patch("/groups/{cluster}", `{"name":"Borealis"}`).status() == 204
  })
}

test "a change is refused for its caller, a bad name, its shares, its head and a taken name, in turn" {
  with_server(() => {
    (head, other) = (add_person("head"), add_person("other"))
    lab = "/groups/{add_group(cluster, "Lab", head_id: head.id)}"
    _ = add_group(cluster, "Arts")

    expect other.client.patch(lab, `{"name":"B "}`).status() == 403
    expect head.client.patch(lab, `{"name":"B ","shares":9}`).status() == 400
    expect is_refused(head.client.patch(lab, `{"name":"Arts","shares":9}`), 403, "not_head")
    expect is_refused(admin().patch(lab, `{"name":"Arts","head_id":99}`), 400, "unknown_head")
    expect is_conflict(head.client.patch(lab, `{"name":"Arts"}`), "name_taken")

    // Repeating its shares and its head isn't a change to them.
    repeated = json.object().put("shares", 1).put("head_id", head.id).put("own_shares", 4).finish()
    for body in [repeated, `{}`] { expect head.client.patch(lab, body).status() == 204 }

    shown = admin().get(lab)
    expect shown.text_at("name") == "Lab" and shown.int_at("head_id") == head.id
    expect shown.int_at("shares") == 1 and shown.int_at("own_shares") == 4
  })
}

test "the whole cluster can have a head, and a headship that they gave out outlasts theirs" {
  with_server(() => {
    ann = add_person("ann")
    root = "/groups/{cluster}"
    expect admin().patch(root, json.object().put("head_id", ann.id).finish()).status() == 204
    created = post_group(ann.client, cluster, "Lab", 1, ann.id)
    expect created.status() == 201
    lab = created.int_at("id")
    expect ann.client.patch("/groups/{lab}", `{"shares":2}`).status() == 204
    for body in [`{"shares":2}`, `{"head_id":null}`] {
      expect is_refused(ann.client.patch(root, body), 403, "not_head")
    }

    expect admin().patch(root, `{"head_id":null}`).status() == 204
    submit("x", lab)
    expect ann.client.patch("/groups/{lab}", `{"shares":3}`).status() == 403
    expect patch_mark(ann.client, "x", true).status() == 204
  })
}

test "each person may make just the changes that their place in the tree allows" {
  with_server(() => {
    people = ["dean", "chair", "own", "below", "beside", "nobody"].map(name => add_person(name))
    science = add_group(cluster, "Science", head_id: people[0].id)
    physics = add_group(science, "Physics", head_id: people[1].id)
    lasers = add_group(physics, "Lasers", head_id: people[2].id)
    _ = add_group(lasers, "Blue", head_id: people[3].id)
    _ = add_group(physics, "Optics", head_id: people[4].id)

    path = "/groups/{lasers}"
    for (field, allowed) in [("shares", 2), ("own_shares", 3), ("head_id", 2)] {
      first = admin().get(path).int_at(field)
      for at, person in people {
        status = person.client.patch(path, json.object().put(field, first + 1).finish()).status()
        expect (status, admin().get(path).int_at(field))
          == if at < allowed { (204, first + 1) } else { (403, first) }
        expect admin().patch(path, json.object().put(field, first).finish()).status() == 204
      }
    }
  })
}

test "a head who is being replaced changes shares before that, or not at all" {
  set_time_limit(5m)
  with_server(() => {
    dean = add_person("dean")
    science = add_group(cluster, "Science", head_id: dean.id)
    physics = add_group(science, "Physics")
    statuses = simulate(only: [], () => tasks.map_index(2, caller => match caller {
      0 => admin().patch("/groups/{science}", `{"head_id":null}`).status()
      else => dean.client.patch("/groups/{physics}", `{"shares":9}`).status()
    }))

    changed = test_db.rows("select id from group_version order by replaced_revision")
    expect statuses[0] == 204 and statuses[1] is 204 | 403
    expect changed
      == if statuses[1] == 204 { [["{physics}"], ["{science}"]] } else { [["{science}"]] }
  })
}

// ## Names

// Creates a group, renames another and creates an account, all with this name.
fn send_name(name: Str, renamed_id: Int) -> [Reply; 3] {
  [
    post_group(admin(), cluster, name, 1),
    admin().patch("/groups/{renamed_id}", json.object().put("name", name).finish()),
    admin().post("/accounts", json.object().put("name", name).put("role", "researcher").finish()),
  ]
}

fn try_name(name: Str, renamed_id: Int) -> List<Int> {
  send_name(name, renamed_id).map(reply => reply.status())
}

test "a name has 1 to 100 characters, and a refusal says what's wrong with it" {
  with_server(() => {
    lab = add_group(add_group(cluster, "Science"), "Lab")
    length = "name: must be 1 to 100 characters"
    spaces = "name: must have no control character, and no white space at either end"
    invalid = "name: isn't valid"
    for (name, if_new, if_renamed) in [
      ("", length, invalid),
      ("x".repeat(101), length, invalid),
      ("   ", spaces, invalid),
      ("B ", spaces, spaces),
    ] {
      replies = send_name(name, lab)
      expect replies.all(reply => reply.status() == 400 and reply.text_at("field") == "name")
      expect replies.map(reply => reply.text_at("error")) == [if_new, if_renamed, if_new]
    }

    expect try_name("é".repeat(100), lab) == [201, 204, 201]
  })
}

test "a name can't begin or end with white space, or have a control character" {
  with_server(() => {
    lab = add_group(add_group(cluster, "Science"), "Lab")
    for name in ["B", "b", "Génie civil"] { expect try_name(name, lab) == [201, 204, 201] }
    for name in ["B ", " B", "   ", "B\u{a0}", "B\nC", "B\tC"] {
      expect try_name(name, lab) == [400, 400, 400]
    }
  })
}

test "each space and control character is refused just where it should be, and its neighbors aren't" {
  set_time_limit(5m)
  with_server(() => {
    lab = add_group(add_group(cluster, "Science"), "Lab")
    for (first, last) in [
      (0, 0x21),
      (0x7e, 0xa1),
      (0x167f, 0x1681),
      (0x1fff, 0x200b),
      (0x2027, 0x2030),
      (0x205e, 0x2060),
      (0x2fff, 0x3001),
      (0xfeff, 0xfeff),
    ] {
      for code in first..=last {
        is_control = code is 0..=0x1f | 0x7f..=0x9f
        is_space = code is 0x20 | 0xa0 | 0x1680 | 0x2000..=0x200a | 0x2028 | 0x2029 | 0x202f
          | 0x205f | 0x3000
        c = Char.of(u32(code)) else panic("that's a character")
        for (name, is_at_an_end) in [("{c}x", true), ("x{c}", true), ("x{c}x", false)] {
          is_bad = is_control or (is_space and is_at_an_end)
          expect (name, try_name(name, lab))
            == (name, if is_bad { [400, 400, 400] } else { [201, 204, 201] })
        }
      }
    }
  })
}
