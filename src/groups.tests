import keys
import server/scenarios { anonymous }
import ./scene { add_group, add_person, admin, cluster, post_group, with_server }

with scenarios
with Keys, keys.KeyChecks = scene.secrets()

test "administrators divide the cluster, and a head subdivides theirs to any depth" {
  with_server(() => {
    (dean, ann) = (add_person("dean"), add_person("ann"))
    science = add_group(cluster, "Science", 60, head_id: dean.id)
    arts = add_group(cluster, "Arts", 40)

    physics = post_group(dean.client, science, "Physics", 3, ann.id).int_at("id")
    lasers = post_group(ann.client, physics, "Lasers", 1).int_at("id")
    expect post_group(dean.client, lasers, "Blue", 1).status() == 201

    // A sibling of her own group would be a second share for her.
    for parent in [cluster, arts, science] {
      expect post_group(ann.client, parent, "Mine", 1).status() == 403
    }

    faculties = ann.client.get("/groups?parent_id={cluster}")
    expect faculties.int_at("items.size") == 2 and faculties.text_at("items.1.name") == "Arts"
    expect ann.client.get("/groups/{physics}").int_at("head_id") == ann.id
    expect anonymous().get("/groups").status() == 401
  })
}

test "a group needs a parent, a name of its own, some shares and a head who exists" {
  with_server(() => {
    science = add_group(cluster, "Science", 1)
    expect post_group(admin(), 99, "Arts", 1).status() == 404
    expect post_group(admin(), cluster, "Science", 1).text_at("code") == "name_taken"
    expect post_group(admin(), cluster, "Arts", 1, 99).text_at("code") == "unknown_head"
    for name in ["", " ", "a\u{0}b", "a".repeat(101)] {
      expect post_group(admin(), cluster, name, 1).status() == 400
    }

    for shares in [-1, 0, 1_000_000_001] {
      expect post_group(admin(), cluster, "Arts", shares).status() == 400
    }

    expect post_group(admin(), science, "Science", 1_000_000_000).status() == 201
  })
}

test "a head has a quota of groups, and an administrator has none" {
  with_server(settings: ["GROUPS_PER_HEAD=1"], () => {
    dean = add_person("dean")
    science = add_group(cluster, "Science", 1, head_id: dean.id)
    expect post_group(dean.client, science, "Physics", 1).status() == 201
    expect post_group(dean.client, science, "Biology", 1).text_at("code") == "too_many_groups"
    expect post_group(admin(), science, "Biology", 1).status() == 201
  })
}
