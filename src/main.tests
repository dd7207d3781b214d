// Tests of the whole service.
import json { Json }
import random
import server/access_test { Customer }
import server/scenarios
import server/test_db
import ./model { Model, Verdict }
import ./scene {
  add_group, add_person, admin, ask, ask_as, cancel, cluster, minutes_of, one_week, post_report,
  submit, with_server,
}

with scenarios
with Keys, keys.KeyChecks = scene.secrets()

// ## Against the plain model

// Makes one change to both the service and the model. Small figures make ties likely.
fn take_step(edit plain: Model, edit rng: random.Rng, step: Int) {
  id = "n{step}"
  (group, week) = (rng.below(plain.groups.size), plain.week)
  (group_id, shares) = (cluster + group, 1 + rng.below(3))
  match rng.below(18) {
    0..=1 => {
      _ = add_group(group_id, id, shares)
      plain.groups.push(model.Group { parent: group, shares })
    }
    2 => {
      own_shares = 1 + rng.below(3)
      body = json.object().put("shares", shares).put("own_shares", own_shares).finish()
      expect admin().patch("/groups/{group_id}", body).status() == 204
      plain.groups[group] = model.Group { ..plain.groups[group], shares, own_shares }
    }
    3..=5 => {
      (minutes, weeks_late) = (rng.below(5), rng.below(3))
      reply = scene.post_finish(id, group_id, minutes, Clock.now() - one_week * weeks_late)
      expect reply.status() == 200
      plain.finished.push(model.Finished { group, minutes, week: week - weeks_late })
    }
    6 if not plain.waiting.is_empty() => {
      job = plain.waiting.remove(rng.below(plain.waiting.size))
      if rng.below(2) == 0 {
        cancel(job.id)
      } else {
        scene.finish(job.id, cluster + job.group, 6)
        plain.finished.push(model.Finished { group: job.group, minutes: 6, week })
      }
    }
    7..=9 if not plain.waiting.is_empty() => {
      job = plain.start(rng.below(plain.waiting.size))
      scene.launch(job.id, job.run)
    }
    10 if not plain.running.is_empty() => {
      job = plain.requeue(rng.below(plain.running.size))
      scene.requeue(job.id, job.run)
    }
    11 if not plain.running.is_empty() => {
      job = plain.running.remove(rng.below(plain.running.size))
      scene.finish(job.id, cluster + job.group, 2)
      plain.finished.push(model.Finished { group: job.group, minutes: 2, week })
    }
    else => {
      (processors, limit) = (rng.below(4), 1 + rng.below(2))
      submit(id, group_id, if processors == 0 { none } else { some((processors, limit)) })
      plain.waiting.push(model.Job {
        id,
        submitted: step,
        group,
        asked_minutes: processors * limit,
      })
    }
  }
}

// Marks or unmarks a waiting or running job in both, which may be a repeat.
fn mark_any(edit plain: Model, edit rng: random.Rng) {
  edit listed = if rng.below(3) == 0 { plain.running } else { plain.waiting }
  if listed.is_empty() { return }

  edit job = listed[rng.below(listed.size)]
  job.urgent = rng.below(2) == 0
  scene.mark(job.id, job.urgent)
}

// Reports a whole run of a waiting job, with its requeue first.
fn cross_reports(edit plain: Model, edit rng: random.Rng) {
  if plain.waiting.is_empty() { return }

  job = plain.skip_run(rng.below(plain.waiting.size))
  scene.requeue(job.id, job.run)
  scene.launch(job.id, job.run)
}

test "queues, totals and explanations agree with a plain model over several weeks" {
  set_time_limit(5m)
  seed = each(0..8)
  with_server(() => {
    var plain = Model {}, rng = random.new(u64(seed)), marking = random.new(u64(seed + 100))
    for step in 1..=100 {
      if step % 28 == 0 {
        scene.restart_after(one_week)
        plain.week += 1
        plain.note_verdicts()
      }

      take_step(edit plain, edit rng, step)
      if step % 2 == 0 { mark_any(edit plain, edit marking) }
      expect scene.queue_order() == plain.queue_order()
      plain.note_verdicts()
    }

    for group in 0..plain.groups.size {
      expect minutes_of([cluster + group]) == [plain.minutes_beneath(group)]
      expect scene.held_by([cluster + group]) == [plain.held_beneath(group)]
    }

    for (older, newer), verdict in plain.last_verdicts {
      reply = ask(newer, older)
      expect json.decode<Verdict>(reply.body) == verdict
    }
  })
}

test "holds and explanations agree with it while a few jobs keep going back" {
  set_time_limit(5m)
  seed = each(0..4)
  with_server(() => {
    var plain = Model {}, rng = random.new(u64(seed)), marking = random.new(u64(seed + 100))
    var crossing = random.new(u64(seed + 200))
    for at, parent in [0, 0, 1] {
      _ = add_group(cluster + parent, "g{at}", 2)
      plain.groups.push(model.Group { parent, shares: 2 })
    }

    var ids = List<Text>(), reports = List<(Text, Text, Int)>()
    for step in 0..40 {
      if step % 8 == 0 {
        (id, group, limit) = ("n{step}", rng.below(4), 1 + rng.below(3))
        submit(id, cluster + group, (1, limit))
        plain.waiting.push(model.Job { id, submitted: step, group, asked_minutes: limit })
        ids.push(id)
      } else {
        // Most of the jobs are running, so that two seldom wait together.
        starts = plain.running.is_empty() or (not plain.waiting.is_empty() and rng.below(3) > 0)
        job = if starts {
          plain.start(rng.below(plain.waiting.size))
        } else {
          plain.requeue(rng.below(plain.running.size))
        }

        // Each report is followed by a stray copy of any that has been sent.
        reports.push((job.id, if starts { "start" } else { "requeue" }, job.run))
        for at in [reports.size - 1, rng.below(reports.size)] {
          (id, action, run) = reports[at]
          expect post_report(id, action, run).status() == 200
        }
      }

      if step % 3 == 0 { cross_reports(edit plain, edit crossing) }
      mark_any(edit plain, edit marking)
      plain.note_verdicts()
      expect scene.queue_order() == plain.queue_order()
      expect scene.held_by([1, 2, 3, 4]) == List.filled_by(4, group => plain.held_beneath(group))
      for at, newer in ids {
        for older in ids[..at] {
          reply = ask(newer, older)
          match plain.last_verdicts.get((older, newer)) {
            some(verdict) => expect json.decode<Verdict>(reply.body) == verdict
            none => expect reply.text_at("reason") == "never_waited_together"
          }
        }
      }
    }
  })
}

// ## Pages

data Listed is Json { id: Int }
data Listing is Json { items: List<Listed>, next: Text? }

// Follows each page's `next` until there's none, and returns the ids on each.
fn ids_by_page(path: Str, filter: Str = "") -> List<List<Int>> {
  var pages = List<List<Int>>(), after = ""
  loop {
    page = json.decode<Listing>(admin().get("{path}?{filter}{after}").body)
    pages.push(page.items.map(item => item.id))
    after = "&after={page.next else return pages}"
  }
}

fn ids_from(first: Int, last: Int) -> List<Int> {
  List.filled_by(last - first + 1, at => first + at)
}

test "groups and accounts come in pages of 1,000" {
  set_time_limit(5m)
  with_server(() => {
    for n in 0..1001 { _ = add_group(cluster, "g{n}") }
    for n in 0..1000 {
      body = json.object().put("name", "a{n}").put("role", "researcher").finish()
      expect admin().post("/accounts", body).status() == 201
    }

    expect ids_by_page("/groups") == [ids_from(1, 1000), [1001, 1002]]
    expect ids_by_page("/groups", "parent_id=1") == [ids_from(2, 1001), [1002]]
    expect ids_by_page("/accounts") == [ids_from(1, 1000), [1001]]
  })
}

// ## Rights

fn set_up_head(name: Str) -> Customer {
  head = add_person(name)
  faculty = add_group(cluster, name, 5, head_id: head.id)
  _ = scene.post_group(head.client, faculty, "{name}'s lab", 1)
  _ = head.client.patch("/groups/{faculty}", `{"own_shares":2}`)
  for job in ["a", "b"] { submit("{name}-{job}", faculty, (2, 30)) }
  submit("{name}-above", cluster)
  _ = scene.patch_mark(head.client, "{name}-b", true)
  _ = head.client.get("/jobs/{name}-a")
  _ = ask_as(head.client, "{name}-a", "{name}-b")
  Customer {
    people: [head.client],
    never_changes: [
      ([head.client], "select id, shares, head_id from share_group where parent_id = 1"),
      ([head.client], "select (to_jsonb(job) - 'urgent')::text from job"),
      ([head.client], "select id, urgent from job where group_id <> {faculty}"),
      ([head.client], "select id, role, token_hash::text from account"),
    ],
    staff: [admin()],
    staff_only: ["POST /accounts/*", "POST /jobs/*"],
  }
}

// This finds each route by itself, including any that are added later.
test "no route lets a head change their faculty's shares, an account, or a job but to mark their own" {
  set_time_limit(5m)
  access_test.run(with_server, set_up_head, [:shared("/*")], read_rows: test_db.rows)
}
