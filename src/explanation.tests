import keys
import server/scenarios
import ./group { Group }
import ./scene { add_group, admin, ask, cluster, finish, launch, submit, with_server }

with scenarios
with Keys, keys.KeyChecks = scene.secrets()

// ## In a comparison's reply

test "each reason has its own words, and the figures of the two siblings" {
  with_server(() => {
    lab = add_group(cluster, "Lab", 7)
    _ = admin().patch("/groups/{lab}", `{"own_shares":2}`)
    (small, equal) = (add_group(lab, "Small", 1), add_group(lab, "Equal", 2))
    for (id, owner, minutes) in [("e", equal, 20), ("s", small, 10), ("own", lab, 20)] {
      finish("{id}-done", owner, minutes)
      submit(id, owner)
    }

    submit("later", lab)
    expect ask("s", "own").text_at("explanation")
      == "Job own ranked ahead of job s at level 2, within Lab: Lab's own jobs (20.00 faded "
        + "minutes on 2 shares) and Small (10.00 faded minutes on 1 share) had used the same for "
        + "their shares, and a tie goes to more shares."
    expect ask("e", "own").text_at("explanation")
      == "Job own ranked ahead of job e at level 2, within Lab: Lab's own jobs (20.00 faded "
        + "minutes on 2 shares) and Equal (20.00 faded minutes on 2 shares) had used the same for "
        + "their shares, and between equal shares a tie goes to the older."
    expect ask("later", "own").text_at("explanation")
      == "Job own ranked ahead of job later at level 2, within Lab: both are that group's own "
        + "jobs, and it was submitted first."
    expect ask("s-done", "e").text_at("explanation")
      == "These jobs part at level 2, within Lab, but they were never in the queue together."

    // The whole lab has 7 shares and 50 minutes, but only its own jobs stand at this level.
    fields = ["group_name", "own_jobs_only", "shares", "faded_minutes"]
    for other in ["s", "later"] {
      reply = ask("own", other)
      expect fields.map(field => reply.json_at("a.{field}")).join(" ") == `"Lab" true 2 20`
    }
  })
}

test "a side that holds minutes can tie with one that has used them" {
  with_server(() => {
    lab = add_group(cluster, "Lab")
    finish("done", lab, 6)
    submit("running", cluster, (2, 3))
    launch("running")
    submit("lab", lab)
    submit("own", cluster)
    expect ask("lab", "own").text_at("explanation")
      == "Job own ranked ahead of job lab at level 1, within Cluster: Cluster's own jobs (0.00 "
        + "faded and 6 held minutes on 1 share) and Lab (6.00 faded minutes on 1 share) had used "
        + "the same for their shares, and between equal shares a tie goes to the older."
  })
}

test "an explanation's figures aren't rounded so far that they say the opposite" {
  with_server(() => {
    (science, arts) = (add_group(cluster, "Science", 60), add_group(cluster, "Arts", 10))
    long_ago = Clock.now() - scene.one_week * 16
    for (id, faculty, minutes) in [("s", science, 900), ("a", arts, 300)] {
      expect scene.post_finish("{id}-done", faculty, minutes, long_ago).status() == 200
      submit(id, faculty)
    }

    expect ask("s", "a").text_at("explanation")
      == "Job s ranked ahead of job a at level 1, within Cluster: Science (0.01373291015625 faded "
        + "minutes on 60 shares) had used less per share than Arts (0.00457763671875 faded minutes "
        + "on 10 shares)."
  })
}

// ## Any figures

// Up to `most_held` minutes of its load are held, and the rest is faded use.
fn branch_with(load: usage.Ticks, shares: standing.Shares, most_held: usage.Held = 0) -> Branch {
  held_minutes = min(most_held, load / usage.ticks_per_minute)
  ticks = load - held_minutes * usage.ticks_per_minute
  lab = Group {
    id: 2,
    parent_id: 1,
    name: "Lab",
    head_id: none,
    shares,
    own_shares: 1,
    total: usage.unused,
    own_minutes: 0,
    own_ticks: 0,
    own_week: 0,
    held_minutes: 0,
    own_held_minutes: 0,
  }

  Branch {
    job_id: "job",
    job_is_urgent: false,
    group: lab,
    is_own_jobs: false,
    standing: Standing { ticks, held_minutes, shares },
  }
}

// Reads the figure that a text begins with, in units of 10^-16 minutes.
fn figure_in(text: Str) -> i128 {
  (whole, places) = text.cut(' ').0.cut('.')
  digits = whole + (places else "").pad_end(16, '0')
  var figure = i128(0)
  for digit in digits.bytes {
    figure = figure * 10 + (digit.to_digit(10) else panic("a digit"))
  }

  figure
}

// Reads the held minutes of the side that a text begins with, in the same units.
fn held_in(text: Str) -> i128 { figure_in(text.cut_text(" faded and ").1 else "0") }

// With any more, this test's own products wouldn't fit in an i128.
type DrawnShares = Int where 1 <= it <= 100_000_000
type WeeksIdle = Int where 0 <= it <= 62

test "a reader who divides an explanation's figures by its shares comes to the same verdict" (
  ticks: [usage.Ticks; 2],
  shares: [DrawnShares; 2],
  weeks: WeeksIdle,
  holds: [usage.Held; 2],
) {
  // Sides are drawn apart, level, and a tick from level.
  per_share = (ticks[0] >> weeks) / (shares[0] + shares[1])
  used = each(
    (ticks[0] >> weeks, ticks[1] >> weeks),
    (per_share * shares[0], per_share * shares[1]),
    (per_share * shares[0], per_share * shares[1] + 1),
  )
  var ahead = branch_with(used.0, shares[0], each(0, holds[0]))
  var behind = branch_with(used.1, shares[1], each(0, holds[1]))
  if behind.standing.beats(ahead.standing) { swap(edit ahead, edit behind) }
  found = Separation { within: ahead.group, depth: 1, ahead, behind }
  explanation = explain_rank(found, reason_for(found))

  figures = explanation.split('(').list()[1..].map(part => figure_in(part) + held_in(part))
  (ours, theirs) = (figures[0] * behind.standing.shares, figures[1] * ahead.standing.shares)
  expect if explanation.contains("had used less") { ours < theirs } else { ours == theirs }

  // Each is also within half a hundredth of the true figure.
  for at, side in [ahead, behind] {
    off_by = figures[at] - i128(side.standing.load()) * 5.pow(16)
    expect -5 * 10.pow(13) <= off_by <= 5 * 10.pow(13)
  }
}

test "the least use that there can be isn't shown as none" {
  (ahead, behind) = (branch_with(0, 1), branch_with(1, 1))
  explanation =
    explain_rank(Separation { within: ahead.group, depth: 1, ahead, behind }, :less_use_per_share)
  expect explanation.contains("(0 faded") and explanation.contains("(0.0000152587890625 faded")
}
