// Ranks a cluster's waiting jobs by fair share. Any number of copies can share the database.
// NOTES.md has the rules that must always hold.

import cores
import keys
import settings
import system
import server/config
import server/db { Db }
import server/http
import ./access { Caller, Role }
import ./accounts
import ./comparison
import ./database
import ./group { Group }
import ./groups
import ./job { Job }
import ./jobs
import ./marks
import ./queue
import ./timeline
import ./totals

// ## Who may write
// These cover every route, including any that's added later.

// Someone who has been shut out saves nothing, however early their request began. A token is only
// replaced in a turn, and each write checks its caller's in its own turn.
claim before access.accounts_to_change inside db.change { is_still_signed_in() }
claim before access.groups_to_change inside db.change { is_still_signed_in() }
claim before access.jobs_to_change inside db.change { is_still_signed_in() }
claim before access.jobs_to_mark inside db.change { is_still_signed_in() }

spec fn is_still_signed_in() -> Bool {
  timeline.take_turn returned _
    and after timeline.take_turn(_, _) returned _ { access.check_token returned _ }
}

claim never uses access.groups_to_change except [group.save, groups.insert_group]

// Only an administrator or the head of a group above it changes a group's shares or its head. Its
// own head may also change its name and `own_shares`. Those rights are read in the write's own
// turn, so a head who has just been replaced has none. A save that keeps all four of those terms
// changes only use or holds, which the next claims cover.
claim before group.save(_, _, was, changed) inside db.change {
  keeps_grant = changed.shares == was.shares and changed.head_id == was.head_id
  keeps_terms = keeps_grant and changed.name == was.name and changed.own_shares == was.own_shares
  keeps_terms
    or (timeline.take_turn returned _ and after timeline.take_turn(_, _) returned _ {
      any group.lineage(_, _) returned line {
        line.last() == was
          and caller_manages(if keeps_grant { line } else { line[..line.size - 1] })
      }
    })
}

// Nobody's past use is forgiven: it only changes by adding a charge.
claim before group.save(_, _, was, changed) inside db.change {
  changed.use() == was.use() or any group.charged(line, _) returned charged {
    any at, listed in line {
      listed.without_holds() == was.without_holds() and charged.get(at) == changed
    }
  }
}

// Holds only change along with a job. `totals` claims that it moves just what it's given.
claim never uses access.jobs_to_change except [jobs.find_or_add, jobs.save]
claim never uses group.holding except [totals.move_hold, totals.charge]

claim before jobs.save(_, _, _, known, changed) inside db.change {
  changed.held_minutes() == known.held_minutes()
    or totals.move_hold(_, _, known, changed) returned _
    or totals.charge(_, _, known, changed, _) returned _
}

// Each of these claims that it goes on to save the job.
claim never uses totals.move_hold except [jobs.start_job, jobs.end_run]
claim never uses totals.charge except [jobs.finish_job]

claim before group.save(_, _, was, changed) inside db.change {
  changed.holds() == was.holds() or any group.holding(line, _) returned held {
    any at, listed in line {
      listed == was and at < held.size and held[at].holds() == changed.holds()
    }
  }
}

// A new sibling would dilute a group's share, so it takes the same rights as changing that.
claim before groups.insert_group(_, _, new, _) inside db.change {
  timeline.take_turn returned _ and after timeline.take_turn(_, _) returned _ {
    any group.lineage(_, id) returned line { id == new.parent_id and caller_manages(line) }
  }
}

// Only an administrator, or the head of a job's group or of one above it, changes its mark. The
// job and those rights are both read in the write's own turn.
claim never uses access.jobs_to_mark except [marks.save]

claim before marks.save(_, _, known, _) inside db.change {
  timeline.take_turn returned _ and after timeline.take_turn(_, _) returned _ {
    (any job.find(_, _) returned found { found == known })
      and any group.lineage(_, id) returned line { id == known.group_id and caller_manages(line) }
  }
}

// Marking changes nothing else about a job, and no report from the scheduler changes its mark.
claim before marks.save(_, _, known, marked) inside db.change {
  marked == Job { ..known, urgent: marked.urgent }
}

claim before jobs.save(_, _, _, known, changed) inside db.change { changed.urgent == known.urgent }

spec fn caller_manages(lineage: [Group]) -> Bool {
  any access.check_manages(caller, _) returned _ { access.manages(caller, lineage) }
}

// ## The server

fn add_routes(edit router: http.Router<Caller>) {
  accounts.add_routes(edit router)
  groups.add_routes(edit router)
  jobs.add_routes(edit router)
  marks.add_routes(edit router)
  queue.add_routes(edit router)
  comparison.add_routes(edit router)
  router.health("/healthz", () => true)
}

// HOSTS lists the names that the server answers to, and DATABASE_URL names the database.
pub fn main() {
  system.private_file_modes()  // so that this machine's other users can't read what it saves
  host = settings.host("HOST") else "127.0.0.1"
  port = settings.port("PORT") else 8080
  admin_token = Keys.get("ADMIN_TOKEN") else fail config.invalid("ADMIN_TOKEN", "it isn't set")
  if not keys.has_min_size(admin_token, 16) {
    fail config.invalid("ADMIN_TOKEN", "it's under 16 bytes, so it could be guessed")
  }

  quota = groups.Quota { groups_per_head: settings.int("GROUPS_PER_HEAD", min: 0) else 1000 }
  http_config = http.Config { max_body: 65_536, staff_role: Int(Role.administrator) }

  // Check the settings first, since a migration can't be undone.
  http_config.validate(host)

  // Writers wait for a turn (timeline.stet). If they were serializable instead, any two that finish
  // a job would conflict at the root, and have to start again.
  var opened = db.open_from_settings(db.all_read_committed())
  opened.migrate<database.Migrations>()

  cores.each(config.core_count(port), _ => {
    with Db = opened, settings.Given = settings.give(quota) {
      http.serve(
        host,
        port,
        http_config,
        request => access.sign_in(request, admin_token),
        http.json_errors,
        add_routes,
      )
    }
  })
}
