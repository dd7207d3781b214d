// A faculty, a lab or a project, or the whole cluster, which is the root of them all.
import error
import sql { Row }
import server/db { Tx }
import ./access
import ./standing { Shares }

pub type Name = Text where 1 <= it.char_count() <= 100 and not it.is_blank()

pub data Group is Row {
  id: Int,  // A later group has a higher id.
  parent_id: Int?,
  name: Name,
  head_id: Int?,
  shares: Shares,      // Its entitlement against its siblings.
  own_shares: Shares,  // The entitlement of its own jobs against its subgroups.
}

// Returns the groups from the root down to this one, or fails with 404.
pub fn lineage(edit tx: Tx, id: Int) -> List<Group> {
  claim if succeeds { result.size > 0 }

  found = tx.all<Group>("""
    with recursive line as (
      select share_group.* from {access.groups()} where share_group.id = {id}
      union all
      select share_group.* from line join {access.groups()} on share_group.id = line.parent_id)
    select * from line order by id
    """)
  if found.is_empty() { fail missing() }
  found
}

pub fn find(edit tx: Tx, id: Int) -> Group {
  tx.find<Group>(access.groups(), id) else fail missing()
}

fn missing() -> error.Error { error.not_found("There's no such group.") }
