import keys
import server/row
import server/scenarios
import server/test_db
import ./scene { with_server }

with scenarios
with Keys, keys.KeyChecks = scene.secrets()

// A scene's statements take no time, so their cost is measured in the rows that Postgres reads.
fn rows_read(edit tx: Tx) -> Int {
  row.required(tx.one<Int>(db.unchecked("""
    select sum(seq_tup_read + coalesce(idx_tup_fetch, 0))::bigint from pg_stat_xact_user_tables
    """)))
}

test "reading a lineage and its past costs a few rows a level, whatever else is in the tree" {
  (depth, others) = each((1000, 0), (1000, 800), (5, 800), (100, 3000))
  has_statistics = each(true, false)
  with_server(() => with db.Pool = db.new_pool(), db.Db = test_db.of_scene() {
    _ = db.execute(db.unchecked("""
      insert into share_group (parent_id, name, creator_id, shares, own_shares)
      select case when n <= {depth} then n - 1 else 1 end, 'Lab ' || n, 1, 1, 1
      from generate_series(2, {depth + others}) n
      """))
    _ = db.execute(db.unchecked("""
      insert into group_version
      select id, parent_id, name, head_id, 2, own_shares, 0, 0, 0, 0, 0, 0, revision
      from share_group, generate_series(1, 3) revision
      """))
    if has_statistics {
      _ = db.execute(db.unchecked("analyze share_group, group_version"))
    }

    (line, cost) = db.snapshot(tx => {
      before = rows_read(edit tx)
      past = as_of(edit tx, lineage(edit tx, depth), revision: 1)
      (past, rows_read(edit tx) - before)
    })

    expect line.size == depth and line.all(was => was.shares == 2)
    expect depth <= cost <= 5 * depth
  })
}
