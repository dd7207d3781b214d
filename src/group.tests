import keys
import server/row
import server/scenarios
import server/test_db
import ./scene { with_server }

with scenarios
with Keys, keys.KeyChecks = scene.secrets()

// A scene's statements take no time, so their cost is measured in the rows that Postgres reads.
fn rows_read(edit tx: Tx) -> Int {
  row.required(tx.one<Int>(db.unchecked("""
    select sum(seq_tup_read + coalesce(idx_tup_fetch, 0))::bigint from pg_stat_xact_user_tables
    """)))
}

test "reading a deep group's lineage doesn't read every group at each level" {
  with_server(() => with db.Pool = db.new_pool(), db.Db = test_db.of_scene() {
    _ = db.execute(db.unchecked("""
      insert into share_group (parent_id, name, creator_id, shares, own_shares)
      select n, 'Lab', 1, 1, 1 from generate_series(1, 999) n
      """))
    _ = db.execute(db.unchecked("analyze share_group"))
    cost = db.snapshot(tx => {
      before = rows_read(edit tx)
      _ = lineage(edit tx, 1000)
      rows_read(edit tx) - before
    })

    expect 1000 <= cost <= 2000
  })
}
