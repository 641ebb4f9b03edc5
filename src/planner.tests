import server/test_db
import ./main { with_server }

with main

fn settings_of(edit tx: Tx) -> Text? {
  tx.one<Text>("""
    select current_setting('enable_seqscan') || ' ' || current_setting('plan_cache_mode')
      || ' ' || current_setting('jit')
    """)
}

test "each kind of search takes effect in a write and in a report, whichever came before it" {
  earlier = each(Search.all)
  (search, expected) = each(
    (Search.cached_lookups, "off auto off"),
    (Search.lookups, "off force_custom_plan off"),
    (Search.joins, "on force_custom_plan off"),
  )

  with_server(() => {
    with db.Pool = db.new_pool(), db.Db = test_db.of_scene() {
      in_write = db.transaction(tx => {
        for kind in [earlier, search] { steer_write(edit tx, kind) }
        settings_of(edit tx)
      })

      in_report = db.snapshot(tx => {
        for kind in [earlier, search] { steer_report(edit tx, kind) }
        settings_of(edit tx)
      })

      expect in_write == expected and in_report == expected
    }
  })
}
