// Contributors record patches.
import error
import json { Json }
import sql { Row }
import server/db { Tx }
import server/http { Created, SignedIn }
import server/row_ids { Id }
import server/verbs { Verbs }
import ./access { Patches }
import ./names { PatchId }

pub fn add_routes(edit router: http.Router<Text>) { router.change("POST /patches", add_patch) }

type Subject = Text where 1 <= it.char_count() <= 1000

data NewPatch is Json { id: PatchId, subject: Subject }
data Added is Json, Row { id: Id<Patches> }

fn add_patch(user: SignedIn<Text>, edit tx: Tx, new: NewPatch) -> Created<Added> {
  added = tx.execute_one<Added>("""
    insert into {access.patches()} (id, subject, recorded_by)
    values ({new.id}, {new.subject}, {access.account_id(user)})
    on conflict (id) do nothing returning id
    """)
    else fail error.conflict("That patch is already recorded.", code: "patch_exists")

  Created(added)
}
