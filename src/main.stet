// Tells the keepers of maintenance branches which repairs they lack. Any number of copies of this
// server can share the database. NOTES.md lists the rules that must always hold.

import cores
import keys
import settings
import system
import server/config
import server/db { Db, Tx }
import server/http
import ./access { Role }
import ./accounts
import ./applied
import ./branches
import ./commits
import ./database
import ./paging
import ./patches
import ./reports
import ./tags

fn add_routes(edit router: http.Router<Text>) {
  accounts.add_routes(edit router)
  patches.add_routes(edit router)
  commits.add_routes(edit router)
  tags.add_routes(edit router)
  branches.add_routes(edit router)
  applied.add_routes(edit router)
  paging.add_routes(edit router)
  reports.add_routes(edit router)
  router.health("/healthz", () => true)
}

// Every write to the records follows their lock, and every write to a history follows its branch's.
claim before access.writable_patches() inside db.change, db.transaction {
  database.lock_records called
}

claim before access.writable_links(_) inside db.change, db.transaction {
  database.lock_records called
}

claim before access.links_for_senders() inside db.change, db.transaction {
  database.lock_records called
}

claim before access.writable_tags() inside db.change, db.transaction {
  database.lock_records called
}

claim before access.writable_unlinked() inside db.change, db.transaction {
  database.lock_records called
}

claim before access.kept_history(_, _) inside db.change, db.transaction {
  branches.find_kept returned _
}

// HOSTS lists the names that the server answers to, and DATABASE_URL names the database.
fn main() {
  system.private_file_modes()  // so that this machine's other users can't read what it saves
  host = settings.host("HOST") else "127.0.0.1"
  port = settings.port("PORT") else 8080
  admin_token = Keys.get("ADMIN_TOKEN") else fail config.invalid("ADMIN_TOKEN", "it isn't set")
  if not keys.has_min_size(admin_token, 16) {
    fail config.invalid("ADMIN_TOKEN", "it's under 16 bytes, so it could be guessed")
  }

  // A body has room for a full batch of the longest ids.
  http_config = http.Config { max_body: 131_072, staff_role: Int(Role.staff) }

  // Check the settings first, since a migration can't be undone.
  http_config.validate(host)

  // What a handler has checked is still true when it commits, because it first takes one of the
  // locks that the claims above name. At the serializable level, an import conflicts with nearly
  // every other write.
  var opened = db.open_from_settings(db.all_read_committed())
  opened.migrate<database.Migrations>()

  // Up to four cores serve requests. They share what's created above, and the database's
  // connections. Each has its own copy of anything that's created inside this call.
  cores.each(config.core_count(port), _ => {
    with Db = opened {
      http.serve(
        host,
        port,
        http_config,
        request => access.sign_in(request, admin_token),
        http.json_errors,
        add_routes,
      )
    }
  })
}
