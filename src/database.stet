// The tables, and the lock on the records.
import server/db { Tx }
import server/idempotency_sql

pub type Migrations {}

// At startup the server runs any of these that it hasn't run before. To change a table, add a step
// at the end, and never edit one that has run.
pub Migrations is db.Schema {
  steps = [
    // Another app has another id, so neither starts on the other's database. Only change it if you
    // copy this project to begin a new app.
    db.app_id("d3d5f30a98aced43"),
    idempotency_sql.create_table,
    db.step(
      "create_account",
      """
        create table account (
          id bigserial primary key,
          name text not null,
          role text not null,
          token_hash bytea unique);
        insert into account (name, role) values ('admin', 'staff')
        """,
    ),
    db.step(
      "create_patch",
      """
        create table patch (
          id text collate "C" primary key,
          number bigserial not null unique,
          subject text not null,
          recorded_by bigint not null references account)
        """,
    ),
    db.step(
      "create_link",
      """
        -- The change that a patch makes follows from its links. links.stet keeps it up to date.
        alter table patch add base text collate "C" references patch, add is_reversal boolean;
        update patch set base = id, is_reversal = false;
        alter table patch alter base set not null, alter is_reversal set not null;
        create index patch_by_base on patch (base);
        create table link (
          patch text collate "C" not null references patch,
          kind text not null check (kind in ('fixes', 'copies', 'undoes')),
          target text collate "C" not null references patch,
          recorded_by bigint not null references account,
          primary key (patch, kind, target));
        create index link_by_target on link (target, kind)
        """,
    ),
    db.step(
      "create_branch",
      """
        create table branch (
          id bigserial primary key,
          name text collate "C" not null unique,
          keeper bigint not null references account)
        """,
    ),
    db.step(
      "create_applied",
      """
        alter table branch add next_position bigint not null default 0;
        create table applied (
          id bigserial primary key,
          branch bigint not null references branch on delete cascade,
          position bigint not null,
          patch text collate "C" not null references patch,
          unique (branch, position) deferrable)
        """,
    ),
    db.step(
      "index_applied_by_patch",
      """
        create index applied_by_patch on applied (patch)
        """,
    ),
    // Entries may now share a position, as spots.stet explains. An earlier build would misorder
    // them.
    db.step(
      "add_applied_spot",
      "alter table applied add part bytea not null default '', add place bigint not null default 0",
    ),
    db.step(
      "index_applied_by_spot",
      """
        create unique index concurrently if not exists applied_by_spot
          on applied (branch, position, part, place)
        """,
    ),
    db.step(
      "share_applied_position",
      """
        alter table applied add constraint applied_by_spot unique using index applied_by_spot deferrable,
          drop constraint applied_branch_position_key
        """,
    ).block_rollback(),
    db.step(
      "create_tag",
      """
        -- Every tag that has been read stays here, and is also in `unlinked` until it's linked.
        create table tag (
          patch text collate "C" not null references patch,
          kind text not null check (kind in ('fixes', 'copies', 'undoes')),
          hash text collate "C" not null,
          primary key (patch, kind, hash));
        create table unlinked (
          number bigserial primary key,
          patch text collate "C" not null,
          kind text not null,
          hash text collate "C" not null,
          sent_by bigint not null references account,
          why text not null
            check (why in ('waiting', 'ambiguous', 'circular', 'two_changes', 'fixes_itself')),
          foreign key (patch, kind, hash) references tag);
        create index unlinked_by_patch on unlinked (patch);
        create index unlinked_by_hash on unlinked (length(hash), hash)
        """,
    ),
    db.step(
      "create_mark",
      """
        -- A patch is marked as urgent while it has a row here.
        create table mark (
          patch text collate "C" primary key references patch,
          set_by bigint not null references account)
        """,
    ),
    // These tell whether a spot is still what it was when a page ended there.
    db.step("add_branch_shifts", "alter table branch add shifts bigint not null default 0"),
    db.step("add_applied_moves", "alter table applied add moves bigint not null default 0"),
  ]
}

// Writes to the patches, links or tags take turns across all servers, in the order that they come,
// so none conflicts with another or is run again.
pub fn lock_records(edit tx: Tx) {
  // A lock belongs to the whole database, which another installation may share.
  tx.execute("select pg_advisory_xact_lock(hashtext('records in ' || current_schema()))")
}
