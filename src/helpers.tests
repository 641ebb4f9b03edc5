// The helpers that several features' tests share. One that serves a single feature is in that
// feature's file, in scenes/.
import json { Json }
import sql
import server/scenarios { Reply, TestClient, as_user }
import server/test_db
import ./history_model { Entry }
import ./main { admin_token, with_server }
import ./model

// ## Starting a scene

// Ann keeps the branches "old" and "new", which have applied nothing.
pub fn with_branches(records: Str, scene: fn(TestClient)) {
  with_server(() => {
    ann = add_member("ann")
    record(ann, records)
    for name in ["old", "new"] { expect post_branch(ann, name).status() == 201 }
    scene(ann)
  })
}

pub const stored_history: Sql = """
  insert into patch (id, subject, base, is_reversal, recorded_by)
    values ('a', 'A', 'a', false, 1), ('b', 'B', 'b', false, 1), ('c', 'C', 'c', false, 1);
  insert into branch (name, keeper, next_position) values ('old', 1, 4);
  insert into applied (branch, position, patch) values (1, 3, 'c'), (1, 0, 'a'), (1, 1, 'b')
  """

// ## Callers

pub fn with_token(name: Str, token: Str) -> TestClient {
  as_user(name).with_header("authorization", "Bearer {token}")
}

pub fn admin() -> TestClient { with_token("admin", admin_token) }

pub fn post_account(staff: TestClient, name: Str, role: Str) -> Reply {
  staff.post("/accounts", json.object().text("name", name).text("role", role).finish())
}

// The first member's id is 2.
pub fn add_member(name: Str) -> TestClient {
  id = post_account(admin(), name, "member").int_at("id")
  with_token(name, admin().post("/accounts/{id}/token", "").text_at("token"))
}

// ## Reading replies and rows

// Joins one field of each item of a reply's list, with spaces.
pub fn column(reply: Reply, list: Str, field: Str) -> Text {
  List.filled_by(reply.int_at("{list}.size"), at => reply.text_at("{list}.{at}.{field}")).join(" ")
}

// Such as "409 patch_exists".
pub fn refusal(reply: Reply) -> Text { "{reply.status()} {reply.text_at("code")}" }

pub fn texts_of(query: Sql) -> List<Text> {
  test_db.rows(query).map(row => row[0] else panic("it's never null"))
}

// ## Patches, links and marks

pub fn post_patch(client: TestClient, id: Str) -> Reply {
  client.post("/patches", json.object().text("id", id).text("subject", "About {id}").finish())
}

// Takes a link as a sentence, such as "b fixes a".
pub fn link_path(sentence: Str) -> Text { "/patches/{sentence.replace(" ", "/")}" }

// Takes patches and links, as in "a, b fixes a", and records each patch that's new.
pub fn record(client: TestClient, sentences: Str) {
  for part in sentences.split(',') {
    sentence = part.trim()
    (id, link) = sentence.cut(' ')
    if client.get("/patches/{id}").status() == 404 { expect post_patch(client, id).status() == 201 }
    if link is not none { expect client.put(link_path(sentence), "").status() == 204 }
  }
}

pub fn mark(client: TestClient, id: Str) -> Int { client.put("/patches/{id}/urgent", "").status() }

pub fn unmark(client: TestClient, id: Str) -> Int { client.delete("/patches/{id}/urgent").status() }

pub fn is_marked(id: Str) -> Bool {
  json.decode<Bool>(admin().get("/patches/{id}").json_at("urgent"))
}

// ## Branches and their histories

pub fn post_branch(keeper: TestClient, name: Str) -> Reply {
  keeper.post("/branches", json.object().text("name", name).finish())
}

pub data Added is Json { entries: List<Int> }

// Takes ids with spaces between them.
pub fn apply(keeper: TestClient, branch: Str, ids: Str, before: Int? = none) -> Reply {
  var body = json.object().put("patches", ids.words().map(id => "{id}"))
  if before is some(entry) { body = body.int("before", entry) }
  keeper.post("/branches/{branch}/applied", body.finish())
}

pub fn history_of(branch: Str) -> Text {
  column(admin().get("/branches/{branch}/applied"), "items", "patch")
}

pub data EntryPage is Json { items: List<Entry>, next: Text? }

// Reads every page of a history.
pub fn entries_of(branch: Str) -> List<Entry> {
  var entries = List<Entry>(), query: Text = ""
  loop {
    page = json.decode<EntryPage>(admin().get("/branches/{branch}/applied{query}").body)
    entries.extend(page.items)
    query = "?after={page.next else return entries}"
  }
}

// A call's work is measured by the rows that it writes, which carry the id of its transaction.
pub fn entries_last_written(branch: Str) -> Int {
  model.number(
    texts_of("""
      select count(*) from applied join branch on branch.id = applied.branch
      where branch.name = {branch} and applied.xmin = branch.xmin
      """)[0]
  )
}

// ## Reports

pub fn report(branch: Str) -> Reply { admin().get("/branches/{branch}/missing") }

pub fn missing_from(branch: Str) -> Text { column(report(branch), "missing", "patch") }

pub fn missing_count(branch: Str) -> Int {
  page = admin().get("/branches")
  at = column(page, "items", "name").words().list().find(branch) else panic("it's on the page")
  page.int_at("items.{at}.missing_count")
}

pub data Affected is Json { branches: List<model.Report> }

pub fn affected_by(id: Str) -> Text {
  column(admin().get("/patches/{id}/affected"), "branches", "branch")
}

// ## Imports

// Writes out each "a*12" as twelve of that digit.
pub fn spelled(text: Str) -> Text {
  (before, after) = text.cut('*')
  rest = after else return text
  end = rest.skip(0, ascii_set("0123456789"))
  count = rest[..end].to_int() else panic("a count follows each star")
  before + before.last_bytes(1).repeat(count - 1) + spelled(rest[end..])
}

pub data Commit is Json { id: Text, message: Text }

// Commit "a" has the id "a*40".
pub fn commit(digit: Str, lines: [Str] = []) -> Commit {
  Commit { id: digit.repeat(40), message: spelled("About {digit}\n\n{lines.join("\n")}") }
}

pub fn post_commits(client: TestClient, commits: [Commit], branch: Str? = none) -> Reply {
  var body = json.object().put("commits", commits)
  if branch is some(name) { body = body.text("branch", name) }
  client.post("/commits", body.finish())
}

// Such as "3 recorded, 0 applied".
pub fn counts(reply: Reply) -> Text {
  "{reply.int_at("recorded")} recorded, {reply.int_at("applied")} applied"
}

pub fn patch_of(digit: Str) -> Reply { admin().get("/patches/{digit.repeat(40)}") }

// Takes commits' digits, as in "a b e". b fixes a, and e reverts b.
pub fn log_of(digits: Str) -> List<Commit> {
  digits.words().map(digit => match digit {
    "b" => commit(digit, ["Fixes: a*40"])
    "e" => commit(digit, ["This reverts commit b*40."])
    else => commit(digit)
  })
}

pub fn ids_of(digits: Str) -> Text { digits.words().map(digit => digit.repeat(40)).join(" ") }

pub fn numbered_ids(count: Size) -> List<Text> { List.filled_by(count, n => n.zero_pad(40)) }

pub fn post_ids(client: TestClient, ids: [Text], branch: Str? = none) -> Reply {
  post_commits(client, ids.map(id => Commit { id, message: "S" }), branch)
}

// ## Tags

// b fixes a.
pub fn mainline_log() -> List<Commit> {
  [commit("a"), commit("b", [`Fixes: a*12 ("net: fix a leak")`])]
}

// Such as "b*40 fixes a*12 waiting, c*40 fixes b*12 circular", but written out.
pub fn tags_at(reply: Reply, list: Str) -> Text {
  tags = List.filled_by(reply.int_at("{list}.size"), at => {
    ["patch", "kind", "hash", "why"].map(field => reply.text_at("{list}.{at}.{field}")).join(" ")
  })

  tags.join(", ")
}

pub fn unlinked() -> Text { tags_at(admin().get("/unlinked"), "items") }

// Such as "b fixes a, c fixes b", by each id's first digit.
pub fn all_links() -> Text {
  texts_of("select concat_ws(' ', left(patch, 1), kind, left(target, 1)) from link")
    .sorted()
    .join(", ")
}
