// What the tests of the routes share.
import json { Json }
import server/scenarios { Reply, TestClient, as_user }

pub const admin_token: Str = "the admin's token for tests"

fn with_token(name: Str, token: Str) -> TestClient {
  as_user(name).with_header("authorization", "Bearer {token}")
}

pub fn admin() -> TestClient { with_token("admin", admin_token) }

// The first member's id is 2.
pub fn add_member(name: Str) -> TestClient {
  body = json.object().text("name", name).text("role", "member").finish()
  id = admin().post("/accounts", body).int_at("id")
  with_token(name, admin().post("/accounts/{id}/token", "").text_at("token"))
}

pub fn post_patch(client: TestClient, id: Str) -> Reply {
  client.post("/patches", json.object().text("id", id).text("subject", "About {id}").finish())
}

// Takes a link as a sentence, such as "b fixes a".
pub fn link_path(sentence: Str) -> Text { "/patches/{sentence.replace(" ", "/")}" }

// Takes patches and links, as in "a, b fixes a", and records each patch that's new.
pub fn record(client: TestClient, sentences: Str) {
  for part in sentences.split(',') {
    sentence = part.trim()
    (id, link) = sentence.cut(' ')
    if client.get("/patches/{id}").status() == 404 { expect post_patch(client, id).status() == 201 }
    if link is not none { expect client.put(link_path(sentence), "").status() == 204 }
  }
}

pub fn post_branch(keeper: TestClient, name: Str) -> Reply {
  keeper.post("/branches", json.object().text("name", name).finish())
}

// Takes ids with spaces between them.
pub fn apply(keeper: TestClient, branch: Str, ids: Str, before: Int? = none) -> Reply {
  var body = json.object().put("patches", ids.words().map(id => "{id}"))
  if before is some(entry) { body = body.int("before", entry) }
  keeper.post("/branches/{branch}/applied", body.finish())
}

// Writes out each "a*12" as twelve of that digit.
pub fn spelled(text: Str) -> Text {
  (before, after) = text.cut('*')
  rest = after else return text
  end = rest.skip(0, ascii_set("0123456789"))
  count = rest[..end].to_int() else panic("a count follows each star")
  before + before.last_bytes(1).repeat(count - 1) + spelled(rest[end..])
}

pub data Commit is Json { id: Text, message: Text }

pub fn post_commits(client: TestClient, commits: [Commit], branch: Str? = none) -> Reply {
  var body = json.object().put("commits", commits)
  if branch is some(name) { body = body.text("branch", name) }
  client.post("/commits", body.finish())
}

// Joins one field of each item of a reply's list, with spaces.
pub fn column(reply: Reply, list: Str, field: Str) -> Text {
  List.filled_by(reply.int_at("{list}.size"), at => reply.text_at("{list}.{at}.{field}")).join(" ")
}

// Such as "409 patch_exists".
pub fn refusal(reply: Reply) -> Text { "{reply.status()} {reply.text_at("code")}" }
