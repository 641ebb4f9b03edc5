// What the tests of the routes share.
import json
import server/scenarios { Reply, TestClient, as_user }

pub const admin_token: Str = "the admin's token for tests"

fn with_token(name: Str, token: Str) -> TestClient {
  as_user(name).with_header("authorization", "Bearer {token}")
}

pub fn admin() -> TestClient { with_token("admin", admin_token) }

// The first member's id is 2.
pub fn add_member(name: Str) -> TestClient {
  body = json.object().text("name", name).text("role", "member").finish()
  id = admin().post("/accounts", body).int_at("id")
  with_token(name, admin().post("/accounts/{id}/token", "").text_at("token"))
}

pub fn post_patch(client: TestClient, id: Str) -> Reply {
  client.post("/patches", json.object().text("id", id).text("subject", "About {id}").finish())
}

// Such as "409 patch_exists".
pub fn refusal(reply: Reply) -> Text { "{reply.status()} {reply.text_at("code")}" }
