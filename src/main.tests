// These tests run the real server beside an empty database, on a simulated network and clock.
import json
import keys { FakeKeys }
import server/db { Schema }
import server/scenarios { TestClient, anonymous, as_user }
import server/test_db

with scenarios

const admin_token: Str = "the admin's token for tests"

// The test database accepts any client, so its password is empty.
with Keys, KeyChecks =
  FakeKeys.with_keys([("DATABASE_URL", "".bytes), ("ADMIN_TOKEN", admin_token.bytes)])

fn with_server(scene: fn()) { test_db.run(main, database.Migrations.steps, scene) }

fn with_token(name: Str, token: Str) -> TestClient {
  as_user(name).with_header("authorization", "Bearer {token}")
}

fn admin() -> TestClient { with_token("admin", admin_token) }

fn hire(role: Str) -> TestClient {
  body = json.object().put("name", "{role} worker").put("role", role).finish()
  id = admin().post("/accounts", body).int_at("id")
  with_token(role, admin().post("/accounts/{id}/token", "").text_at("token"))
}

// ## Accounts and members

test "only a manager hands out tokens, and a token ends when it's replaced or revoked" {
  with_server(() => {
    worker = hire(each("lab", "sales"))
    expect worker.get("/members").status() == 200
    expect worker.post("/accounts", `{"name":"me","role":"manager"}`).status() == 403
    expect worker.post("/accounts/1/token", "").status() == 403
    expect admin().get("/accounts").int_at("items.1.id") == 2

    renewed = with_token("renewed", admin().post("/accounts/2/token", "").text_at("token"))
    expect worker.get("/members").status() == 401 and renewed.get("/members").status() == 200
    expect admin().delete("/accounts/2/token").status() == 204
    expect renewed.get("/members").status() == 401
  })
}

test "a manager adds a member, and a stranger can't" {
  with_server(() => {
    expect admin().post("/members", `{"name":"Adaeze"}`).text_at("name") == "Adaeze"
    expect admin().get("/members").text_at("items.0.name") == "Adaeze"
    expect admin().post("/members", `{"name":" "}`).status() == 400
    expect anonymous().post("/members", `{"name":"Bola"}`).status() == 401
    expect with_token("guess", "not the admin's token").post("/members", "\{}").status() == 401
  })
}
