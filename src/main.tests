// These tests run the real server beside an empty database, on a simulated network and clock.
import json
import keys { FakeKeys }
import server/db { Schema }
import server/scenarios { Reply, TestClient, anonymous, as_user }
import server/test_db

with scenarios

const admin_token: Str = "the admin's token for tests"

// The test database accepts any client, so its password is empty.
with Keys, KeyChecks =
  FakeKeys.with_keys([("DATABASE_URL", "".bytes), ("ADMIN_TOKEN", admin_token.bytes)])

fn with_server(scene: fn()) { test_db.run(main, database.Migrations.steps, scene) }

fn with_token(name: Str, token: Str) -> TestClient {
  as_user(name).with_header("authorization", "Bearer {token}")
}

fn admin() -> TestClient { with_token("admin", admin_token) }

fn hire(name: Str, role: Role) -> TestClient {
  body = json.object().text("name", name).text("role", role.name).finish()
  id = admin().post("/accounts", body).int_at("id")
  with_token(name, admin().post("/accounts/{id}/token", "").text_at("token"))
}

// ## Samples

fn register(client: TestClient, code: Str, required: Int = 3, limit: Str = "0.5") -> Reply {
  client.post(
    "/samples",
    """
      \{"code": {json.quote(code)}, "analyte": "acetic acid",
        "required_replicates": {required}, "spread_limit_percent": {limit}}
      """,
  )
}

test "only a supervisor hands out tokens, and a new token ends the last one" {
  with_server(() => {
    (ann, rex) = (hire("ann", :analyst), hire("rex", :reviewer))
    expect register(ann, "A").status() == 201 and register(anonymous(), "B").status() == 401
    for client in [ann, rex] {
      expect client.post("/accounts", `{"name":"eve","role":"supervisor"}`).status() == 403
      expect client.post("/accounts/2/token", "").status() == 403
    }

    expect admin().post("/accounts/2/token", "").status() == 201
    expect register(ann, "B").status() == 401
  })
}

test "a sample needs a code of its own, and criteria that make sense" {
  with_server(() => {
    expect register(admin(), "A").status() == 201
    expect register(admin(), "A").status() == 409
    expect register(admin(), " ").status() == 400
    for required in [0, 201] { expect register(admin(), "B", required).status() == 400 }
    for limit in ["-0.1", "100.1", "0.00001"] {
      expect register(admin(), "B", limit: limit).status() == 400
    }
  })
}
