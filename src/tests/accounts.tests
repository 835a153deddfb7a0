// Accounts, their tokens, and what a token can still do once it has been replaced.
import tasks
import server/scenarios { TestClient, anonymous, wait }
import /src/access { Role }
import /src/main { with_server }
import ./helpers/api { add_account, admin, hire, register, replace_token, with_token }
import ./helpers/scene { after, everything_saved, hold }
import ./helpers/writes { Write, prepare }

with main

test "an account needs a role and a name of up to 100 characters, which another may have too" {
  with_server(() => {
    twins = List.filled_by(2, _ => add_account(admin(), "é".repeat(100), :analyst))
    expect twins.all(reply => reply.status() == 201)
    expect twins[0].int_at("id") != twins[1].int_at("id")

    expect add_account(admin(), "é".repeat(101), :analyst).status() == 400
    for body in [`{"name": "eve", "role": "admin"}`, `{"name": "eve"}`] {
      expect admin().post("/accounts", body).status() == 400
    }

    expect replace_token(admin(), 4).status() == 404
  })
}

test "only a supervisor hands out tokens, and a new token ends the last one" {
  with_server(() => {
    (ann, rex) = (hire("ann", :analyst), hire("rex", :reviewer))
    expect register(ann, "A").status() == 201 and register(anonymous(), "B").status() == 401
    for client in [ann, rex] {
      expect add_account(client, "eve", :supervisor).status() == 403
      expect replace_token(client, 2).status() == 403
    }

    expect replace_token(admin(), 2).status() == 201
    expect register(ann, "B").status() == 401
  })
}

test "the admin's token is a setting, so no route replaces it" {
  with_server(() => {
    refused = replace_token(hire("sue", :supervisor), 1)
    expect refused.status() == 409 and refused.contains("token_is_a_setting")
    expect admin().get("/samples").status() == 200
  })
}

type AccountId = Int where 1 <= it <= 4
type AccountIds = List<AccountId> where it.size <= 4

test "only the token that an account was given last works" (renewed: AccountIds) {
  set_time_limit(5m)
  with_server(() => {
    // Each account's tokens, oldest first.
    var given: List<List<TestClient>> = [[admin()]]
    for role in Role.all { given.push([hire(role.name, role)]) }

    for id in renewed {
      reply = replace_token(admin(), id)
      if reply.status() == 201 {
        given[id - 1].push(with_token("new", reply.text_at("token")))
      }
    }

    for clients in given {
      for at, client in clients {
        expect client.get("/samples").status() == if at == clients.size - 1 { 200 } else { 401 }
      }
    }
  })
}

test "a supervisor whose token is replaced can't get another with a request that's under way" {
  with_server(() => {
    sue = hire("sue", :supervisor)
    (_, late) = tasks.all(
      () => {
        wait(500ms)
        expect replace_token(admin(), 2).status() == 201
      },
      () => sue.with_slow_body(1s).post("/accounts/2/token", "\{}"),
    )

    expect late.status() == 401
  })
}

type Delay = in_its_body | in_the_database

test "nothing is saved with a token once its replacement has been answered" {
  (write, delay) = (each(Write.all), each(Delay.all))
  with_server(() => {
    (sue, path) = prepare(write)
    client = if delay is :in_its_body { sue.with_slow_body(1s) } else { sue }

    (saved, late, _) = tasks.all(
      () => {
        wait(500ms)
        expect replace_token(admin(), 2).status() == 201
        everything_saved()
      },
      () => after(100ms, () => client.post(path, write.body)),
      () => if delay is :in_the_database { hold("lock table sample in exclusive mode", 2s) },
    )

    expect everything_saved() == saved
    expect late.status() == if delay is :in_its_body { 401 } else { 201 }
  })
}

test "later writes can't keep a token's replacement waiting" {
  with_server(() => {
    sue = hire("sue", :supervisor)
    (_, first, replaced, later) = tasks.all(
      () => hold("lock table sample in exclusive mode", 2s),
      () => after(100ms, () => register(sue, "A")),
      () => after(500ms, () => replace_token(admin(), 2)),
      () => after(1s, () => add_account(sue, "eve", :supervisor)),
    )

    expect first.status() == 201 and replaced.status() == 201 and later.status() == 401
  })
}
