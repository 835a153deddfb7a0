// Writes that are sent again with their idempotency key.
import tasks
import server/scenarios { Reply, TestClient, move_clock, wait }
import /src/main { with_server }
import ./helpers/api {
  accepted, add_account, admin, correct, event_names, exclude, hire, is_conflict, keyed,
  listed_codes, register, release, replace_token, with_token, withdraw,
}
import ./helpers/fixtures { agreeing_pair, new_sample, run_at }
import ./helpers/scene { count_rows, everything_saved, skip }
import ./helpers/writes { Write, prepare }

with main

test "a late retry gets its first reply, and releases or withdraws nothing" {
  with_server(() => {
    id = new_sample(hire("ann", :analyst), "A", agreeing_pair)
    releasing = keyed(admin(), "sign")
    withdrawing = keyed(admin(), "unsign")
    (released, withdrawn) = (release(releasing, id, note: "checked"), withdraw(withdrawing, id, 1))
    again = release(releasing, id, note: "checked")
    expect again.status() == 201 and again.body == released.body

    expect release(admin(), id).int_at("number") == 2
    saved = everything_saved()
    repeat = withdraw(withdrawing, id, 1)
    expect repeat.status() == 201 and repeat.body == withdrawn.body and everything_saved() == saved
  })
}

test "a key belongs to its account, and outlasts its token" {
  with_server(() => {
    (ann, bo) = (hire("ann", :analyst), hire("bo", :analyst))
    (first, other) = (register(keyed(ann, "k"), "K-1"), register(keyed(bo, "k"), "K-2"))
    expect first.status() == 201 and other.status() == 201
    expect first.int_at("id") != other.int_at("id")

    renewed = keyed(with_token("ann", replace_token(admin(), 2).text_at("token")), "k")
    again = register(renewed, "K-1")
    expect again.status() == 201 and again.body == first.body
    expect is_conflict(register(renewed, "K-3"), "key_reused")
  })
}

test "a refused write doesn't use its key up" {
  with_server(() => {
    (ann, signing) = (hire("ann", :analyst), keyed(admin(), "sign"))
    id = new_sample(ann, "A", [25])
    expect is_conflict(release(signing, id), "not_accepted")
    expect run_at(ann, id, 2, 25.1).status() == 201
    released = release(signing, id)
    expect released.status() == 201 and released.int_at("number") == 1
  })
}

test "a retry after a day, or a year, gets its first reply and undoes nothing" {
  with_server(() => {
    (ann, rex) = (hire("ann", :analyst), hire("rex", :reviewer))
    id = new_sample(ann, "A", agreeing_pair)
    firsts = send_keyed_writes(ann, rex)
    expect firsts.all(reply => reply.status() == 201)
    expect withdraw(admin(), id, 1).status() == 201 and correct(rex, 2, "LOT-41").status() == 201
    saved = everything_saved()

    for span in [25h, 24h * 400] {
      skip(span)
      for at, again in send_keyed_writes(ann, rex) {
        expect again.status() == 201 and again.body == firsts[at].body
      }

      expect everything_saved() == saved and count_rows("select * from release_event") == 2
      expect listed_codes("released=false") == ["A", "LOT-41"]
    }
  })
}

// Releases the first sample, registers and corrects the second, and adds an account.
fn send_keyed_writes(analyst: TestClient, reviewer: TestClient) -> List<Reply> {
  [
    release(keyed(admin(), "sign"), 1),
    register(keyed(analyst, "new"), "LOT-14"),
    correct(keyed(reviewer, "fix"), 2, "LOT-44"),
    add_account(keyed(admin(), "hire"), "eve", :supervisor),
  ]
}

type Hours = Int where 0 <= it <= 1_000_000

test "every write is saved once, however late its retries come" (hours: Hours) {
  set_time_limit(5m)
  write = each(Write.all.filter(write => write is not :renew))
  with_server(() => {
    (sue, path) = prepare(write)
    first = keyed(sue, "once").post(path, write.body)
    expect first.status() == 201

    for at, span in [1h * hours, 25h, 24h * 36_500] {
      move_clock(span)

      // This gives the library a chance to sweep old keys away.
      expect register(keyed(sue, "other {at}"), "other {at}").status() == 201
      wait(1m)

      saved = everything_saved()
      for again in tasks.map_index(2, _ => keyed(sue, "once").post(path, write.body)) {
        expect again.status() == 201 and again.body == first.body
      }

      expect is_conflict(register(keyed(sue, "once"), "another request"), "key_reused")
      expect everything_saved() == saved
    }
  })
}

test "a token is made afresh, even under a key that's been used" {
  with_server(() => {
    _ = hire("ann", :analyst)
    tokens = List.filled_by(2, _ => replace_token(keyed(admin(), "renew"), 2).text_at("token"))
    expect tokens.map(token => with_token("ann", token).get("/samples").status()) == [401, 200]
  })
}

// ## Under faults

test "whatever fails, retried changes are saved once and in full" {
  set_time_limit(5m)
  with_server(() => {
    id = new_sample(admin(), "A", required: 1)
    _ = run_at(admin(), id, 1, 30)
    send = [keyed(admin(), "up"), keyed(admin(), "ex")]
    _ = simulate(() => upload_and_exclude(send, id))
    expect upload_and_exclude(send, id).all(reply => reply.status() == 201)

    expect admin().get("/samples/{id}").json_at("decision") == accepted(1, "0.100000000")
    expect count_rows("select * from run") == 2 and count_rows("select * from reading") == 8
  })
}

fn upload_and_exclude(clients: [TestClient], id: Int) -> List<Reply> {
  tasks.map_index(2, i => if i == 0 {
    run_at(clients[0], id, 2, 25)
  } else {
    exclude(clients[1], id, 1)
  })
}

test "whatever fails, a retried withdrawal and release are saved once, with their rows" {
  set_time_limit(5m)
  with_server(() => {
    ann = hire("ann", :analyst)
    (a, b) = (new_sample(ann, "A", agreeing_pair), new_sample(ann, "B", agreeing_pair))
    _ = release(admin(), a)
    _ = simulate(() => withdraw_and_release(a, b))
    (withdrawn, released) = withdraw_and_release(a, b)
    expect withdrawn.status() == 201 and released.status() == 201

    expect listed_codes("released=true") == ["B"]
    expect event_names("2027-03-01").sorted() == ["released A 1", "released B 1", "withdrawn A 1"]
  })
}

fn withdraw_and_release(withdrawn: Int, released: Int) -> (Reply, Reply) {
  tasks.all(
    () => withdraw(keyed(admin(), "unsign"), withdrawn, 1),
    () => release(keyed(admin(), "sign"), released),
  )
}

test "whatever fails, a retried correction is saved once, and one sample gets its code" {
  set_time_limit(5m)
  with_server(() => {
    ids = ["A", "B"].map(code => new_sample(admin(), code))
    _ = simulate(() => correct_both(ids))
    replies = correct_both(ids)
    expect replies.count(reply => is_conflict(reply, "code_taken")) == 1
    expect replies.count(reply => reply.status() == 201) == 1

    expect listed_codes("") == if replies[0].status() == 201 { ["C", "B"] } else { ["A", "C"] }
    expect count_rows("select * from correction") == 1
  })
}

fn correct_both(ids: [Int]) -> List<Reply> {
  tasks.map_index(2, at => correct(keyed(admin(), "fix {at}"), ids[at], "C"))
}
