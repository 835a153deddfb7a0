// The sheet of a day's releases and withdrawals.
import tasks
import server/scenarios { move_clock, wait }
import /src/main { run_scene, with_server }
import ./helpers/api {
  admin, event_names, events, exclude, exported_codes, hire, moment, release, release_lines,
  withdraw,
}
import ./helpers/fixtures { agreeing_pair, new_sample, run_at, scattered_sample }
import ./helpers/scene { after, broken_rule, hold, skip }

with main

test "a day's release sheet has that day's events, and later ones leave it alone" {
  with_server(() => {
    (ann, rex, qa) = (hire("ann", :analyst), hire("rex", :reviewer), hire("QA one", :supervisor))
    id = new_sample(ann, "LOT-1", agreeing_pair)
    first_at = release(qa, id).text_at("released_at")
    first_day = qa.get("/releases.csv?day=2027-03-01").bytes()
    expect release_lines("2027-03-01")
      == ["released,LOT-1,chloride,1,0.100200000,2,0,0,4,QA one,{first_at},"]

    skip(24h)
    withdrawn_at = withdraw(qa, id, 1).text_at("withdrawn_at")
    _ = run_at(ann, id, 3, 25.2)
    wait(1s)
    second_at = release(qa, id, "0.1004", [1, 2, 3]).text_at("released_at")
    expect broken_rule(["update account set name = 'QA two' where id = 4"]) is none
    expect qa.get("/releases.csv?day=2027-03-01").bytes() == first_day
    expect release_lines("2027-03-02") == [
      "withdrawn,LOT-1,chloride,1,0.100200000,2,0,0,4,QA one,{withdrawn_at},third run requested",
      "released,LOT-1,chloride,2,0.100400000,3,0,0,4,QA one,{second_at},",
    ]

    for day in ["2027-02-28", "2027-03-03", "0001-01-01", "9999-12-30"] {
      expect release_lines(day) == []
    }

    for query in ["", "?day=2027-02-30"] { expect qa.get("/releases.csv{query}").status() == 400 }
    for client in [ann, rex] {
      expect client.get("/releases.csv?day=2027-03-01").status() == 403
    }
  })
}

test "a row has its release's counts, and its own account, time and remark" {
  with_server(() => {
    (ann, qa) = (hire("ann", :analyst), hire("QA one", :supervisor))
    id = scattered_sample(ann, "A")
    released_at = release(qa, id, "0.08002", [3, 4], "=see deviation 12").text_at("released_at")
    wait(1s)
    withdrawn_at = withdraw(admin(), id, 1, "scatter").text_at("withdrawn_at")
    _ = exclude(qa, id, 1)

    lines = release_lines("2027-03-01").map(line => line.replace(`"`, ""))
    expect lines == [
      "released,A,chloride,1,0.080020000,2,5,1,3,QA one,{released_at},'=see deviation 12",
      "withdrawn,A,chloride,1,0.080020000,2,5,1,1,admin,{withdrawn_at},scatter",
    ]
  })
}

test "each text in the release sheet is guarded as a code is in the results" {
  text = each(`=1+1,"x"`, "007", "@a", "-a", "+a", "true", "1e5", "a\n=b", "OCT-7")
  with_server(() => {
    (ann, qa) = (hire("ann", :analyst), hire(text, :supervisor))
    id = new_sample(ann, text, [25], required: 1, analyte: text)
    _ = release(qa, id, "0.1", [1], text)
    _ = withdraw(qa, id, 1, text)

    guarded = exported_codes("2027-03-01")[0]
    expect (guarded == text) == (text == "OCT-7")
    expect events("2027-03-01")
        .flat_map(row => [row.code, row.analyte, row.account_name, row.remark])
      == List.filled(8, guarded)
  })
}

test "the release sheet is in the order of the events, even if the clock goes back" {
  with_server(() => {
    ann = hire("ann", :analyst)
    (a, b) = (new_sample(ann, "A", agreeing_pair), new_sample(ann, "B", agreeing_pair))
    step = each(0s, -1m)
    for (id, withdrawn) in [(b, 0), (a, 0), (b, 1), (b, 0), (a, 1)] {
      reply = if withdrawn > 0 { withdraw(admin(), id, withdrawn) } else { release(admin(), id) }
      expect reply.status() == 201
      move_clock(step)
    }

    expect event_names("2027-03-01")
      == ["released B 1", "released A 1", "withdrawn B 1", "released B 2", "withdrawn A 1"]
  })
}

test "a release that's slow to be saved doesn't turn up before rows that were exported" {
  with_server(() => {
    (ann, qa) = (hire("ann", :analyst), hire("QA one", :supervisor))
    (a, b) = (new_sample(ann, "A", agreeing_pair), new_sample(ann, "B", agreeing_pair))

    // The first release is dated, and then waits for the account that it refers to.
    (_, _, _, early) = tasks.all(
      () => hold("select from account where id = 3 for update", 2s),
      () => after(100ms, () => release(qa, a)),
      () => after(500ms, () => release(admin(), b)),
      () => {
        wait(1s)
        release_lines("2027-03-01")
      },
    )

    expect release_lines("2027-03-01")[..early.size] == early
    expect event_names("2027-03-01") == ["released A 1", "released B 1"]
    expect events("2027-03-01").map(row => moment(row.at)).is_sorted()
  })
}

test "a release sheet's day ends at the lab's midnight" {
  // That's 11:00 UTC.
  run_scene(settings: ["LAB_TIME_ZONE=Pacific/Auckland"], () => {
    id = new_sample(hire("ann", :analyst), "A", agreeing_pair)
    skip(115m)
    _ = release(admin(), id)
    skip(10m)
    _ = withdraw(admin(), id, 1)
    expect event_names("2027-03-01") == ["released A 1"]
    expect event_names("2027-03-02") == ["withdrawn A 1"]
  })
}
