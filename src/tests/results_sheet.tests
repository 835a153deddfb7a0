// The sheet of a day's accepted results.
import sql
import tasks
import server/scenarios { wait }
import /src/main { run_scene, with_server }
import ./helpers/api { Line, admin, exclude, exported, exported_codes, hire, moment, send_run }
import ./helpers/fixtures { agreeing_pair, new_sample, readings_around, run_at }
import ./helpers/scene { after, hold_samples, skip }

with main

test "the export has only accepted results, and only for a supervisor" {
  with_server(() => {
    ids = ["agrees", "disagrees", "withdrawn", "no runs"].map(code => new_sample(admin(), code))
    for id in ids[..3] { _ = run_at(admin(), id, 1, 25) }
    _ = run_at(admin(), ids[0], 2, 25.02)
    _ = run_at(admin(), ids[1], 2, 30)
    expect run_at(admin(), ids[2], 2, 25).text_at("decision.status") == "accepted"
    _ = exclude(admin(), ids[2], 2)

    expect exported("2027-03-01") == [
      Line {
        code: "agrees",
        analyte: "chloride",
        reported_mol_per_l: "0.100040000",
        agreeing_replicates: 2,
      },
    ]
    for day in ["2027-02-28", "2027-03-02", "0001-01-01", "9999-12-30"] {
      expect exported(day) == []
    }

    for query in ["", "?day=2027-02-30"] {
      expect admin().get("/results.csv{query}").status() == 400
    }

    for client in [hire("ann", :analyst), hire("rex", :reviewer)] {
      expect client.get("/results.csv?day=2027-03-01").status() == 403
    }
  })
}

test "the export is in the order of the decisions, and not of the samples" {
  with_server(() => {
    ids = ["A", "B", "C"].map(code => new_sample(admin(), code, required: 1))
    for at in [1, 2, 0] {
      _ = run_at(admin(), ids[at], 1, 25)
      wait(1s)
    }

    expect exported_codes("2027-03-01") == ["B", "C", "A"]
  })
}

test "a sample's code can't run as a spreadsheet's formula, or add a column" {
  with_server(() => {
    _ = run_at(admin(), new_sample(admin(), `=1+1,"x"`, required: 1), 1, 25)
    expect exported_codes("2027-03-01") == [`'=1+1,"x"`]
  })
}

test "an ordinary code is exported as it is, and leading zeros are protected" {
  with_server(() => {
    for code in ["LOT-41", "007"] {
      _ = run_at(admin(), new_sample(admin(), code, required: 1), 1, 25)
    }

    expect exported_codes("2027-03-01") == ["LOT-41", "'007"]
  })
}

// ## Which day a result is in

test "a result moves to a later day only if its decision changes" {
  with_server(() => {
    ids = ["same", "changed"].map(code => new_sample(admin(), code, required: 1))
    for id in ids { _ = run_at(admin(), id, 1, 25) }

    skip(24h)
    expect send_run(admin(), ids[0], 2, copy readings_around(25)[..3]).status() == 201
    expect run_at(admin(), ids[1], 2, 25.02).status() == 201
    expect exported_codes("2027-03-01") == ["same"] and exported_codes("2027-03-02") == ["changed"]
  })
}

test "a day ends at the lab's midnight" {
  // That's 11:00 UTC.
  run_scene(settings: ["LAB_TIME_ZONE=Pacific/Auckland"], () => {
    ids = ["before", "after"].map(code => new_sample(admin(), code, required: 1))
    skip(115m)
    _ = run_at(admin(), ids[0], 1, 25)
    skip(10m)
    _ = run_at(admin(), ids[1], 1, 25)
    expect exported_codes("2027-03-01") == ["before"] and exported_codes("2027-03-02") == ["after"]
  })
}

test "both sheets are named for the lab's day, and a result's time is in UTC" {
  run_scene(settings: ["LAB_TIME_ZONE=Asia/Tokyo"], () => {
    skip(moment("2027-03-01T16:50:00Z") - Clock.now())
    _ = new_sample(admin(), "A", agreeing_pair)
    expect exported_codes("2027-03-01") == [] and exported_codes("2027-03-02") == ["A"]

    row = copy admin().get("/results.csv?day=2027-03-02").body.lines()[1]
    expect row.cut_last(',').1 is some(at)
      and at.starts_with("2027-03-01T16:50")
      and at.ends_with("Z")

    for sheet in ["results", "releases"] {
      download = admin().get("/{sheet}.csv?day=2027-03-02")
      expect download.header("content-disposition").contains("filename=\"{sheet}-2027-03-02.csv\"")
      expect admin().get("/{sheet}.csv?day=9999-12-31").status() == 400
    }
  })
}

test "midnight is in one day only, even when the clocks go back" {
  // In Berlin, 2026-10-25 has 25 hours. Each code is the time of its decision, in UTC.
  results: Sql = """
    with added as (
      insert into sample (code, analyte, analyte_moles, titrant_moles, required_replicates,
        spread_limit_percent, status, agreeing_replicates, reported_mol_per_l, decided_at)
      select 'at ' || t, 'chloride', 1, 1, 1, 1, 'accepted', 1, 0.25, ('2026-10-' || t || 'Z')::timestamptz
      from unnest(array['24 21:59:59.999', '24 22:00', '25 22:59:59.999', '25 23:00']) t
      returning id, decided_at)
    insert into run select id, 1, 0.1, 10, 25, 0.25, 1, decided_at from added
    """
  run_scene(inserts: [results], settings: ["LAB_TIME_ZONE=Europe/Berlin"], () => {
    expect exported_codes("2026-10-24") == ["at 24 21:59:59.999"]
    expect exported_codes("2026-10-25") == ["at 24 22:00", "at 25 22:59:59.999"]
    expect exported_codes("2026-10-26") == ["at 25 23:00"]
  })
}

test "a result that waits past midnight isn't put on a sheet that's already been exported" {
  with_server(() => {
    (id, midnight) = (new_sample(admin(), "A", required: 1), moment("2027-03-02T00:00:00Z"))
    skip(midnight - Clock.now() - 1m)
    wait(midnight - Clock.now() - 1s)

    (_, uploaded, _) = tasks.all(
      () => hold_samples(2s),
      () => after(100ms, () => run_at(admin(), id, 1, 25)),
      () => {
        wait(1.5s)
        expect exported_codes("2027-03-01") == []
      },
    )

    expect uploaded.status() == 201
    expect exported_codes("2027-03-01") == [] and exported_codes("2027-03-02") == ["A"]
  })
}

type Tenths = Int where 1 <= it <= 9
type QueuedChange { sent_after: Tenths, is_exclusion: Bool }
type QueuedChanges = List<QueuedChange> where 1 <= it.size <= 4

test "changes that wait for a sample are dated in their turn" (changes: QueuedChanges) {
  set_time_limit(5m)
  with_server(() => {
    // The runs all agree, so each change alters their number, and with it the decision.
    id = new_sample(admin(), "A", required: 1)
    for number in 1..=5 { _ = run_at(admin(), id, number, 25) }

    free_at = Clock.now() + 1s
    (_, replies) = tasks.all(
      () => hold_samples(1s),
      () => tasks.map_index(changes.size, at => after(100ms * changes[at].sent_after, () => {
        if changes[at].is_exclusion { return exclude(admin(), id, 1 + at) }
        run_at(admin(), id, 6 + at, 25)
      })),
    )

    expect replies.all(reply => reply.status() == 201)
    dates = List.filled_by(
      changes.size,
      at => moment(
        if changes[at].is_exclusion {
          admin().get("/samples/{id}/runs/{1 + at}").text_at("excluded_at")
        } else {
          admin().get("/samples/{id}/runs/{6 + at}").text_at("uploaded_at")
        }
      ),
    )

    expect dates.all(date => free_at <= date <= Clock.now())
    expect moment(admin().get("/samples/{id}").text_at("decided_at")) == dates.max()
  })
}
