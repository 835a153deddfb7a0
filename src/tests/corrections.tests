// Correcting a sample's code or analyte.
import json
import tasks
import server/scenarios { Reply, anonymous }
import /src/main { with_server }
import ./helpers/api {
  Line, accepted, admin, correct, decision_of, event_names, events, exported, hire, is_conflict,
  keyed, listed_codes, moment, register, release, withdraw,
}
import ./helpers/fixtures { agreeing_pair, new_sample, run_at }
import ./helpers/scene { after, count_rows, everything_saved, hold_samples, skip }

with main

test "a corrected sample goes by its new code and analyte, and keeps its runs and decision" {
  with_server(() => {
    (ann, rex) = (hire("ann", :analyst), hire("rex", :reviewer))
    id = new_sample(ann, "LOT-14", agreeing_pair, analyte: "chlorid")
    before = ann.get("/samples/{id}")
    expect before.json_at("decision") == accepted(2, "0.100200000")
    expect before.json_at("corrections") == "[]"

    skip(24h)
    first = correct(rex, id, "LOT-41")
    corrected_at = first.text_at("corrected_at")
    expect first.status() == 201 and corrected_at.starts_with("2027-03-02T09:0")
    expect first.body
      == `{"number":1,"old_code":"LOT-14","old_analyte":"chlorid","code":"LOT-41",`
        + `"analyte":"chloride","reason":"digits swapped","corrected_by":3,"corrected_at":`
        + "{json.quote(corrected_at)}}"

    listed = ann.get("/samples?code=LOT-41")
    expect listed.int_at("items.size") == 1 and listed.int_at("items.0.id") == id
    expect listed.text_at("items.0.analyte") == "chloride" and listed_codes("code=LOT-14") == []
    expect ann.get("/samples/{id}").body
      == before.body
        .replace(`"LOT-14"`, `"LOT-41"`)
        .replace(`"chlorid"`, `"chloride"`)
        .replace(`"corrections":[]`, "\"corrections\":[{first.body}]")

    expect exported("2027-03-01") == [
      Line {
        code: "LOT-41",
        analyte: "chloride",
        reported_mol_per_l: "0.100200000",
        agreeing_replicates: 2,
      },
    ]
    expect exported("2027-03-02") == []
  })
}

test "a correction frees the old code, and can't take another sample's or change nothing" {
  with_server(() => {
    (ann, rex) = (hire("ann", :analyst), hire("rex", :reviewer))
    (id, retrying) =
      (new_sample(ann, "LOT-14", agreeing_pair, analyte: "chlorid"), keyed(rex, "fix"))
    first = correct(retrying, id, "LOT-41")
    expect register(ann, "LOT-14").status() == 201

    saved = everything_saved()
    expect is_conflict(register(ann, "LOT-41"), "code_taken")
    expect is_conflict(correct(rex, id, "LOT-14"), "code_taken")
    expect is_conflict(correct(rex, id, "LOT-41"), "unchanged")
    again = correct(retrying, id, "LOT-41")
    expect again.status() == 201 and again.body == first.body
    expect everything_saved() == saved and ann.get("/samples/{id}").int_at("corrections.size") == 1
  })
}

test "a correction needs a reviewer, a sample, and just a code, an analyte and a reason" {
  with_server(() => {
    (ann, rex) = (hire("ann", :analyst), hire("rex", :reviewer))
    id = new_sample(ann, "LOT-41", agreeing_pair)
    saved = everything_saved()
    expect correct(ann, id, "LOT-42").status() == 403
    expect correct(anonymous(), id, "LOT-42").status() == 401
    expect correct(rex, id + 1, "LOT-42").status() == 404
    expect correct(rex, id + 1, "LOT-41").status() == 404
    for reason in ["", " \n", "a\u{0}", "é".repeat(2001)] {
      expect correct(rex, id, "LOT-42", reason: reason).status() == 400
    }

    for name in ["", " ", "a\u{0}", "é".repeat(101)] {
      expect correct(rex, id, name).status() == 400
        and correct(rex, id, "LOT-42", name).status() == 400
    }

    for body in [
      `{"analyte": "bromide", "reason": "typo"}`,
      `{"code": "LOT-42", "reason": "typo"}`,
      `{"code": "LOT-42", "analyte": "chloride"}`,
      `{"code": "LOT-42", "analyte": "chloride", "reason": "typo", "spread_limit_percent": 2}`,
    ] {
      expect rex.post("/samples/{id}/corrections", body).status() == 400
    }

    expect everything_saved() == saved
    expect correct(rex, id, "é".repeat(100), "é".repeat(100), "é".repeat(2000)).status() == 201
  })
}

test "a sample lists all of its corrections, and still takes runs" {
  with_server(() => {
    (ann, rex, qa) = (hire("ann", :analyst), hire("rex", :reviewer), hire("QA one", :supervisor))
    (id, retrying) =
      (new_sample(ann, "LOT-14", agreeing_pair, analyte: "chlorid"), keyed(rex, "fix"))
    first = correct(retrying, id, "LOT-41")
    second = correct(qa, id, "LOT-41", "sodium chloride", "as on the order")
    expect second.status() == 201 and second.int_at("number") == 2
    expect second.text_at("old_code") == "LOT-41" and second.text_at("code") == "LOT-41"
    expect second.text_at("old_analyte") == "chloride" and second.int_at("corrected_by") == 4

    // A late retry of the first doesn't undo the second.
    expect correct(retrying, id, "LOT-41").body == first.body
    expect run_at(ann, id, 3, 25.2).json_at("decision") == accepted(3, "0.100400000")
    shown = ann.get("/samples/{id}")
    expect shown.json_at("corrections") == "[{first.body},{second.body}]"
    expect shown.text_at("analyte") == "sodium chloride"
  })
}

test "a released sample takes no correction until its release is withdrawn" {
  with_server(() => {
    (ann, rex) = (hire("ann", :analyst), hire("rex", :reviewer))
    (id, _) = (new_sample(ann, "LOT-67", agreeing_pair), new_sample(ann, "LOT-1"))
    expect release(admin(), id).status() == 201

    saved = everything_saved()
    expect is_conflict(correct(rex, id, "LOT-76", "bromide"), "released")
    expect is_conflict(correct(rex, id, "LOT-67", "bromide"), "released")
    expect is_conflict(correct(rex, id, "LOT-1"), "released")
    expect is_conflict(correct(rex, id, "LOT-67"), "unchanged")
    expect correct(rex, id, " ").status() == 400 and correct(ann, id, "LOT-76").status() == 403
    expect is_conflict(register(ann, "LOT-67"), "code_taken")
    expect everything_saved() == saved and ann.get("/samples/{id}").json_at("corrections") == "[]"

    expect withdraw(admin(), id, 1).status() == 201
    retrying = keyed(rex, "fix")
    first = correct(retrying, id, "LOT-76", "bromide")
    expect first.status() == 201 and release(admin(), id).int_at("number") == 2
    expect events("2027-03-01")
        .map(row => "{row.event} {row.release_number} {row.code} {row.analyte}")
      == ["released 1 LOT-67 chloride", "withdrawn 1 LOT-67 chloride", "released 2 LOT-76 bromide"]

    again = correct(retrying, id, "LOT-76", "bromide")
    expect again.status() == 201 and again.body == first.body
  })
}

// ## Several changes at once

test "of two corrections and a registration at once, just one gets the code" {
  with_server(() => {
    (ann, rex) = (hire("ann", :analyst), hire("rex", :reviewer))
    codes = ["A", "B"]
    ids = codes.map(code => new_sample(ann, code))
    replies = tasks.map_index(3, at => {
      if at < 2 { correct(rex, ids[at], "LOT-50") } else { register(ann, "LOT-50") }
    })

    expect replies.count(reply => reply.status() == 201) == 1
    expect replies.count(reply => is_conflict(reply, "code_taken")) == 2
    for at, id in ids {
      (shown, is_saved) = (ann.get("/samples/{id}"), replies[at].status() == 201)
      expect shown.text_at("code") == if is_saved { "LOT-50" } else { codes[at] }
      expect shown.int_at("corrections.size") == if is_saved { 1 } else { 0 }
    }
  })
}

test "corrections of one sample at once each begin where the last ended, and are dated in turn" {
  with_server(() => {
    id = new_sample(admin(), "A", agreeing_pair)
    codes = ["B", "C", "D", "E"]
    free_at = Clock.now() + 1s
    (_, replies, uploaded) = tasks.all(
      () => hold_samples(1s),
      () => tasks.map_index(
        4,
        at => after(100ms * (1 + at), () => correct(admin(), id, codes[at])),
      ),
      () => after(250ms, () => run_at(admin(), id, 3, 25.2)),
    )

    in_turn = replies.sorted_by(reply => reply.int_at("number"))
    var code: Text = "A", date = free_at
    for at, reply in in_turn {
      expect reply.int_at("number") == at + 1 and reply.text_at("old_code") == code
      expect moment(reply.text_at("corrected_at")) >= date
      code = reply.text_at("code")
      date = moment(reply.text_at("corrected_at"))
    }

    expect listed_codes("") == [code] and uploaded.status() == 201
    expect decision_of(id) == accepted(3, "0.100400000")
  })
}

test "two samples can't trade codes at once, but can by way of a third" {
  with_server(() => {
    (a, b) = (new_sample(admin(), "A"), new_sample(admin(), "B"))
    (first, second) = tasks.all(() => correct(admin(), a, "B"), () => correct(admin(), b, "A"))
    expect is_conflict(first, "code_taken") and is_conflict(second, "code_taken")
    for (id, code) in [(a, "C"), (b, "A"), (a, "B")] {
      expect correct(admin(), id, code).status() == 201
    }

    expect listed_codes("") == ["B", "A"]
  })
}

test "a correction that comes with a release is refused, or is in the release's row" {
  (release_delay, correction_delay) = each((100ms, 100ms), (100ms, 200ms), (200ms, 100ms))
  with_server(() => {
    id = new_sample(hire("ann", :analyst), "A", agreeing_pair)
    (_, released, corrected) = tasks.all(
      () => hold_samples(1s),
      () => after(release_delay, () => release(admin(), id)),
      () => after(correction_delay, () => correct(admin(), id, "B")),
    )

    expect released.status() == 201
    expect corrected.status() == 201 or is_conflict(corrected, "released")
    code = if corrected.status() == 201 { "B" } else { "A" }
    expect event_names("2027-03-01") == ["released {code} 1"] and listed_codes("") == [code]
  })
}

// ## Against a plain model

// A sample is known by its place among those that were registered, and is accepted from the start.
type Place = Int where 0 <= it <= 2

table Code | text: Str {
  upper    | "LOT-7"
  lower    | "lot-7"
  spaced   | "LOT-7 "
  other    | "LOT-8"
}

type Analyte = chlorid | chloride
type Paperwork = register(Code) | correct(Place, Code, Analyte) | release_or_withdraw(Place)
type Papers = List<Paperwork> where 6 <= it.size <= 12

// A name is a code and an analyte. `names` has each that the sample has had, and `released` the one
// in each of its releases.
type ModelSample {
  id: Int,
  names: List<(Code, Analyte)>,
  released: List<Text> = [],
  stands: Bool = false,
}

fn ModelSample.name(self) -> (Code, Analyte) { @names[@names.size - 1] }
fn spelled(name: (Code, Analyte)) -> Text { "{name.0.text}/{name.1.name}" }

fn name_at(reply: Reply, prefix: Str) -> Text {
  "{reply.text_at("{prefix}code")}/{reply.text_at("{prefix}analyte")}"
}

fn compare_corrections_with_model(papers: [Paperwork]) {
  ann = hire("ann", :analyst)
  var made = List<ModelSample>(), rows = List<Text>()
  for paper in papers {
    match paper {
      :register(code) => if made.any(sample => sample.name().0 == code) {
        expect is_conflict(register(ann, code.text), "code_taken")
      } else {
        made.push(ModelSample {
          id: new_sample(ann, code.text, agreeing_pair),
          names: [(code, :chloride)],
        })
      }
      :correct(place, code, analyte) => {
        id = made.get(place)?.id else 999
        reply = correct(admin(), id, code.text, analyte.name)
        if place >= made.size {
          expect reply.status() == 404
        } else if made[place].name() == (code, analyte) {
          expect is_conflict(reply, "unchanged")
        } else if made[place].stands {
          expect is_conflict(reply, "released")
        } else if made.any(other => other.id != id and other.name().0 == code) {
          expect is_conflict(reply, "code_taken")
        } else {
          expect reply.status() == 201 and reply.int_at("number") == made[place].names.size
          made[place].names.push((code, analyte))
        }
      }
      :release_or_withdraw(place) => {
        edit sample = made.get(place) else continue
        if sample.stands {
          expect withdraw(admin(), sample.id, sample.released.size).status() == 201
        } else {
          expect release(admin(), sample.id).status() == 201
          sample.released.push(spelled(sample.name()))
        }

        sample.stands = not sample.stands
        rows.push(sample.released[sample.released.size - 1])
      }
    }

    expect exported("2027-03-01").map(line => "{line.code}/{line.analyte}")
      == made.map(sample => spelled(sample.name()))
    expect events("2027-03-01").map(row => "{row.code}/{row.analyte}") == rows
  }

  for sample in made {
    shown = ann.get("/samples/{sample.id}")
    expect name_at(shown, "") == spelled(sample.name())
    expect shown.int_at("corrections.size") == sample.names.size - 1
    for at in 1..sample.names.size {
      expect name_at(shown, "corrections.{at - 1}.old_") == spelled(sample.names[at - 1])
      expect name_at(shown, "corrections.{at - 1}.") == spelled(sample.names[at])
    }
  }
}

test "the server corrects as a plain model does" (papers: Papers) {
  set_time_limit(5m)
  with_server(() => compare_corrections_with_model([Paperwork.register(:upper)] + papers))
}

test "the server corrects as the model does, before, between and after releases" {
  with_server(() => compare_corrections_with_model([
    :register(:upper),
    :correct(0, :lower, :chlorid),
    :release_or_withdraw(0),
    :correct(0, :spaced, :chlorid),
    :register(:lower),
    :release_or_withdraw(1),
    :release_or_withdraw(0),
    :correct(0, :spaced, :chlorid),
    :register(:lower),
    :release_or_withdraw(1),
    :correct(0, :lower, :chlorid),
    :correct(0, :spaced, :chloride),
    :release_or_withdraw(0),
    :correct(0, :upper, :chloride),
    :correct(1, :spaced, :chlorid),
    :release_or_withdraw(0),
    :correct(0, :upper, :chloride),
    :release_or_withdraw(1),
    :correct(1, :spaced, :chlorid),
  ]))
}

type Act = release | withdraw | correct(Code, Analyte)
type Acts = List<Act> where 1 <= it.size <= 3
type Bursts = List<Acts> where 4 <= it.size <= 6

test "a release stands only under the name in its row, whatever comes at once" (bursts: Bursts) {
  set_time_limit(5m)
  with_server(() => {
    id = new_sample(hire("ann", :analyst), "A", agreeing_pair)
    var latest = release(admin(), id).int_at("number")
    for acts in bursts {
      number = latest
      _ = tasks.map_index(acts.size, at => match acts[at] {
        :release => release(admin(), id)
        :withdraw => withdraw(admin(), id, number)
        :correct(code, analyte) => correct(admin(), id, code.text, analyte.name)
      })

      shown = admin().get("/samples/{id}")
      latest = shown.int_at("releases.size")
      if shown.json_at("released") == "true" {
        expect events("2027-03-01").last() is some(row)
          and "{row.code}/{row.analyte}" == name_at(shown, "")
      }
    }

    // Nor was it renamed for a moment.
    expect count_rows("""
      select * from correction join release using (sample_id)
      where corrected_at > released_at and corrected_at < coalesce(withdrawn_at, 'infinity')
      """)
      == 0
  })
}
