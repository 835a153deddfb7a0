// The routes for a sample's releases.
import error
import format { Flat }
import json { Json }
import sql { Row }
import server/db { Tx }
import server/http { Created }
import server/row_ids
import server/verbs { Verbs }
import ./access { Bearer, Supervisor }
import ./signoff { Checked, Refusal, Release }
import ./texts { NewReason }
import ./workup

pub fn add_routes(edit router: http.Router<Bearer>) {
  router.change("POST /samples/:id/releases", release)
  router.change("POST /samples/:id/releases/:number/withdrawal", withdraw)
}

pub data NumberedRelease { number: Int, release: Flat<Release> }
pub NumberedRelease is Json
pub NumberedRelease is Row

// A release is never deleted, so a retry may always be shown its text.
NumberedRelease is row_ids.Searchable { skip release }

fn release(
  supervisor: Supervisor,
  edit tx: Tx,
  id: Int,
  checked: Checked,
) -> Created<NumberedRelease> {
  // The release that's saved has what was sent, and names its sender.
  claim before workup.change_releases(_, sample_id, _) { sample_id == id }
  claim workup.change_releases.calls.size <= 1
  claim if succeeds { workup.apply_release_change returned _ }
  claim every workup.apply_release_change<NumberedRelease>(saved, now, _) returned added {
    saved.releases.get(added.number) == some(added.release.value)
      and signoff.is_signed(added.release.value, checked, supervisor.account_id, now)
  }

  released_by = supervisor.account_id
  Created(workup.change_releases(edit tx, id, (releases, sample, runs, now) => {
    // It adds one release, numbered after the last, and leaves the others alone.
    claim if succeeds {
      (every earlier, _ in old releases { earlier < result.number })
        and if (old releases).is_empty() {
          result.number == 1
        } else {
          (old releases).has(result.number - 1)
        }
    }

    claim every other: Int {
      if succeeds {
        other == result.number or releases.get(other) == (old releases).get(other)
      }
    }

    limit = sample.criteria.spread_limit_percent
    signed = signoff.sign(
      checked, releases, runs, sample.decision, limit, released_by, now,
    ) catch refusal {
      fail conflict(refusal)
    }

    number = 1 + (releases.keys().max() else 0)
    releases[number] = signed
    NumberedRelease { number, release: Flat(signed) }
  }))
}

fn conflict(refusal: Refusal) -> error.Error {
  match refusal {
    :already_released => error.conflict("a release already stands", code: "already_released")
    :not_accepted => error.conflict("the sample isn't accepted", code: "not_accepted")
    :result_changed =>
      error.conflict("the sample has another value or runs", code: "result_changed")
    :own_runs => error.conflict("you uploaded one of the agreeing runs", code: "own_runs")
    :note_needed => error.conflict("a run is left out, so give a note", code: "note_needed")
  }
}

data NewWithdrawal is Json { reason: NewReason }

fn withdraw(
  supervisor: Supervisor,
  edit tx: Tx,
  id: Int,
  number: Int,
  new: NewWithdrawal,
) -> Created<NumberedRelease> {
  // The release that's named gets the reason that was sent, and its sender.
  claim before workup.change_releases(_, sample_id, _) { sample_id == id }
  claim workup.change_releases.calls.size <= 1
  claim if succeeds { workup.apply_release_change returned _ }
  claim every workup.apply_release_change(saved, now, _) returned _ {
    saved.releases.get(number) is some(withdrawn)
      and withdrawn.withdrawal_reason == some(new.reason)
      and withdrawn.withdrawn_by == some(supervisor.account_id)
      and withdrawn.withdrawn_at == some(now)
  }

  withdrawn_by = supervisor.account_id
  Created(workup.change_releases(edit tx, id, (releases, _, _, now) => {
    // Any release that stands can be withdrawn, and no other is added or changed.
    claim succeeds == ((old releases).get(number) is some(before) and before.withdrawn_at is none)
    claim every other: Int {
      other == number or releases.get(other) == (old releases).get(other)
    }

    edit withdrawn = releases.get(number) else fail error.not_found()
    if withdrawn.withdrawn_at is not none {
      fail error.conflict("that release is already withdrawn", code: "already_withdrawn")
    }

    withdrawn.withdrawal_reason = new.reason
    withdrawn.withdrawn_by = withdrawn_by
    withdrawn.withdrawn_at = now
    NumberedRelease { number, release: Flat(withdrawn) }
  }))
}
