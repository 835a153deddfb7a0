# Titration replicate acceptance

A quality-control lab titrates each sample several times, and has to report one concentration for it. This HTTP service works that out, and keeps the record behind it in Postgres.

Analysts register samples and upload each run's readings. The service finds the run's endpoint, where the curve's second derivative crosses zero, converts it to a concentration, and decides whether the sample's runs agree. Reviewers exclude bad runs, and correct a mistyped code or analyte. Supervisors release a result for its certificate of analysis, and export each day's sheets. NOTES.md has the finer rules.

## When replicates agree
A *replicate* is a run that has an endpoint and isn't excluded. It *agrees* if its concentration is within the sample's spread limit of the mean of all of the sample's replicates. The limit is a percentage of that mean, on either side of it, and a replicate that's exactly at the limit agrees.

A sample is `accepted` when all of these are true:
- At least its required number of replicates agree.
- More than half of its replicates agree.
- Each one that agrees is also within the limit of the mean of just those that agree. That mean is the value that's reported.

Otherwise its status is `too_few_replicates` if it has fewer replicates than it requires, and `disagreeing` if it has enough. The service decides again after each upload and exclusion.

For example, take a sample that requires 2 replicates within 1%. With runs of 0.0984, 0.1000, 0.1004 and 0.1020 mol/L, only the middle two agree. That's just half, so it's `disagreeing`. If a reviewer excludes the last run, two of three agree, and it's accepted at 0.1002. So a wild run can hold a sample back until it's excluded, but a stray that leaves most runs near the mean is simply left out of the value.

## Running it
The service needs Postgres 14 or later. To try it out, run this in the project's folder. It builds the service, and serves it at http://127.0.0.1:8080 on a database of its own:

    ADMIN_TOKEN=only-for-trying-it-out stet run

For real use, `stet release` builds it into out/. It has these settings. If its token or time zone isn't valid, it says so and exits with the status 2.

| Setting | Meaning |
|-|-|
| `ADMIN_TOKEN` | This is the first supervisor's token. It needs at least 16 bytes, as from `openssl rand -hex 16`. |
| `DATABASE_URL` | This names the database. Several copies of the service may share one. |
| `LAB_TIME_ZONE` | The sheets' days begin at midnight in this zone, such as Europe/Berlin. The default is UTC. |
| `HOST`, `PORT`, `HOSTS` | These give the address to listen on, and the names to answer to. |

To upgrade, start the new build, which brings the database up to date. Then stop every older copy at once, and before anyone corrects a sample, since an older copy keeps only the rules that it was built with. A build that has no corrections won't start on an upgraded database.

## From registration to release
Once the service is up, with an empty database, run these steps in another shell. They need curl 7.82 or later.

First, use the admin's token to add an account for each role, and to get its token.

    admin=only-for-trying-it-out
    api() { token=$1 route=$2; shift 2; curl -s -w '\n' "127.0.0.1:8080$route" -H "Authorization: Bearer $token" "$@"; }
    hire() {
      id=$(api $admin /accounts --json '{"name": "'"$1"'", "role": "'$2'"}' | tr -dc 0-9)
      api $admin /accounts/$id/token -X POST | cut -d '"' -f 4
    }
    supervisor=$(hire "QA one" supervisor) reviewer=$(hire Rex reviewer) analyst=$(hire Ann analyst)

The analyst registers a sample, which gets the id 1, and uploads three runs. Each has its endpoint at 24.3427 mL, and the sample is accepted from the second one on.

    api $analyst /samples --json '{"code": "LOT-41", "analyte": "chloride",
      "required_replicates": 2, "spread_limit_percent": 0.5, "least_slope_mv_per_ml": 400}'
    for number in 1 2 3; do
      api $analyst /samples/1/runs --json '{"number": '$number', "titrant_mol_per_l": 0.1, "aliquot_ml": 25, "readings": [
        {"volume_ml": 24.2, "potential_mv": 194.'$number'}, {"volume_ml": 24.3, "potential_mv": 233.'$number'},
        {"volume_ml": 24.4, "potential_mv": 316.'$number'}, {"volume_ml": 24.5, "potential_mv": 340.'$number'}]}'
    done

The reviewer excludes run 2. That's final, but its readings are kept.

    api $reviewer /samples/1/runs/2/exclusion --json '{"reason": "air bubble"}'

The supervisor looks at the sample, which is accepted at 0.097370800 mol/L from runs 1 and 3. They release it by sending back that value and those runs. The release then *stands* until it's withdrawn, and while it does, the sample's runs, decision, code and analyte can't change.

    api $supervisor /samples/1
    api $supervisor /samples/1/releases --json '{"reported_mol_per_l": 0.0973708, "agreeing_runs": [1, 3]}'

Last, the supervisor exports the day's results sheet and its release sheet.

    api $supervisor "/results.csv?day=$(date -u +%F)"
    api $supervisor "/releases.csv?day=$(date -u +%F)"

The release sheet has one row, `released,LOT-41,chloride,1,0.097370800,2,0,1,2,QA one`, followed by its time and an empty remark.

## Routes
A caller sends their token as a bearer token. The roles are `analyst`, `reviewer` and `supervisor`, and each may do all that those before it may.

| Route | Role | What it does |
|-|-|-|
| `POST /samples` | analyst | It registers a sample under a code of its own. Give `analyte_moles` and `titrant_moles` if the reaction isn't 1:1. The reaction, the criteria and the least slope can't be changed later. |
| `POST /samples/:id/runs` | analyst | It uploads a run, and replies with its endpoint, its concentration and the new decision. |
| `GET /samples` | analyst | It lists samples, by `code`, `status` or `released` (`true` or `false`) if given. For the next page, pass `next` as `after`. |
| `GET /samples/:id` | analyst | It shows the decision, the runs, which of them agree, and all of the sample's releases and corrections. |
| `GET /samples/:id/runs/:number` | analyst | It shows a run with its readings. |
| `POST /samples/:id/runs/:number/exclusion` | reviewer | It excludes a run for a `reason`, and replies with the new decision. |
| `POST /samples/:id/corrections` | reviewer | It gives the sample the right `code` and `analyte`, for a `reason`, and keeps a record of the old ones. |
| `POST /samples/:id/releases` | supervisor | It releases the `reported_mol_per_l` and `agreeing_runs` that the caller checked, if they uploaded none of those runs. It needs a `note` if a run is left out, which means that it's neither excluded nor agreeing, even if it has no endpoint. |
| `POST /samples/:id/releases/:number/withdrawal` | supervisor | It withdraws a release for a `reason`. The release is kept, and the sample may be released again, changed or not. |
| `GET /results.csv?day=YYYY-MM-DD` | supervisor | It exports that day's accepted results. |
| `GET /releases.csv?day=YYYY-MM-DD` | supervisor | It exports that day's releases and withdrawals, under the code and analyte that were released. |
| `POST /accounts` | supervisor | It adds an account with a `name` and a `role`. |
| `POST /accounts/:id/token` | supervisor | It gives any account but the first a new token, which ends its last one. |
| `GET /healthz` | anyone | It says that the server is up. |

An upload gets 409 `same_readings` if an included run of the sample has those readings. An analyst's also gets 409 `was_excluded` if an excluded run has those readings, titrant and aliquot, but a reviewer may send that run again.

A write that's repeated with the same `idempotency-key` header gets its first reply, however late it comes, except that a token is made afresh. So give each write a key of its own.

## Choosing a least slope
The readings alone can't tell noise from a jump. With the default least slope of 0, a wobble of 1 mV gives a run an endpoint even if it never reached its jump, and such runs can agree. So give each sample a `least_slope_mv_per_ml`.

Take a few good runs of the same method, at the same steps of volume, and divide each change of potential by its change of volume. Choose a value that's well above the steepest slope away from the jump, and well below the jump's own in the weakest sample that you expect. Half of the jump's is a fair start. Noise of ±0.5 mV over steps of 0.02 mL can add 50 mV/mL, and wider steps flatten the jump, so choose again if the steps change. If the value is too high, good runs get no endpoint.

## Limits
- **An endpoint may not be the equivalence point.** Of two jumps, the steeper wins, and so does a stray reading that's steeper than the real jump. Wide steps of volume can make runs agree that don't, and a tiny step can get noise past the least slope. A straight jump ends at its start and not its middle. Coarse readings can also put an endpoint off center, so read the potential as finely as the titrator allows. A reviewer has to exclude a run whose endpoint is wrong.
- **Only exact repeats are refused.** Part of a file counts as another run, and a slight change to its aliquot or titrant, such as 25.0001 mL for 25, gets an excluded run back in.
- **A release confirms only the value and the runs.** It doesn't confirm the code and the analyte, which a reviewer may have corrected since the supervisor looked. A supervisor may also exclude runs and then release the rest.
- **A release needs a second account, which may not be a second person.** Any supervisor may add an account, or take a new token for another's, and so could release their own runs under another name. Nothing records who did either.
- **A correction frees the old code at once.** That code can then be registered again under a wider limit, and nothing on the new sample points to the old one.
- **Certificates should come from the release sheet.** The results sheet includes unreleased results, and a past day's can change. A later run or exclusion can take a result out of it, and a correction renames one.
- **Both sheets' times are in UTC,** though their days are the lab's. So a row's date can differ from its sheet's.

## What's proved, and what's tested
A proof covers every input, and a test covers the inputs that it tries. In short, the calculations and the rules for each change are proved. Reading requests, saving changes and writing replies and sheets are only tested, and the database checks much of what's saved.

### Proved
These hold for endpoints and concentrations, as they're worked out for an upload:
- An endpoint lies between two adjacent readings where the second difference changes sign.
- Only a change in a jump counts: from positive on a rising step, or from negative on a falling one. The step also has to be at least as steep as the least slope. A curve has no endpoint exactly when no change counts.
- The endpoint is at the steepest change that counts. Of several that tie, it's at the middle one in order of volume, or the later of the two in the middle.
- Within that step, it's where the second derivative interpolates linearly to zero, to the nearest 0.0001 mL.
- A concentration balances the titrant that was added, to the nearest nmol/L. It's refused only if it would round to 0 or to more than 1,000 mol/L. Neither it nor an endpoint can overflow.

These hold for decisions, as they're made for an upload or an exclusion:
- A sample's status, and its list of agreeing runs, are exactly as "When replicates agree" says. So most replicates are within the limit of the reported value, before it's rounded.
- Only an accepted sample has a reported value. It's the mean of exactly the agreeing replicates, to the nearest nmol/L, so it's never above or below all of the replicates.

These hold for uploads and exclusions:
- An upload adds one run, under a number that was free, with the titrant, the aliquot and all the readings that were sent. Its endpoint and concentration come from those, and from its sample's least slope and reaction.
- An upload is saved only if a search finds no included run with the same readings. An analyst's also needs a search to find no excluded run with the same readings, titrant and aliquot. The searches themselves, and who counts as an analyst, are only tested.
- An exclusion gives the run that's named the reason that was sent, and changes no other run.
- Both leave the decision up to date with the runs, never accepted on half of the replicates or fewer, and move its date only if it changed. Neither removes a run, alters its result, replaces a reason or changes what was registered.
- Neither is saved while a release stands, and neither touches a release.

These hold for releases and withdrawals:
- A release is refused if one already stands, the sample has no accepted value, the value or the runs that were sent aren't the sample's, the sender is recorded as uploading an agreeing run, or a run is left out with no note.
- A release that's saved is numbered after the last. It has the value, the runs and the note that were sent, and names its sender. It lists each of the sample's runs rightly as agreeing, left out or excluded, in ascending order.
- Only a release that stands can be withdrawn. The withdrawal has the reason that was sent, and names its sender.
- Both leave the sample's runs, its decision and its date alone. Neither makes a second release stand, removes a release, alters what was released or replaces a withdrawal.

These hold for corrections:
- A correction gives the sample the code and the analyte that were sent, and is refused if it already has both or a release stands. The sample's releases and its other fields, such as its criteria, its decision and its date, stay as they were.
- One correction is added, numbered after the last. It has the old and the new code and analyte and the reason that was sent, and names its sender. No earlier one is removed or altered.
- No upload, exclusion, release or withdrawal changes a code or an analyte.

Each of those five changes goes to the sample that's named. Only they, registering a sample and the two routes for accounts write to the lab's tables.

### What the proofs leave out
- They say what a change does if it's saved, and not that a valid request is taken. That a good result can be released, or a standing release withdrawn, is only tested, as is which error a refusal gets.
- They take on trust who sent a request, and who is recorded as uploading a run. So the rule against releasing your own runs is proved only if those two are right, and both are only tested.
- They cover a change as it's worked out in memory. Reading the request, locking, loading and saving the sample, all other SQL, and the replies and sheets are tested, or checked by the database.

### Checked by the database
The database keeps these rules, whichever program writes to it:
- A decision has to follow from the sample's runs, by a second statement of the acceptance rule in SQL. An acceptance needs a majority, unless it was saved before that was needed and its runs haven't changed since.
- A sample's reaction, criteria and least slope never change, and no statement changes its date without its decision.
- No two samples have the same code. A code or an analyte changes only with its correction, which has to begin where the last one ended, and can't be made while a release stands.
- A run changes only by being excluded, once. Its readings are saved with it, and never change.
- A sample has at most one standing release. That has to have the sample's value, its number of agreeing runs and each of its runs as included or excluded, so no run can be added or excluded while it stands. Its supervisor can't have uploaded a run that it lists as agreeing.
- A release changes only by being withdrawn, once. The database itself adds the events behind the release sheet, and neither they nor corrections ever change.
- No sample, run, reading, release, event or correction is deleted.

It doesn't work out endpoints or concentrations, or compare readings, so it would take a made-up or repeated run from another program if the decision allowed for it. Another program could also move a date by changing the decision and then changing it back, or make an earlier acceptance without a majority `disagreeing` before its runs change. It could list the wrong runs as agreeing, leave out a note or add a made-up event. It could add a first correction from a code that the sample never had, which the release sheet would then show. And the database's owner can drop these rules.

### Only tested
- Signing in and roles work, and a token that has been replaced can't write, even in a request that had already begun.
- The routes take a valid request, refuse blank text and numbers that are out of range, and give their refusals in the order that NOTES.md lists.
- A registration saves what it's sent, a run and an exclusion record who made them and when, and the routes show and filter what's saved.
- An upload that's otherwise valid is refused exactly when it's a repeat, and a code is refused when it's taken, even if requests arrive at once.
- The sheets have the right columns, order and days, and guard their text. Each release and withdrawal has a row, which stays as it was, even after a correction.
- A retried write is saved once, even years late. Changes that overlap or meet a crash are saved in full or not at all, and are dated in their order.
- What an earlier build saved still works and keeps its values and dates. That includes blank text, and an acceptance without a majority, which can still be released.

Generated uploads, exclusions, releases, withdrawals and corrections are compared with plain models. test/full_size.py compares two running copies with another model, on the longest curve and the fullest sample, and races changes through both. test/readme_example.py runs the steps above.
