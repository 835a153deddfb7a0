# Titration replicate acceptance

An HTTP service on Postgres for a quality-control lab. Analysts upload each run's readings. The service finds the endpoint where the curve's second derivative crosses zero, converts it to a concentration, and accepts the sample once enough of its replicates agree, and more than half. Reviewers exclude bad runs, and correct a mistyped code or analyte. Supervisors release a result for its certificate, which freezes its sample's runs, decision, code and analyte until the release is withdrawn, and export each day's accepted results and releases. NOTES.md has the open questions and the finer rules.

## Running it
It needs Postgres 14 or later. `stet release` builds it into out/. For development, this builds it and serves it at http://127.0.0.1:8080 on a database of its own:

    export ADMIN_TOKEN=$(openssl rand -hex 16)
    stet run

| Setting | |
|-|-|
| `ADMIN_TOKEN` | The first supervisor's token, of at least 16 bytes |
| `DATABASE_URL` | The database, for a release. Several copies may share it |
| `LAB_TIME_ZONE` | Where the sheets' days begin, such as Europe/Berlin. The default is UTC |
| `HOST`, `PORT`, `HOSTS` | The address to listen on, and the names to answer to |

In another shell with the same `ADMIN_TOKEN`:

    api() { path=$1; shift; curl -s "127.0.0.1:8080$path" -H "Authorization: Bearer $ADMIN_TOKEN" "$@"; }
    api /samples --json '{"code": "LOT-41", "analyte": "chloride", "required_replicates": 2, "spread_limit_percent": 0.5}'
    for number in 1 2 3; do
      api /samples/1/runs --json '{"number": '$number', "titrant_mol_per_l": 0.1, "aliquot_ml": 25, "readings": [
        {"volume_ml": 24.2, "potential_mv": 194.'$number'}, {"volume_ml": 24.3, "potential_mv": 233.'$number'},
        {"volume_ml": 24.4, "potential_mv": 316.'$number'}, {"volume_ml": 24.5, "potential_mv": 340.'$number'}]}'
    done
    api /samples/1/runs/2/exclusion --json '{"reason": "air bubble"}'
    api "/results.csv?day=$(date -u +%F)"
    api /accounts --json '{"name": "QA one", "role": "supervisor"}'
    qa_token=$(api /accounts/2/token -X POST | cut -d '"' -f 4)
    ADMIN_TOKEN=$qa_token api /samples/1/releases --json '{"reported_mol_per_l": 0.0973708, "agreeing_runs": [1, 3]}'
    api "/releases.csv?day=$(date -u +%F)"

Each run ends at 24.3427 mL, and the export reports 0.097370800 mol/L from two replicates. The admin uploaded those, so another supervisor releases them. The release sheet then has one row, `released,LOT-41,chloride,1,0.097370800,2,0,1,2,QA one`, followed by its time and an empty remark.

To upgrade from a build without corrections, stop its copies before the first correction, since they would put a corrected code or analyte in past release sheets. Such a build won't start on the upgraded database. Stop any other older copy as soon as the new one is up. It still takes blank text and an excluded run, and answers 500 where the database refuses its decision or correction.

## Routes
A caller sends their token as a bearer token. The roles are `analyst`, `reviewer` and `supervisor`, and each may do all that those before it may.

| Route | Role | |
|-|-|-|
| `POST /samples` | analyst | Registers a sample. Give `analyte_moles` and `titrant_moles` if the reaction isn't 1:1, and `least_slope_mv_per_ml` to keep noise from passing as a jump |
| `POST /samples/:id/runs` | analyst | Uploads a run. Replies with its endpoint, its concentration and the new decision. Gets 409 `same_readings` if an included run of the sample has those readings. An analyst gets 409 `was_excluded` if an excluded one has those readings, titrant and aliquot |
| `GET /samples` | analyst | Lists samples, by `code`, `status` or `released` (`true` or `false`) if given. For the next page, pass `next` as `after` |
| `GET /samples/:id` | analyst | Shows the decision, the runs, which of them agree, and all of the sample's releases and corrections |
| `GET /samples/:id/runs/:number` | analyst | Shows a run with its readings |
| `POST /samples/:id/runs/:number/exclusion` | reviewer | Excludes a run for a `reason`. Replies with the new decision |
| `POST /samples/:id/corrections` | reviewer | Gives the sample the right `code` and `analyte`, for a `reason`, and keeps a record of the old ones. Gets 409 `unchanged`, `released` or `code_taken` |
| `POST /samples/:id/releases` | supervisor | Releases the `reported_mol_per_l` and `agreeing_runs` that the caller checked, if they uploaded none of those. It needs a `note` if an included run doesn't agree. Uploads, exclusions and corrections then get 409 `released` |
| `POST /samples/:id/releases/:number/withdrawal` | supervisor | Withdraws a release for a `reason`. It's kept, and the sample may change and be released again |
| `GET /results.csv?day=YYYY-MM-DD` | supervisor | Exports that day's accepted results, released or not |
| `GET /releases.csv?day=YYYY-MM-DD` | supervisor | Exports that day's releases and withdrawals, under the code and analyte that were released, even if they've since been corrected |
| `POST /accounts` | supervisor | Adds an account with a `name` and a `role` |
| `POST /accounts/:id/token` | supervisor | Gives the account a new token, which ends its last one. The first supervisor's changes only with `ADMIN_TOKEN` |
| `GET /healthz` | anyone | Says that the server is up |

A decision's `status` is `too_few_replicates`, `disagreeing` or `accepted`. A write that's repeated with the same `idempotency-key` header gets its first reply, however late it comes, except that a token is made afresh. So give each write a key of its own.

**A release needs a second account, which may not be a second person.** `own_runs` compares accounts, and supervisors are trusted with accounts and tokens. Any of them may add an account, or take a new token for another's (except the first), and so could release their own runs under another name. Nothing records who did either.

## Choosing a least slope
The readings alone can't tell noise or a stray reading from a jump. With the default least slope of 0, a wobble of 1 mV gives a run an endpoint even if it never reached its jump, and such runs can agree. So give each sample a `least_slope_mv_per_ml`. It can't be changed later.

Take a few good runs of the same method, at the same steps of volume, and divide each change of potential by its change of volume. Choose a value that's well above the steepest slope away from the jump, and well below the jump's own in the weakest sample that you expect. Half of the jump's is a fair start. Noise of ±0.5 mV over steps of 0.02 mL can add 50 mV/mL, and wider steps flatten the jump, so choose again if the steps change. If the value is too high, good runs get no endpoint.

No least slope stops a stray reading that's steeper than the real jump. That run gets a wrong endpoint, and a reviewer has to exclude it. Coarse readings can also put an endpoint off center, so read the potential as finely as the titrator allows.

## What's proved, and what's tested
### Proved
Of endpoints and concentrations, as they're worked out for an upload:
- An endpoint lies between two adjacent readings where the second difference changes sign.
- Only a change in a jump counts: from positive on a rising step, or from negative on a falling one. The step also has to be at least as steep as the least slope. A curve has no endpoint exactly when no change counts.
- The endpoint is at the steepest change that counts. Of several that tie, it's at the middle one, or the later of the two in the middle. That may not be the equivalence point, if the curve has noise, a stray reading (see above) or a second jump.
- Within that step, it's where the second derivative interpolates to zero, to the nearest 0.0001 mL.
- A concentration balances the titrant that was added, to the nearest nmol/L. It's refused only if it would round to 0 or to more than 1,000 mol/L. Neither it nor an endpoint can overflow.

Of decisions, as they're made for an upload or an exclusion, where a replicate is a run that has an endpoint and isn't excluded:
- A replicate agrees if it's within the limit of the mean of all of its sample's replicates. The list of agreeing runs names exactly those.
- A sample is accepted exactly when at least the required number agree, they're more than half of its replicates, and each of them is also within the limit of their own mean. So most replicates are within the limit of the value, before it's rounded.
- Only an accepted sample has a reported value. It's the mean of exactly the agreeing replicates, to the nearest nmol/L, so it's never above or below all of the replicates.

Of uploads and exclusions:
- An upload adds one run, under a number that was free, with the titrant, the aliquot and all the readings that were sent. Its endpoint and concentration come from those, and from its sample's least slope and reaction.
- An upload is saved only if a search finds no included run with the same readings. An analyst's also needs a search to find no excluded run with the same readings, titrant and aliquot. The searches themselves, and who counts as an analyst, are only tested.
- An exclusion gives the run that's named the reason that was sent, and changes no other run.
- Both leave the decision up to date with the runs, never accepted on half of the replicates or fewer, and move its date only if it changed. Neither removes a run, alters its result, replaces a reason or changes what was registered.
- Neither is saved while a release stands, and neither touches a release.

Of releases and withdrawals:
- A release is refused if one already stands, the sample has no accepted value, the value or the runs that were sent aren't the sample's, the sender is recorded as uploading an agreeing run, or a run is left out with no note.
- A release that's saved is numbered after the last. It has the value, the runs and the note that were sent, and names its sender. It lists each of the sample's runs rightly as agreeing, left out or excluded, in ascending order.
- Only a release that stands can be withdrawn. The withdrawal has the reason that was sent, and names its sender.
- Both leave the sample's runs, its decision and its date alone. Neither makes a second release stand, removes a release, alters what was released or replaces a withdrawal.

Of corrections:
- A correction gives the sample the code and the analyte that were sent, and is refused if it already has both or a release stands. The sample's releases and its other fields, such as its criteria, its decision and its date, stay as they were.
- One correction is added, numbered after the last. It has the old and the new code and analyte and the reason that was sent, and names its sender. No earlier one is removed or altered.
- No upload, exclusion, release or withdrawal changes a code or an analyte.

Each of those five changes goes to the sample that's named. Only they, registering a sample and the two routes for accounts write to the lab's tables.

**What the proofs leave out:**
- They say what a change does if it's saved, and not that a valid request is taken. That a good result can be released, or a standing release withdrawn, is only tested, as is which error a refusal gets.
- They take on trust who sent a request, and who is recorded as uploading a run. So the rule against releasing your own runs is proved only if those two are right, and both are only tested.
- They cover a change as it's worked out in memory. Reading the request, locking, loading and saving the sample, all other SQL, and the replies and sheets are tested, or checked by the database.

### Checked by the database
It refuses any of these, whichever program sends it:
- A decision that doesn't follow from the sample's runs, by a second statement of the acceptance rule in SQL. That includes adding or excluding a replicate without deciding again.
- An acceptance on half of the replicates or fewer, unless it's from an earlier build and its runs haven't changed since.
- A change to a sample's reaction, criteria or least slope, or a statement that changes its date without its decision.
- A second sample with the same code.
- A change to a sample's code or analyte that comes without its correction, or a correction that its sample doesn't take or that doesn't begin where the last one ended.
- A correction while a release stands.
- Changing or deleting a correction.
- Deleting a sample, a run or a reading.
- Changing a reading, or adding one to a run that an earlier transaction saved.
- Any change to a run but its exclusion, and any at all once it's excluded.
- A second standing release of a sample.
- A standing release that doesn't have its sample's value, its number of agreeing runs and each of its runs as included or excluded, or whose supervisor uploaded a run that it lists as agreeing. That includes adding or excluding a run while it stands.
- Any change to a release but its withdrawal, and any at all once it's withdrawn.
- Deleting a release, or changing or deleting an event behind the release sheet. The database adds those events itself.

It doesn't work out endpoints or concentrations, or compare readings, so it would take a made-up or repeated run from another program if the decision allowed for it. Nor does it stop one from moving a date by changing the decision and then changing it back, making an earlier acceptance without a majority `disagreeing` before its runs change, listing the wrong runs as agreeing, leaving out a note, adding a made-up event, or adding a first correction from a code that the sample never had, which the release sheet would then show. And the database's owner can drop these rules.

### Only tested
- That blank text is refused, and that any which an earlier version saved still works.
- That registration saves what it's sent, and that a run and an exclusion record who made them and when.
- That routes accept a valid request, refuse one that's out of range, give the right error, and show what's saved. That includes fetching the runs from which the agreeing ones are listed.
- That an upload which is otherwise valid is refused exactly when an included run of its sample has the same readings, or it's an analyst's and an excluded run has the same readings, titrant and aliquot, even if requests arrive at once.
- That runs and decisions which an earlier version saved keep their values and dates, and that such a decision can be released though it has no majority.
- Signing in, roles, and the sheets' columns, order, days and guarding of text. That includes a row for each release and withdrawal, which stays as it was, even after a correction.
- That a taken code gets 409 `code_taken`, even if corrections and registrations arrive at once, and that a corrected sample keeps its runs and is listed and exported under its new code.
- The `released` field and filter, and that `released` comes after an upload's or an exclusion's other refusals but before `same_readings` and `was_excluded`, and after a correction's but before `code_taken`.
- That a token which has been replaced can't write, even in a request that had already begun.
- Retries, even years late, changes that overlap or meet a crash, and the order of their dates.

Generated uploads, exclusions, releases, withdrawals and corrections are compared with a plain model. test/full_size.py also compares two running copies with one, on the longest curve and the fullest sample, and races releases with uploads and corrections, and corrections with registrations, through both. test/readme_example.py runs the example above.
