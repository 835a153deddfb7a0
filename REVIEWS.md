# Reviews

## 2027-01-07, at fc7390d
**No bug found.**

### What was tried
All of it was against the built server on Postgres, in Europe/Berlin.
- Each role and a stranger on the routes. Odd text (NUL, line breaks, formulas, 100 emoji), odd numbers, ids and days. Retries, and a key used again for another request or by another account.
- 4,000 uploads and exclusions against exact fractions, from 1 nmol/L to 1,000 mol/L, with limits from 0 to 100%.
- 4,000 mixed changes to six samples, 24 at a time through two copies. Every correction followed on from the last, and every row of the release sheet had the code of its moment.
- Two samples trading codes, and two supervisors replacing each other's tokens, at once. The answers were right, though Postgres logs an occasional deadlock, which holds a request for about a second.
- 1,000 samples taken through every kind of change while the server was killed 15 times. Each retried change was saved once.
- 200 runs of 10,000 readings that differ only in the last (under 2 s an upload). With 200,000 released samples, a sheet of 90,000 rows for a 25-hour day took 0.6 s, and paging gave each sample once.
- By plain SQL, truncating tables, deleting corrections, changing a code and making up a decision. Each was refused.

### For the owner to decide
These follow from README.md and NOTES.md, so they aren't counted as bugs. Each was seen, and could put a wrong result on a certificate. The worst come first. Samples are 1:1 and need 2 replicates within 1% unless it says otherwise, and a run "at V" is as in TICKET.md.

1. **A run that stops before or on its jump gets an endpoint from noise, by default.** At 20 to 26 mL, the potentials 101, 102, 105, 107, 111, 131, 401 give 21.6667 mL, though the jump is after 25. With a second run 1 mV higher, the sample is accepted at 0.0866668. A stray reading that's steeper than the jump does the same even with a least slope. Should the least slope be required, and should a run be flagged if its steepest step isn't its endpoint's?
2. **Of two jumps, the steeper wins, and nobody can choose.** With jumps of 201 and 200 mV at 12.5 and 25 mL, two runs are accepted at 0.05. With 200 and 201 mV, they're accepted at 0.1. Carbonate has two such jumps. Should a sample say which one it means?
3. **A released sample can be renamed with no sign-off** (the open question in NOTES.md). REL-A, chloride, was released, and a reviewer corrected it to REL-B, bromide. It's then listed as released under that name, which no supervisor saw. A new REL-A was released too, and the release sheet has REL-A at both 0.1002 and 0.0802, with no withdrawal and no sample id. Should a correction wait for a withdrawal?
4. **A correction lets a failed sample be tried again under a wider limit.** FAIL-1, with runs at 25 and 26 and a limit of 0.1%, is `disagreeing`. A reviewer corrects it to "FAIL-1 old". An analyst registers FAIL-1 with 5% and uploads the same readings, which are accepted and released at 0.102. Nothing on the new sample points to the first. Should a reused code, or readings that another sample has, be shown?
5. **An analyst can undo an exclusion.** After a reviewer excludes run 2 for a bubble, the same readings, titrant and aliquot are taken as run 3. The sample is accepted again, and released with no note. Should that need a changed titrant or aliquot, or a reviewer?
6. **One titration can count as several.** A file of six readings, the same without its last, and the same without its first make three agreeing replicates, which were released. Should readings that are part of an included run's be refused?
7. **Most of a sample's runs can be dropped with no review.** Runs at 20, 20, 25, 25.1, 30 and 30 are accepted at 0.1002. A release needs a note, but `/results.csv` has every accepted result, and doesn't say that four runs were left out or whether it's released. A later run also takes a result out of a past day's export without a trace. Should certificates come from the release sheet alone?
8. **A straight jump ends at its start, not its middle.** At 20 to 28 mL, the potentials 0, 1, 2, 102, 202, 302, 402, 403, 404 give 23 mL, though the jump is centered on 24. That's 4% low. Should it be the middle of the stretch?
9. **Codes that look the same are different.** "LOT-41", "LOT-41 " and one with a zero-width space were all registered. Should spaces at the ends and unseen characters be refused?
10. **The sheets can put a ' inside a text.** The analyte "(+,-)-x" is exported as "(+,'-)-x", and each line of a note that begins with "- " gets one. Would an xlsx sheet, which needs no such guard, be better?

A supervisor also released their own runs by taking another supervisor's token, and the sheet named the other. The owner has already accepted that (TICKET.md).

## 2027-01-07, second review, at 0080dcc
**One bug, which needs a retry that's over a day late.**

### The bug
**After 24 hours, a retry is done again, so it can bring back a withdrawn release.**
- Input: a sample is accepted at 0.1002. A supervisor sends `POST /samples/1/releases` with `{"reported_mol_per_l": 0.1002, "agreeing_runs": [1, 2]}` and `idempotency-key: sign`. Release 1 is then withdrawn. The first request is sent again 25 hours later, as by a client that lost the reply and was off for the weekend.
- Right answer: the first reply, with nothing saved. README.md says that a write which is repeated with its key "gets its first reply", and NOTES.md and TICKET.md say so of retries too. None gives a time limit.
- What it did: it replied 201 with release 2, which stands, and added a `released` row to the sheet in that supervisor's name. At 23 hours, it gave the first reply.
- A correction does the same. LOT-14 was corrected to LOT-44 with a key, and then to LOT-41. A retry of the first at 25 hours made correction 3, and the sample was LOT-44 again.

Both were seen in a test that calls `move_clock`. The release was also seen on the built server, with its stored key aged by 25 hours. If a day is long enough for the owner, it's the promise that has to change.

### What was tried
This looked where the first review didn't, on the built server and Postgres 15. Nothing else broke a documented rule.
- Upgrades from the real builds at caff66b and d693495, with the old copy busy and two new ones starting together. No request failed, and saved samples, sheets and keys were kept. Then a `pg_dump`, a restore, and more changes.
- 2,700 changes while connections to the database were cut 400 times, some at the commit. Each retried change was saved once. Of 100 exports under such cuts, each was whole or got 503.
- Freezing one of two copies while it was releasing. A release and a withdrawal through the other took 21 s together, and were saved.
- 100 uploads of 10,000 readings at once (15 s, all saved), and replacing a token while its upload was half sent (401).
- Each kind of change to a sample, and the filters, with 100,000 samples, and changes to a sample with 1,500 releases and corrections. They took about 0.1 s at most. A sheet of 26 MB took 0.3 s.
- The results sheet around 2027's clock changes in eight zones, including skipped and repeated midnights. Six matched Python's. For Havana and Casablanca, the program's zone data (2026f) differs from the older data that Python had (2025b), so those two are unconfirmed.
- 240 noisy curves of strong and weak acids, worked out from a known equivalence point, with even and uneven steps. Numbers written as `1e-05` and `-0.0`, repeated JSON names, and codes that need escaping in a URL.

### For the owner to decide
These follow from README.md and NOTES.md, so they aren't counted as bugs. Each was seen, and the worst come first. Samples and runs are as in the first review.

1. **A wild run can choose the result.** Runs at 25, 25.01, 25.02, 25.03, 25.6 and 25.62 are accepted at 0.10006, from the first four. A seventh at 28.4 moves the mean, and the sample is accepted at 0.10244 from the two strays. That was released with a note. Likewise, runs at 25, 25.05, 26 and 26.05 are `disagreeing`, but a fifth at 28 gets them accepted at 0.1041, and one at 23 at 0.1001. Should the agreeing runs have to be most of those included?
2. **One supervisor can choose a result and release it, with their own account.** `own_runs` looks only at the agreeing runs. A supervisor uploaded that fifth run at 28, and released 0.1041 with a note. Another sample was `disagreeing` at 25, 25.1, 27, 27.05 and 27.1. They excluded the last three, each for the reason ".", and released 0.1002 with no note. Should whoever excluded a run, or uploaded one that's left out, be refused too?
3. **A release doesn't say which code and analyte were checked.** A supervisor read LOT-14, chloride. A reviewer then corrected it to LOT-99, bromide. The supervisor's release got 201, and the sheet has their name against LOT-99, bromide, which they never saw. Making corrections wait for a withdrawal wouldn't stop this. Should a release send the code and the analyte too?
4. **Wide steps of volume make runs agree that don't.** A sharp jump's endpoint comes out near the middle of its step. With 0.1 mol/L strong acid and steps of 0.5 mL, true endpoints of 25.1 and 25.4 gave 25.2418 and 25.2579. They were accepted under a limit of 0.1%, though each is really 0.6% from their mean. Should a run be flagged if its endpoint's step is wider than the limit?
5. **One correction can undo another without warning.** Two reviewers read LOT-14, "chlorid". One corrects the code to LOT-41. The other then corrects the spelling, and has to send a code, so sends the one that they read. Both get 201, and the sample is LOT-14 again. Should a correction say what it expects to replace?
6. **A tiny step of volume gets past the least slope.** The readings 15:123.1, 15.1:122.7, 15.1001:122.4, 15.2:122.3, 24.9:0, 25:-20, 25.1:-170, 25.2:-190 end at 15.1 mL with a least slope of 500, from a change of 0.3 mV. Without the third, they end at 25.05. A second reading at the same volume gets 400, which invites such a nudge. Should a jump also need a least change of potential?
7. **The sheets' times are in UTC, though their days are the lab's.** In Asia/Tokyo, the sheet for 2027-01-08 has a result dated 2027-01-07T15:19:03Z, so a certificate that copies the date is a day early. Should the times be the lab's?
8. **No route lists accounts.** Runs, exclusions and corrections show only an id, so it takes SQL to learn whose it is, or to find the id of someone who has left and end their token. Should supervisors get a list?
