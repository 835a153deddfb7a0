# Reviews

## 2027-01-07, at fc7390d
**No bug found.**

### What was tried
All of it was against the built server on Postgres, in Europe/Berlin.
- Each role and a stranger on the routes. Odd text (NUL, line breaks, formulas, 100 emoji), odd numbers, ids and days. Retries, and a key used again for another request or by another account.
- 4,000 uploads and exclusions against exact fractions, from 1 nmol/L to 1,000 mol/L, with limits from 0 to 100%.
- 4,000 mixed changes to six samples, 24 at a time through two copies. Every correction followed on from the last, and every row of the release sheet had the code of its moment.
- Two samples trading codes, and two supervisors replacing each other's tokens, at once. The answers were right, though Postgres logs an occasional deadlock, which holds a request for about a second.
- 1,000 samples taken through every kind of change while the server was killed 15 times. Each retried change was saved once.
- 200 runs of 10,000 readings that differ only in the last (under 2 s an upload). With 200,000 released samples, a sheet of 90,000 rows for a 25-hour day took 0.6 s, and paging gave each sample once.
- By plain SQL, truncating tables, deleting corrections, changing a code and making up a decision. Each was refused.

### For the owner to decide
These follow from README.md and NOTES.md, so they aren't counted as bugs. Each was seen, and could put a wrong result on a certificate. The worst come first. Samples are 1:1 and need 2 replicates within 1% unless it says otherwise, and a run "at V" is as in TICKET.md.

1. **A run that stops before or on its jump gets an endpoint from noise, by default.** At 20 to 26 mL, the potentials 101, 102, 105, 107, 111, 131, 401 give 21.6667 mL, though the jump is after 25. With a second run 1 mV higher, the sample is accepted at 0.0866668. A stray reading that's steeper than the jump does the same even with a least slope. Should the least slope be required, and should a run be flagged if its steepest step isn't its endpoint's?
2. **Of two jumps, the steeper wins, and nobody can choose.** With jumps of 201 and 200 mV at 12.5 and 25 mL, two runs are accepted at 0.05. With 200 and 201 mV, they're accepted at 0.1. Carbonate has two such jumps. Should a sample say which one it means?
3. **A released sample can be renamed with no sign-off** (the open question in NOTES.md). REL-A, chloride, was released, and a reviewer corrected it to REL-B, bromide. It's then listed as released under that name, which no supervisor saw. A new REL-A was released too, and the release sheet has REL-A at both 0.1002 and 0.0802, with no withdrawal and no sample id. Should a correction wait for a withdrawal?
4. **A correction lets a failed sample be tried again under a wider limit.** FAIL-1, with runs at 25 and 26 and a limit of 0.1%, is `disagreeing`. A reviewer corrects it to "FAIL-1 old". An analyst registers FAIL-1 with 5% and uploads the same readings, which are accepted and released at 0.102. Nothing on the new sample points to the first. Should a reused code, or readings that another sample has, be shown?
5. **An analyst can undo an exclusion.** After a reviewer excludes run 2 for a bubble, the same readings, titrant and aliquot are taken as run 3. The sample is accepted again, and released with no note. Should that need a changed titrant or aliquot, or a reviewer?
6. **One titration can count as several.** A file of six readings, the same without its last, and the same without its first make three agreeing replicates, which were released. Should readings that are part of an included run's be refused?
7. **Most of a sample's runs can be dropped with no review.** Runs at 20, 20, 25, 25.1, 30 and 30 are accepted at 0.1002. A release needs a note, but `/results.csv` has every accepted result, and doesn't say that four runs were left out or whether it's released. A later run also takes a result out of a past day's export without a trace. Should certificates come from the release sheet alone?
8. **A straight jump ends at its start, not its middle.** At 20 to 28 mL, the potentials 0, 1, 2, 102, 202, 302, 402, 403, 404 give 23 mL, though the jump is centered on 24. That's 4% low. Should it be the middle of the stretch?
9. **Codes that look the same are different.** "LOT-41", "LOT-41 " and one with a zero-width space were all registered. Should spaces at the ends and unseen characters be refused?
10. **The sheets can put a ' inside a text.** The analyte "(+,-)-x" is exported as "(+,'-)-x", and each line of a note that begins with "- " gets one. Would an xlsx sheet, which needs no such guard, be better?

A supervisor also released their own runs by taking another supervisor's token, and the sheet named the other. The owner has already accepted that (TICKET.md).
