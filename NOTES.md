# Notes

## Open questions about the spec
- **Should a slight change get an excluded run past `was_excluded`?** Today it does, since only an exact repeat is refused. An analyst who sends the same file with an aliquot of 25.0001 mL for 25 has it counted again with no review. The alternative is that only a reviewer may send an excluded run's readings again, even to put a slip right.

## Rules that must always hold
1. An endpoint lies between two adjacent readings where the second difference changes sign. A curve with no such change has no endpoint. A new run's is never at a flattest point, or on a step that's flatter than its sample's least slope.
2. A sample is accepted only when at least the required number of its included replicates are within the spread limit of their mean. No upload or exclusion leaves it accepted on half of its replicates or fewer.
3. The reported value is the mean of exactly those replicates. A run that's excluded, or has no endpoint, has no say in it.
4. A sample's decision is never out of date with its runs, even when several people work on it at once, though it may be from before a majority was needed (rule 12).
5. Adding or excluding a run never erases a run's readings or a recorded reason.
6. One run is never counted as two replicates because its upload was sent twice. No upload gives a sample a second included run with the same readings, even when several arrive at once.
7. Only a reviewer or a supervisor excludes a run or corrects a sample, and only a supervisor releases a result, withdraws a release or exports a sheet.
8. A run's endpoint and concentration follow from the readings, titrant and aliquot that are saved with it. No reading is added later.
9. The runs that are shown as agreeing are those that the decision counts.
10. Once a token's replacement has been answered, nothing more is saved with that token. The replacement waits for writes that have already begun.
11. An account has at most one token that works. The first supervisor's is `ADMIN_TOKEN`, and asking for another gets 409.
12. Runs and decisions that are already saved keep their values and dates, even if today's rules would give another endpoint or decision. Such a decision can be released, and lasts until its sample's next upload or exclusion, which the sample still takes unless a release stands.
13. A sample has at most one standing release. While it stands, the sample's runs and decision are just as they were released, and its code and analyte don't change, even when several requests arrive at once.
14. A release and a withdrawal are never erased or rewritten, so no row of a day's release sheet ever changes or goes, even if its sample is corrected.
15. A release has the accepted value and runs that its supervisor sent, and that supervisor uploaded none of those runs.
16. No two samples have the same code at once, even when corrections and registrations arrive together.
17. A sample's code or analyte changes only by a recorded correction, which is never erased or rewritten.
18. A correction changes no run, no decision and no decision's date.
19. A write that's retried with its idempotency key is saved once, however late the retry comes. A token is the exception, and is made afresh.
20. An analyst can't upload an excluded run again unchanged, even as it's being excluded.

## Other rules
- Concentration = titrant concentration × endpoint volume × `analyte_moles` ÷ (`titrant_moles` × aliquot volume). There's no correction for a blank or a dilution.
- Steps of volume may be uneven. The second difference is then the divided one, so a straight line never bends. The endpoint is interpolated linearly, and rounded to 0.0001 mL.
- A sign change's step is the two adjacent readings that its endpoint would lie between. The change counts only if it's from positive to negative on a rising step, or from negative to positive on a falling one, and the size of that step's slope, unrounded, is at least the sample's least slope. A level step never counts. Each step is judged by its own direction, even if it goes against the curve, so the rise of 1 mV in 0:0, 1:-100, 2:-99, 3:-199 (volume:potential) counts unless a least slope keeps it out. A run with no change that counts has no endpoint.
- The endpoint is at the steepest change that counts. Of several that tie, it's at the middle one in order of volume, or the later of the two in the middle.
- A second difference of zero is a change of sign only if the next one that isn't zero has the opposite sign to the last. The endpoint is then the first reading with a zero, even on a long straight stretch.
- The agreeing replicates are those within the limit of the mean of all that are included. Each of them also has to be within the limit of their own mean, which is the value reported. Unless they're more than half of the replicates, a sample that has enough replicates is `disagreeing`. So a wild run can hold a sample back until it's excluded, but strays that leave most near the mean are left out with no review.
- The spread limit is a percentage of the mean, on either side of it, from 0 to 100 with up to 4 places. A replicate that's exactly at the limit agrees.
- Endpoints, concentrations and means round a half up. Agreement is judged against means that aren't rounded.
- Whoever registers a sample sets its criteria and its least slope. That's from 0 to 1,000,000 mV/mL with up to 3 places, and is 0 if it's left out, or if the sample is older than the field. It's shown with the criteria, except in the export.
- A sample's reaction (1 to 100 moles of each), its criteria and its least slope can't be changed. Its code is unique, exactly as it's spelled. A code, an analyte or an account's name has up to 100 characters.
- A code, an analyte, an account's name, a reason or a note gets 400 if it's blank, which means that it has only white space, control characters and Unicode's default ignorable characters. Other text is kept exactly as it's sent. Blank text that's already saved is still shown and exported, but a correction has to replace both a blank code and a blank analyte.
- A correction needs a code, an analyte and a reason. The first two are limited as at registration, and the reason like an exclusion's. One of an unknown sample gets 404. Otherwise it gets 409 for the first of these that applies: `unchanged` if the sample already has both, exactly as they're spelled, `released` if a release stands, and `code_taken` if another sample has the code. A refused one saves nothing, and a retry with its idempotency key gets its first reply. A sample's corrections are numbered from 1, and dated as other changes are.
- A corrected sample keeps its id, and its old code is free at once. It goes by its new code and analyte in the list of samples, the `code` filter and the export of results, even for a past day. One that an earlier build corrected while its release stood stays released under its new code and analyte, and that release's rows keep the old ones.
- The analyst numbers a sample's runs, from 1 to 200. A number that's taken gets 409, even if that run is excluded.
- An upload gets 409 `same_readings`, and saves nothing, if an included run of that sample has exactly its readings, compared as numbers. The message gives the lowest such run's number. The titrant, the aliquot and the endpoint make no difference, and nor does the run's age. Every other refusal but `was_excluded` comes first, and a retry with its idempotency key gets its first reply.
- An analyst's upload gets 409 `was_excluded`, and saves nothing, if an excluded run of that sample has exactly its readings, titrant and aliquot, compared as numbers. The message gives the lowest such run's number, and every other refusal comes first. With another titrant or aliquot, however close, it's taken under a new number. A reviewer or a supervisor may upload it unchanged.
- A run has 1 to 10,000 readings, in up to 2 MB, and each volume is greater than the last.
- Volumes are up to 1,000 mL with 4 places, potentials are within ±10,000 mV with 3, and concentrations are above 0 and up to 1,000 mol/L with 9. A number with more places gets 400, and so does a run whose result would be out of range.
- A run with no endpoint is saved, with a null endpoint and concentration.
- An exclusion is final, and a second one gets 409. Its reason isn't blank, and has up to 2,000 characters. A reviewer may exclude their own run.
- A result is in the export of the day on which its decision last changed, whether in status, value or number of agreeing replicates. The export is in that order. A change is dated when its turn at the sample comes, by the clock of the copy that makes it. It shows once it's saved, a moment later, so export a day a little after midnight and not on the stroke. Releasing and withdrawing change neither a decision nor its date.
- The export of results has every accepted one, released or not. Unless a release stands, a later run or exclusion can change a result, and it then leaves the earlier day's export.
- A release stands until it's withdrawn. One of an unknown sample gets 404. Otherwise it gets 409 for the first of these that applies, and saves nothing: `already_released` if one stands, `not_accepted`, `result_changed` if the value or the runs that were sent aren't exactly the sample's, `own_runs` if the caller uploaded an agreeing run, and `note_needed` if a run is left out and there's no note. A run is left out if it isn't excluded and doesn't agree, even if it has no endpoint.
- A release's runs may be sent in any order, but a list that names one twice gets `result_changed`. Its note and a withdrawal's reason are limited like an exclusion's reason. A sample's releases are numbered from 1.
- While a release stands, its sample's uploads and exclusions get 409 `released`, and save nothing. Every other refusal but `same_readings` and `was_excluded` comes first, and a retry with its idempotency key gets its first reply.
- Any supervisor may withdraw a release. An unknown one gets 404, and one that's withdrawn gets 409 `already_withdrawn`. The sample may then be released again, changed or not.
- A day's release sheet has a row for each release and each withdrawal that was made on it, in the order that they were made, whatever the copies' clocks say. They're dated as other changes are. The value and the counts are the release's, and the code and the analyte are those that its sample had when it was released, even in a withdrawal that follows such an earlier correction. So two samples' rows can have the same code. The account, its name at the time, the time and the remark are the event's own. Changing `LAB_TIME_ZONE` moves the bounds of past days too.
- In both sheets, a ' goes before any text that a spreadsheet would run as a formula or change as a number, such as =A1 or 007. A code that looks like a date, such as OCT-7, is exported as it is.
- Runs, exclusions, releases, withdrawals and corrections name accounts by id. A supervisor may replace the token of any account but the first.
- An idempotency key belongs to its account, and has no time limit, so another request under it gets 409 `key_reused` however much later it comes. A refused write doesn't use its key up. A key that had already ended before the upgrade may be gone.
- Everyone who is signed in sees every sample and run. Nothing is ever deleted.
