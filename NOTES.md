# Notes

## Rules that must always hold
1. An endpoint lies between two adjacent readings where the second difference changes sign. A curve with no such change has no endpoint. A new run's is never at a flattest point, or on a step that's flatter than its sample's least slope.
2. A run's endpoint and concentration follow from the readings, titrant and aliquot that are saved with it. No reading is added later, and no reading or recorded reason is ever erased. A saved run keeps its values and dates, even if today's rules would give another endpoint.
3. A sample's decision always follows from its runs, even when several people work on it at once. It's accepted only when at least the required number of its replicates, and more than half of them, are within the spread limit of their mean. The one exception is an acceptance that was saved before a majority was needed. That keeps its value and date, and can be released, until its sample's next upload or exclusion.
4. The reported value is the mean of exactly the agreeing replicates, which are the runs that are shown as agreeing. A run that's excluded, or has no endpoint, has no say in it.
5. No upload gives a sample a second included run with the same readings, and an analyst can't upload an excluded run again unchanged. That holds even when uploads arrive together, or as the run is being excluded.
6. A release has the accepted value and runs that its supervisor sent, and that supervisor uploaded none of those runs.
7. A sample has at most one standing release. While it stands, the sample's runs and decision are just as they were released, and its code and analyte don't change, even when several requests arrive at once.
8. A release and a withdrawal are never erased or rewritten, so no row of a day's release sheet ever changes or goes, even if its sample is corrected.
9. A sample's code or analyte changes only by a recorded correction, which is never erased or rewritten. A correction changes no run, no decision and no decision's date.
10. No two samples have the same code at once, even when corrections and registrations arrive together.
11. Only a reviewer or a supervisor excludes a run or corrects a sample, and only a supervisor releases a result, withdraws a release or exports a sheet.
12. An account has at most one token that works. A replacement waits for writes that have already begun, and once it has been answered, nothing more is saved with the old token. The first supervisor's token is `ADMIN_TOKEN`, and asking for another gets 409.
13. A write that's retried with its idempotency key is saved once, however late the retry comes. A token is the exception, and is made afresh.

## Other rules
### Endpoints and concentrations
- Steps of volume may be uneven. The second difference is then the divided one, so a straight line never bends. A second difference of zero is a change of sign only if the next one that isn't zero has the opposite sign to the last. The endpoint is then the first reading with a zero.
- A sign change's step is the two adjacent readings that its endpoint would lie between. The size of its slope is compared, unrounded, with the least slope, and a level step never counts. Each step is judged by its own direction, even if it goes against the curve, so the rise of 1 mV in 0:0, 1:-100, 2:-99, 3:-199 (volume:potential) counts unless a least slope keeps it out.
- A run with no endpoint is saved, with a null endpoint and concentration.
- Concentration = titrant concentration × endpoint volume × `analyte_moles` ÷ (`titrant_moles` × aliquot volume). There's no correction for a blank or a dilution.
- Endpoints, concentrations and means round a half up. Agreement is judged against means that aren't rounded.

### What a request may have
- A reaction has 1 to 100 moles of each. A sample requires 1 to 200 replicates, and its spread limit is from 0 to 100% with up to 4 places. Its least slope is from 0 to 1,000,000 mV/mL with up to 3 places, and is 0 if the sample is older than the field.
- The analyst numbers a sample's runs, from 1 to 200. A run has 1 to 10,000 readings, in up to 2 MB, and each volume is greater than the last.
- Volumes are up to 1,000 mL with 4 places, potentials are within ±10,000 mV with 3, and concentrations are above 0 and up to 1,000 mol/L with 9. A number with more places gets 400.
- A code, an analyte or an account's name has up to 100 characters, and a reason or a note up to 2,000. Two accounts may have the same name.
- Any of those gets 400 if it's blank, which means that it has only white space, control characters and Unicode's default ignorable characters. Other text is kept and compared exactly as it's sent, so two codes can look alike. Blank text that's already saved is still shown and exported, but a correction has to replace both a blank code and a blank analyte.

### The order of refusals
A retry with its idempotency key gets its first reply. Any other request that's allowed, and has only what it may, gets 404 if its sample, run, release or account is unknown, and otherwise the first refusal below that applies. Each is a 409 unless it says otherwise, and a refused request saves nothing.
- An upload gets `number_taken`, even if that run is excluded, then 400 `impossible_concentration` if its result would be out of range, then `released`, `same_readings` and `was_excluded`. The last two compare numbers and not their spelling, with runs of any age, and their message gives the lowest matching run's number. The titrant and the aliquot make no difference to `same_readings`.
- An exclusion gets `already_excluded`, then `released`.
- A release gets `already_released`, `not_accepted`, `result_changed` if the value or the runs that were sent aren't exactly the sample's, `own_runs`, and then `note_needed`. Its runs may be sent in any order, but a list that names one twice gets `result_changed`.
- A withdrawal gets `already_withdrawn`.
- A correction gets `unchanged` if the sample already has both the code and the analyte, then `released` and `code_taken`.

### Changes
- A change is dated when its turn at the sample comes, by the clock of the copy that makes it. A sample's releases and its corrections are each numbered from 1.
- A reviewer may exclude their own run, and any supervisor may withdraw a release.
- A correction replaces both the code and the analyte, even if another correction has just changed one. The sample keeps its id, and goes by its new code and analyte in the list of samples and the `code` filter.
- A sample that an earlier build corrected while its release stood stays released under its new code and analyte. That release's rows keep the old ones, even its later withdrawal's.
- An idempotency key belongs to its account, and not to a token. Another request under it gets 409 `key_reused`, however much later it comes. A refused write doesn't use its key up. A key that an earlier build had already ended, after a day, may be gone.
- Everyone who is signed in sees every sample and run, and nothing is ever deleted. Runs, exclusions, releases, withdrawals and corrections name accounts by id, and no route lists accounts.

### The sheets
- A result is in the sheet of the day on which its decision last changed, whether in status, value or number of agreeing replicates, and the sheet is in that order. It has the sample's current code and analyte, and its criteria but not its least slope.
- A release sheet is in the order that its releases and withdrawals were made, whatever the copies' clocks say. A row's value and counts are its release's, and its account, that account's name at the time, its time and its remark are the event's own. Two samples' rows can have the same code.
- A change shows a moment after it's dated, so export a day a little after midnight and not on the stroke. Changing `LAB_TIME_ZONE` moves the bounds of past days too.
- In both sheets, a ' goes before any text that a spreadsheet would run as a formula or change as a number, such as =A1 or 007. That can be inside a text, after a comma or a line break. A code that looks like a date, such as OCT-7, is exported as it is.
