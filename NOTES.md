# Notes

## Open questions about the spec
- **Whose mean is "their mean"?** It could be the mean of all the included replicates, or of just those that agree. A sample has to pass on both readings. The agreeing replicates are those within the limit of the mean of all, and each of them also has to be within the limit of their own mean, which is the value reported. So a wild run isn't dropped silently: it pulls the mean, and can hold the sample back until a reviewer excludes it.
- **Which sign change is the endpoint, if there are several?** The one where the curve is steepest, and the first of those if they tie. No change is too small to count, so a run that was stopped before its jump can get an endpoint from noise, and is for a reviewer to exclude.
- **Is a second difference of zero a change of sign?** Only if the next one that isn't zero has the opposite sign to the last. The endpoint is then the first reading with a zero. On a long straight stretch that's its near end and not its middle, where no two adjacent readings differ in sign.
- **Is an accepted result final once it's exported?** No. A later run or exclusion can change or withdraw it, and it then leaves the earlier day's export.

## Rules that must always hold
1. An endpoint lies between two adjacent readings where the second difference changes sign. A curve with no such change has no endpoint.
2. A sample is accepted only when at least the required number of its included replicates are within the spread limit of their mean.
3. The reported value is the mean of exactly those replicates. A run that's excluded, or has no endpoint, has no say in it.
4. A sample's decision is never out of date with its runs, even when several people work on it at once.
5. Adding or excluding a run never erases a run's readings or a recorded reason.
6. One run is never counted as two replicates because its upload was sent twice.
7. Only a reviewer or a supervisor excludes a run, and only a supervisor exports results.
