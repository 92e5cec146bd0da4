# Notes

## Open questions
- **Does a test have to be run again after its requirement changes?** Here, not always. Revising the requirement makes the link stale. Once someone approves the link for the new revision, the test's existing pass counts again, even if it's older than that revision.
- **What if a test passed and failed on the same day?** Results have no time of day, so the failure counts.
- **Does a stale link leave a hazard unsupported if something else is wrong too?** Here, yes: a link is ranked by all the hazards above it. The number that it alone holds back is shown beside that, and breaks ties.

## Rules that must always hold
1. A hazard is shown as supported exactly when every branch beneath it ends in a current passing test, with no stale link on the way. A hazard with nothing beneath it is never supported.
2. A link is stale exactly when either of its ends has a later revision than the one it was approved for.
3. A test counts as passing only if the latest run of its current revision passed.
4. A test reached by several paths is counted once.
5. Every stale link is listed once, ranked by how many different hazards it leaves unsupported.
6. Narrowing a list only hides rows. It never changes a hazard's status or a link's count.
7. Records that contradict each other are refused with a reason. None is skipped, and my files are never changed.
