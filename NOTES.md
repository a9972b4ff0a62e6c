# Notes

## Open questions about the spec
None.

## Rules that must always hold
1. A merged or narrowed stripe's parity is exactly what I'd get by computing it from the data.
2. I can lose any two drives before, during or after a merge, and still read every file that wasn't already lost or removed. Removing files never costs another file that protection. After a repair that names no stripe as needing drives, I can lose any two more.
3. A stripe that's above my popularity threshold is left alone by merges, even if it only got there after the plan was made.
4. Computing merged parity reads none of my data shards.
5. A data shard is moved only if it would otherwise share a drive with another in its new stripe.
6. If the unused stripes of a width have their data on no more different sets of drives than my search limit, the planner never takes one that needs more moves than another of them would.
7. No step of a merge, no repair and no removal of other files costs me a file that I could read before it, however many drives are already gone.
8. A read gives me just the bytes that I last stored in that file, or fails. It never gives older ones or a mix, and overwriting another file doesn't change them. A lost file never comes back with a hole in it.
9. A removed file is never read again. Once no plan is under way, none of its shards is left on a working drive.
10. The report's space saved and bytes read, and a removal's figures, are what really happened on the drives. A report that I've kept never changes with later steps.
11. A removal or an overwrite that fails changes nothing.
12. An overwrite tells me to repair first only for a file that I can still read.

## Other rules

Planning:
- The planner fills each wide stripe with the widest cold stripes that fit, and the same input always gives the same plan.
- A stripe with a shard on a lost drive isn't merged until it's repaired. Neither it nor a hot stripe counts toward the search limit's sets of drives.
- A merged stripe is never wider than the working drives allow, which is their number less two, whatever the policy says.
- Merged parity goes on drives that held the old parity, unless the stripe's data is on them. A moved shard goes to the emptiest working drive that the stripe doesn't use.

Merging:
- A merged stripe gets a new id.
- Stripes of width 1 are merged by their parity like any others, though that reads twice what encoding afresh would.
- A merge that hasn't committed is given up, and what it wrote is deleted, if one of its stripes warms up, is repaired, salvaged, narrowed or dropped or was already merged, or if a drive that it involves is lost.
- A shard that goes with a lost drive was never deleted, so it isn't counted as saved.
- Looking at the report takes no longer as more merges are given up, however my program is run.

Repairing:
- Once a merge has committed, a repair doesn't use the old parity that waits to be deleted, even where that could save a file.
- A stripe is salvaged however popular it is. The new stripe has a new id, and all of the surviving data shards in their old order, even a lost file's. Any of the old parity that survived is deleted. If no data shard survives, there's no new stripe.
- A salvaged stripe's new parity goes on the two emptiest working drives that hold none of its data. If there aren't two, the old stripe stays just as it is, and each later repair tries again and lists its lost files again.
- The text of a repair's failure says how many files are lost, if there are any.
- Until a lost file is removed, its popularity still counts for the stripes that hold its other pieces.

Removing:
- A removal deals once with each stripe that holds a piece of its files, however popular the stripe is. Narrowed stripes get their new ids in the order of their old ones.
- An empty file can be removed too, with every figure 0.
- A removed file's popularity counts for no stripe, and no repair lists it as lost.
- If `trim` is given shards of the wrong size and would also leave none, it fails for the width.
