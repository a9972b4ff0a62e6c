# Notes

## Open questions about the spec
None.

## Rules that must always hold
1. A merged stripe's parity is exactly what I'd get by computing it from the data.
2. I can lose any two drives before, during or after a merge, and still read every file that wasn't already lost or removed.
3. A stripe that's above my popularity threshold is left alone by merges, even if it only got there after the plan was made.
4. Computing merged parity reads none of my data shards.
5. A data shard is moved only if it would otherwise share a drive with another in its new stripe.
6. No step of a merge costs me a file that I could read before it, however many drives are already gone.
7. The report's space saved and bytes read are what really happened on the drives.
8. After a repair that names no stripe as needing drives, every file that I can still read survives any two more drive losses.
9. A repair never costs me a file that I could read before it.
10. A read gives me just the bytes that I last stored in that file, or fails. It never gives older ones, or a mix. A lost file never comes back with a hole in it.
11. Removing files never costs me another file, or its protection. A narrowed stripe's parity is exactly what encoding its data afresh would give.
12. A removed file is never read again. Once no plan is under way, none of its shards is left on a working drive.
13. A removal's figures are what really happened on the drives. One that fails changes nothing.
14. Overwriting changes no other file's bytes, and an overwrite that fails changes nothing.
15. If the unused stripes of a width have their data on no more different sets of drives than my search limit, the planner never takes one that needs more moves than another of them would.
16. An overwrite tells me to repair first only for a file that I can still read.
17. A report that I've kept never changes with later steps.

## Other rules
- Popularity is a whole number that the caller sets for each file, such as last month's downloads. A stripe exactly at the threshold counts as cold. The caller sets the greatest width too, and there's no default.
- A move reads the data shard that it copies, and the report counts those bytes apart from the parity's.
- The space saved is what the plan has deleted less what it has written, even if that ends up negative. A shard that goes with a lost drive was never deleted, so it isn't counted as saved.
- Looking at the report takes no longer as more merges are given up, however my program is run.
- Stripes of width 1 are merged by their parity like any others, though that reads twice what encoding afresh would.
- The planner fills each wide stripe with the widest cold stripes that fit. It's a greedy search, so a better plan may exist. The same input always gives the same plan.
- Only stripes that could be merged count toward the search limit's sets of drives, so hot and damaged ones don't.
- A merged stripe is never wider than the working drives allow, which is their number less two, whatever the policy says.
- Merged parity goes on drives that held the old parity, unless the stripe's data is on them. A moved shard goes to the emptiest working drive that the stripe doesn't use.
- A stripe with a shard on a lost drive isn't merged until it's repaired.
- A lost drive never comes back. Damage that leaves a drive working, such as a flipped bit, isn't simulated or detected.
- A merge that hasn't committed is given up, and what it wrote is deleted, if one of its stripes warms up, is repaired, salvaged, narrowed or dropped or was already merged, or if a drive that it involves is lost. The rest of the plan goes on.
- An archive runs one plan at a time. A merged stripe gets a new id.
- A repair salvages each stripe that has lost more than two shards, however popular it is. All of its surviving data shards, even a lost file's, become one ordinary stripe with a new id, on the same drives and in the same order. The old stripe goes, and so does any of its parity that survived. If no data shard survives, there's no new stripe.
- A salvaged stripe's new parity goes on the two emptiest working drives that hold none of its data. If there aren't two, the old stripe stays just as it is, and is named as needing drives too. A later repair tries again.
- A repair that meets such a stripe does all the rest of its work, and then fails and names it as beyond repair. Once the stripe has gone, later repairs don't fail for it.
- That failure lists the files that had a piece on a lost drive in those stripes, once each and in ascending order, even if an earlier repair listed them. Its text says how many they are, if there are any.
- A file that lost a piece keeps its number. Until it's removed, reading it always fails as a lost file, its other pieces stay stored, and its popularity still counts for their stripes.
- A removal deals once with each stripe that holds a piece of its files, however popular the stripe is. Narrowed stripes get their new ids in the order of their old ones, and keep P and Q on the drives that had them.
- An empty file can be removed too, with every figure 0, and then fails as removed like any other.
- A removed file's popularity counts for no stripe, and no repair lists it as lost.
- If `trim` is given shards of the wrong size and would also leave none, it fails for the width.
- An overwrite neither gives a merge up nor sets it back. It brings the copies and the parity that the merge has already written up to date, so the plan's steps and report are what they'd have been without it.
