# Notes

## Open questions about the spec
- **What is popularity?** The spec gives no measure. Here it's a whole number that the caller sets for each file, such as last month's downloads, and a stripe is as popular as its most popular file. A stripe exactly at the threshold counts as cold.
- **May a move read a data shard?** The spec says that computing merged parity reads none, and also that shards move. A move has to read the shard that it copies, so the report counts those bytes apart from the parity's.
- **How wide is wide?** The caller says. Wider stripes cost more to repair, so there's no default.
- **What is the space saved, partway through a plan?** Here it's what the plan has deleted less what it has written, so it's negative until the first merge has deleted enough. A shard that goes with a lost drive was never deleted, so it isn't counted as saved.
- **Should a merge leave drives to repair onto?** Here it needn't. On 18 drives, four stripes of width 4 merge into one that uses all 18, and then one loss can't be repaired without a new drive, though it could have been before. The alternative is to keep two drives spare, and save less space.
- **What should become of the files that outlive their stripe?** When a merged stripe loses three shards, a file whose own shards survive can still be read. But `repair` gives it no new parity, so one more loss can destroy it, and every later repair fails for that stripe. The caller can read the file and add it again. The alternative is for `repair` to put the surviving shards in a new stripe.
- **Should damaged parity be noticed?** The spec has only lost drives, so shards have no checksums. With a caller's own storage, a flipped bit in one narrow stripe's parity passes into the wide one, and silently spoils a rebuild of any of its shards. The alternative is to store a checksum with each shard.
- **Should stripes of width 1 be merged by their parity?** Their parity is twice the size of their data, so merging them reads twice what encoding afresh would. They're merged that way all the same, since the spec says to read no data shard.

## Rules that must always hold
1. A merged stripe's parity is exactly what I'd get by computing it from the data.
2. I can lose any two drives before, during or after a merge, and still read every file.
3. A stripe that's above my popularity threshold is left alone, even if it only got there after the plan was made.
4. Computing merged parity reads none of my data shards.
5. A data shard is moved only if it would otherwise share a drive with another in its new stripe.
6. No step of a merge costs me a file that I could read before it, however many drives are already gone.
7. The report's space saved and bytes read are what really happened on the drives.

## Other rules
- The planner fills each wide stripe with the widest cold stripes that fit, and among those of one width prefers the one that needs the fewest moves. It's a greedy search, so a better plan may exist. The same input always gives the same plan.
- A merged stripe is never wider than the working drives allow, which is their number less two, whatever the policy says.
- Merged parity goes on drives that held the old parity, unless the stripe's data is on them. A moved shard goes to the emptiest working drive that the stripe doesn't use.
- A stripe with a shard on a lost drive isn't merged until it's repaired.
- A lost drive never comes back. Damage that leaves a drive working, such as a flipped bit, isn't simulated or detected.
- A merge that hasn't committed is given up, and what it wrote is deleted, if one of its stripes warms up, is repaired or was already merged, or if a drive that it involves is lost. The rest of the plan goes on.
- An archive runs one plan at a time. A merged stripe gets a new id.
