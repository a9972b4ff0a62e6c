# Reviews

The owner has answered all six questions below. Numbers 1, 5 and 6 were faults, and have been fixed. Numbers 2, 3 and 4 need no change.

## Review of 5ce895d, after overwriting was added

No bug found.

### What I tried
All of it was called from a separate project that had added the package.
- 30,000 random archives of 200 calls each, against a model of my own: adding, overwriting, removing, warming, losing up to three drives at once, repairing and stale plans, all between a plan's steps. They began with 0 to 22 drives, or about 255. That made 124,621 merges and 616,323 overwrites, nearly half of them while a plan had merges left. Every read, failure, stripe and count of space agreed, as did reads after two more losses.
- 3,000 stripes of widths 1 to 255, with shards of 0 to 8,193 bytes, merged and compared with my own GF(256), and then rebuilt and trimmed.
- The same plan twice, another archive's plan, and the extremes of popularity, threshold, width and `search_limit`.
- 400,000 small files, a 1 GiB file, width 255 and 10,000 drives. No job took over 5 s, from adding to removing the files one at a time.
- Four deliberate slips in a copy: `stripes()` leaves a stripe out, `lose_drive` spares a drive, a lost file reads as unknown, and a move reads its shard twice. They pass every proof, and each fails tests. README.md now lists those jobs as only tested.

### For the owner to decide
README.md or NOTES.md names each of these gaps. Each case begins with shards of 4 bytes, and files 0 to 3 holding "file0-v1" to "file3-v1" at width 2 with popularity 0. The plan has threshold 0 and a greatest width of 8.

1. **Should a file that a repair listed as lost always fail as lost when it's overwritten?** On 12 drives, carry out the plan, lose drives 0, 1, 2, 4, 5 and 7, and repair. The repair lists files 0 and 1 as lost, and reading file 1 fails as lost. But overwriting it with "resigned" says "these stripes have to be repaired first: [4]", though no repair can make it succeed. NOTES.md takes the ticket's "given the file up" to mean that its stripe was salvaged, and this one still waits for a drive. If you meant "listed as lost", it's the wrong failure.
2. **Should a merge still use every drive, now that one loss then blocks overwriting and removal?** On 10 drives, carry out the plan and lose drive 0. Overwriting file 1 and removing file 0 both say to repair first, and the repair fails for want of drives. So an expiring signature can't be replaced until you add a drive. You allowed such merges before either call existed.
3. **Do overwritten bytes have to be gone when the call returns?** On 12 drives, start the plan, take three steps and overwrite file 3. 76 bytes are stored, and only the plan's remaining steps bring that to 40. The 36 that wait are the old parity and a moved shard's original, which an overwrite doesn't update. No read returns them, so this matters only if the old bytes are secret.

With a caller's own storage, one flipped bit in a P that's appended still makes `rebuild` return wrong bytes without failing. You've already decided against checksums, and README.md has the warning.

## Second review, of 48ea8c1

No bug found. The code is the same as above, and those three questions are still open.

### What I tried
I looked where the first review didn't, from separate projects that had added the package.
- The planner without an archive, on 40,000 random descriptions with mixed widths, huge and negative ids, crowded drives and repeated lost ones. My own checker passed all 109,180 merges for their partners, parity drives and 212,865 moves, and found no two cold stripes left that fit together.
- Up to a million stripes, laid out so that a plan with no moves exists, in three orders. Also `search_limit` from 1 to 100,000, on nine shapes of archive.
- Every sequence of up to five out of 17 calls, on two archives of three files and six drives, starting before a merge and after each step up to its first deletion. In those 16.6 million sequences, no read gave wrong bytes, only losing a drive cost a file that wasn't removed, and a repair that had enough drives always protected against any two more losses.
- Copies of an archive taken in the middle of a plan, and then overwritten, merged and narrowed by eight tasks at once. None changed another copy, or the original.
- 1,000 years of adding, merging, removing and replacing two drives a year. The time for a year didn't grow, memory peaked at 148 MB against 138 MB for 50 years, and the drives stayed evenly filled.
- Archives that fill a few drives and then gain up to 300, so that some 250,000 shards have to move. No job took over 5 s.
- Reading the report after every step, in a release, a plain build and `stet run`, with up to 248,005 merges given up.

### For the owner to decide
4. **Should a repair use the old parity that a plan has yet to delete?** Begin as in the cases above, on 12 drives. Start the plan, take two steps, lose drives 0, 5 and 10, and repair: all four files can be read. Take three steps instead, and the repair gives up files 0, 1 and 2. That third step is the commit, which deletes nothing, so the drives hold just the same shards. You only asked to survive two losses, and README.md warns about three.
5. **Should the planner find a partner that needs no move, when half of them do?** Give `planner.plan` 12 drives and cold stripes 0 to 511, with the even ones on drives 0 to 5 and the odd ones on 6 to 11, and a greatest width of 8. Its first merge pairs stripes 1 and 511, which share every drive, and the plan makes 8 moves. It makes none if the stripes on drives 0 to 5 all come first, or with `search_limit: 512`. A million such stripes take 28,000 moves, and none once they're shuffled. NOTES.md says that a better plan may exist, but also that the planner prefers the partner with the fewest moves. Only a comment in the code says that it compares just a sample.
6. **Does watching a large plan have to be fast under `stet run`?** On 24 drives with shards of 4 bytes, add 400,000 files of 16 bytes at width 4 with popularity 0. Start a plan with threshold 0 and a greatest width of 16, lose drive 0, and print `report()` after each step. With 99,176 merges given up, that takes 202 s, against under 3 s in a development build without the loss. A release takes 0.3 s, so I don't count it as a bug. `stet check` gives the caller a `repeated-copy` warning for that loop.
