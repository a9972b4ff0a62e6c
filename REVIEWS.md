# Reviews

## Review of 5ce895d, after overwriting was added

No bug found.

### What I tried
All of it was called from a separate project that had added the package.
- 30,000 random archives of 200 calls each, against a model of my own: adding, overwriting, removing, warming, losing up to three drives at once, repairing and stale plans, all between a plan's steps. They began with 0 to 22 drives, or about 255. That made 124,621 merges and 616,323 overwrites, nearly half of them while a plan had merges left. Every read, failure, stripe and count of space agreed, as did reads after two more losses.
- 3,000 stripes of widths 1 to 255, with shards of 0 to 8,193 bytes, merged and compared with my own GF(256), and then rebuilt and trimmed.
- The same plan twice, another archive's plan, and the extremes of popularity, threshold, width and `search_limit`.
- 400,000 small files, a 1 GiB file, width 255 and 10,000 drives. No job took over 5 s, from adding to removing the files one at a time.
- Four deliberate slips in a copy: `stripes()` leaves a stripe out, `lose_drive` spares a drive, a lost file reads as unknown, and a move reads its shard twice. They pass every proof, and each fails tests. README.md now lists those jobs as only tested.

### For the owner to decide
README.md or NOTES.md names each of these gaps. Each case begins with shards of 4 bytes, and files 0 to 3 holding "file0-v1" to "file3-v1" at width 2 with popularity 0. The plan has threshold 0 and a greatest width of 8.

1. **Should a file that a repair listed as lost always fail as lost when it's overwritten?** On 12 drives, carry out the plan, lose drives 0, 1, 2, 4, 5 and 7, and repair. The repair lists files 0 and 1 as lost, and reading file 1 fails as lost. But overwriting it with "resigned" says "these stripes have to be repaired first: [4]", though no repair can make it succeed. NOTES.md takes the ticket's "given the file up" to mean that its stripe was salvaged, and this one still waits for a drive. If you meant "listed as lost", it's the wrong failure.
2. **Should a merge still use every drive, now that one loss then blocks overwriting and removal?** On 10 drives, carry out the plan and lose drive 0. Overwriting file 1 and removing file 0 both say to repair first, and the repair fails for want of drives. So an expiring signature can't be replaced until you add a drive. You allowed such merges before either call existed.
3. **Do overwritten bytes have to be gone when the call returns?** On 12 drives, start the plan, take three steps and overwrite file 3. 76 bytes are stored, and only the plan's remaining steps bring that to 40. The 36 that wait are the old parity and a moved shard's original, which an overwrite doesn't update. No read returns them, so this matters only if the old bytes are secret.

With a caller's own storage, one flipped bit in a P that's appended still makes `rebuild` return wrong bytes without failing. You've already decided against checksums, and README.md has the warning.
