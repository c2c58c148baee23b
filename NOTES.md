# Notes

## Open questions
- **Which lots are related?** We take every lot made by the same converter version, whatever its
  layout. A lot of the same layout from another version isn't held.
- **Does tightened sampling ever relax?** The spec doesn't say so, so it doesn't. It lasts for the
  job, both for the version that failed and for the layout that it failed on.
- **How many bad files may a sample have?** None. One failure rejects the lot.
- **What if an output changes after its original is gone?** There's nothing left to inspect it
  against, so it's reported as damaged until someone restores it.

## Rules that must always hold
1. No original is removed until its verified replacement and its lot's acceptance are on the disk,
   and the waiting period is over.
2. A lot is accepted only when every file in its sample has passed.
3. Restarting never redraws a sample.
4. A failed inspection is never forgotten. It puts related, unretired lots on hold, and tightens
   later samples.
5. A lot whose outputs change after inspection is inspected again.
6. After any crash, the ledger shows where each file really is.
