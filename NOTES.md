# Notes

## Open questions
SPEC.md is a brief, so these were decided without the owner.
- **When are two reports inconsistent?** Here, when nothing arrived, when more arrived than was sent, when over 5% of what was sent is missing, or when either side measured for under 90% of the slot or over a second more than it.
- **Should a test that keeps failing be given up?** Here it's retried until an engineer cancels it. Each retry starts at the back of the queue, so that it can't keep a link from the others.
- **How strongly is a long wait favored?** Here a link may stand idle for an older test, if a newer one wouldn't finish before the older one's turn.

## What must always hold
1. Two tests that share a link or a site never have overlapping slots.
2. A slot stays reserved until its scheduled end, even if an agent disconnects or the server restarts.
3. A test gets a slot only when both of its agents are ready, and both are given the same slot.
4. A test is complete only with both of its sites' reports, from the same attempt, and only if they agree. Any other run is requeued.
5. No test is lost unless an engineer cancels it, and a result is kept, unchanged, until an archive confirms it.
6. Newer tests can't keep a test waiting past its turn, as long as its agents stay ready.
