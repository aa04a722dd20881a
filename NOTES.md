# Notes

## Open questions about the spec
SPEC.md is a brief, so these were decided here.
- **What is a worker?** A child process that answers one line of JSON with another. The program has one built in, which reads Markdown and HTML, and the user may name any other.
- **What is an equal share of effort?** An equal number of workers. A free worker goes to the starting point that has the fewest, and those with equally few take turns. Time already spent isn't counted.
- **What if a worker dies or hangs while it owes a reply?** The item gets one more try on a new worker, and then it's recorded as failed. So a worker may be asked about an item twice, though only one result is recorded.
- **Is an item beyond the depth limit part of the output?** Yes, with its chain and no result, so that the user can see where the run was cut off.

## Rules that must always hold
1. Each item has one result, however many workers discover it.
2. The run ends only when nothing is queued and no worker owes a reply, and then it does end.
3. Every item within the depth limit is visited, even if it was first found by a route that was too long. No item beyond the limit is.
4. The chain that's shown for an item is real, and no chain that was discovered is shorter.
5. A starting point with a lot of work, or slow work, doesn't keep the others waiting.
6. However long the queue or a reply gets, the pipes don't jam.
7. A worker that fails never makes an item disappear, or gives it another item's result.
