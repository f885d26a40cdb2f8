# Notes

## Open questions
- **What if a definition contains a selected branch?** The table gives each node one new identifier, so a node can't arrive in both places. If the destination has an equal of the whole definition, that's reused. Otherwise the definition arrives without the selected branch, which goes where the caller asked.
- **Does an identifier mean the same thing in two trees?** A kept reference assumes so, and points at whatever has its identifier at the destination. Between unrelated documents, clear or bring that kind.
- **Which references are "left without a target"?** We report those that the copy cleared, and all in the new tree that name a node that isn't there, even if they were broken before. Each has its reason, so a caller can leave some out.

## Rules that must always hold
1. A reference between two copied nodes points at the copy.
2. A definition that's brought along arrives once, however many references or loops lead to it.
3. No two nodes have the same identifier.
4. Every reference that's left without a target is reported.
5. Nothing that was at the destination is lost or changed, and no old reference starts to point at a new node.
6. A definition at the destination is reused if it's equal, and never if it isn't.
