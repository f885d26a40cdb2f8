# Notes

## Open questions
- **Should a loss be reported for a node that the copy uses, but that isn't in the table?** Only the table's entries are looked at. So nothing is said of an empty reference in a reused symbol's own version of a selected part, though that part's copy reports it if it's cleared there. Nor is anything said if a reused field's rule is an emptied one, while the source's rule chose another equal that still has its target.

## Rules that must always hold
1. A reference between two copied nodes points at the copy.
2. A definition that's brought along arrives once, however many references or loops lead to it.
3. No two nodes have the same identifier.
4. Every reference that's left without a target is reported. Whether a node was copied or reused, that includes each of its references that had a target in the source, and is empty in the new tree.
5. Nothing that was at the destination is lost or changed, and no old reference starts to point at a new node.
6. A definition at the destination is reused if it's equal, and never if it isn't.
7. A definition that arrives is whole: each of its nodes is copied, under its parent's copy and in its order.

## Other rules
- Copies keep the source's order, not the selection's. The selection takes its identifiers first, and comes first if definitions go to the same place.
- A reference of any kind follows a target that another reference brought, even if that target was reused.
- If the source lacks a target that should be brought, the reference is kept.
- A cleared reference stays in its node's list, so the others keep their positions. One that was always empty isn't reported.
- References that were cleared or already missing are reported too, each with its reason, so that a caller can leave some out.
- A reference that named a node which the source lacks still counts as having had a target, so it's reported as `:cleared` or `:already_empty`.
- An identifier is taken to mean the same thing in both trees. So a kept reference points at whatever has its identifier at the destination, and one that would be cleared still matches one that names the same identifier. Between unrelated documents, clear or bring a kind instead of keeping it.
- An identifier counts as in use if a node of the destination has it, or if a reference in the new tree would name it. So a copy may take one that only a cleared reference named, and the report then gives it as that reference's old target.
- A definition inside another that's needed is part of that one, and is copied or reused with it.
- Of several equals at the destination, the one with the same identifier is reused, or else the first in document order.
- Each definition chooses its equal for itself, even if definitions refer to one another. So a shape and its gradient that shared one color may end up on two equal colors, and all the members of a loop of identical definitions may reuse one node.
- Equal definitions in the source aren't merged with each other, though both may reuse the same one.
- To be equal, a kept reference has to name the same identifier, and one that would be cleared has to do that or be empty. A reference into a definition has to land on the same part of its equal, and one that leads to another definition has to leave the equal too.
- A node that the copy adds descendants to isn't reused, since it wouldn't stay equal.
- A call is refused first for a node that isn't there, then for splitting a definition, and last for its supply. No identifier is drawn before the first two.
- An empty selection changes nothing, and its place isn't checked.
- The three quadratic patterns that README.md lists are accepted as limits.
