# Notes

## Open questions
- **Does an identifier mean the same thing in two trees?** A kept reference assumes so, and points at whatever has its identifier at the destination. Between unrelated documents, clear or bring that kind. Even then, a reference that would be cleared counts as equal to one that names the same identifier.
- **Which references are "left without a target"?** We report those that the copy cleared, and all in the new tree that name a node that isn't there, even if they were broken before. Each has its reason, so a caller can leave some out. If a definition is reused whose reference is already empty, nothing is cleared, so a second paste doesn't report the loss that the first one did. It could, with a reason of its own.
- **Should definitions that refer to one another choose their equals together?** Each chooses for itself. So if a shape and its gradient share one color, and the destination has that color twice, the copy may use the first and the reused gradient the second. Likewise, all the members of a loop of identical definitions reuse one node. Keeping them together would sometimes mean copying a definition that has an equal.

## Rules that must always hold
1. A reference between two copied nodes points at the copy.
2. A definition that's brought along arrives once, however many references or loops lead to it.
3. No two nodes have the same identifier.
4. Every reference that's left without a target is reported.
5. Nothing that was at the destination is lost or changed, and no old reference starts to point at a new node.
6. A definition at the destination is reused if it's equal, and never if it isn't.
7. A definition that arrives is whole: each of its nodes is copied, under its parent's copy and in its order.

## Other rules
- Copies keep the source's order, not the selection's. The selection takes its identifiers first, and comes first if definitions go to the same place.
- A reference of any kind follows a target that another reference brought, even if that target was reused.
- If the source lacks a target that should be brought, the reference is kept.
- A cleared reference stays in its node's list, so the others keep their positions. One that was always empty isn't reported.
- An identifier counts as in use if a node of the destination has it, or if a reference in the new tree would name it. So a copy may take one that only a cleared reference named, and the report then gives it as that reference's old target.
- A definition inside another that's needed is part of that one, and is copied or reused with it.
- Of several equals at the destination, the one with the same identifier is reused, or else the first in document order.
- Equal definitions in the source aren't merged with each other, though both may reuse the same one.
- To be equal, a kept reference has to name the same identifier, and one that would be cleared has to do that or be empty. A reference into a definition has to land on the same part of its equal, and one that leads to another definition has to leave the equal too.
- A node that the copy adds descendants to isn't reused, since it wouldn't stay equal.
- A call is refused first for a node that isn't there, then for splitting a definition, and last for its supply. No identifier is drawn before the first two.
- An empty selection changes nothing, and its place isn't checked.
