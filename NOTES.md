# Notes

## Open questions
- **May the choice among equals slow a paste that's in one of README.md's quadratic patterns?** The ticket asks that a direct child be preferred, and also that nothing be slower. But every direct child that nearly matches now has to be refused before an earlier equal is taken. Identical definitions share that work, and those that differ in references that would be cleared don't. With 4,096 of those, and as many top-level near misses after a nested equal, a paste went from 12 ms to 1 s. The new order is kept, since it decides the answer.

## Rules that must always hold
1. A reference between two copied nodes points at the copy.
2. A definition that's brought along arrives once, however many references or loops lead to it.
3. No two nodes have the same identifier.
4. Every reference that's left without a target is reported. Whether a node was copied or reused, that includes each of its references that had a target in the source, and is empty in the new tree. Only the copied and reused nodes in the table have such losses reported.
5. Nothing that was at the destination is lost or changed, and no old reference starts to point at a new node.
6. Unless a definition is adopted, one at the destination is reused if it's equal, and never if it isn't, however large the input.
7. A definition that arrives is whole: each of its nodes is copied, under its parent's copy and in its order.
8. After `duplicate_named`, no new named definition shares its name with another.
9. An adopted definition isn't copied, and nothing arrives that only an adopted definition needed.
10. If nothing has a name, `duplicate_named` gives the same answers as `duplicate_by`.
11. With `keep_ids`, a copy has its original's identifier, unless a node of the destination has it or a reference there names it. The supply is only called for the other copies.
12. `keep_ids` changes nothing but the copies' identifiers, and what's drawn from the supply.

## Other rules
- Copies keep the source's order, not the selection's. The selection takes its identifiers first, and comes first if definitions go to the same place.
- A reference of any kind follows a target that another reference brought, even if that target was reused.
- If the source lacks a target that should be brought, the reference is kept.
- A cleared reference stays in its node's list, so the others keep their positions. One that was always empty isn't reported.
- References that were cleared or already missing are reported too, each with its reason, so that a caller can leave some out.
- A reference that named a node which the source lacks still counts as having had a target, so it's reported as `:cleared` or `:already_empty`.
- An identifier counts as in use if a node of the destination has it, if a copy keeps it, or if a reference in the new tree would name it. So a copy may take one that only an emptied reference named, and the report then gives it as that reference's old target.
- A definition inside another that's needed is part of that one, and is copied or reused with it.
- All the members of a loop of identical definitions may reuse one node.
- An earlier paste's shape counts among the direct children of the parent for definitions, if it went there too. So it can be chosen before an equal definition that comes after it.
- Equal definitions in the source aren't merged with each other, though both may reuse the same one.
- To be equal, a kept reference has to name the same identifier, and one that would be cleared has to do that or be empty. A reference into a definition has to land on the same part of its equal, and one that leads to another definition has to leave the equal too.
- A node that the copy adds descendants to isn't reused, since it wouldn't stay equal.
- A call is refused first for a node that isn't there, then for splitting a definition, for names that are taken, for a failed renaming, and last for its supply. Only that last refusal draws any identifier.
- An empty selection changes nothing, and its place isn't checked.
- A named definition inside a larger one that's brought isn't adopted, even if the larger one is then reused. It is adopted if only adopted definitions would have brought the larger one.
- A reference that's kept or cleared adopts nothing by itself, and nor does one that brings only a selected part.
- A selected part still counts when its siblings are paired with their counterparts.
- If a reused node's reference has no counterpart, it's reported as `:already_empty`. `:no_counterpart` is for copies.
- A node's original name doesn't count as one that renaming gave, so a renaming may return it once. `:cannot_rename` names the first node that fails.
- The quadratic patterns that README.md lists are accepted as limits.
