# Notes

## Rules that must always hold
1. A reference between two copied nodes points at the copy.
2. A definition that's brought along arrives once, however many references or loops lead to it. It arrives whole: each of its nodes is copied, under its parent's copy and in its order.
3. No two nodes have the same identifier.
4. Every reference that's left without a target is reported. That includes each reference of a copied or reused node that had a target in the source, and is empty in the new tree. No other node has such a loss reported.
5. Nothing that was at the destination is lost or changed, and no old reference starts to point at a new node.
6. Unless a definition is adopted, one at the destination is reused if it's equal, and never if it isn't, however large the input.
7. An adopted definition isn't copied, and nothing arrives that only an adopted definition needed.
8. After `duplicate_named`, no new named definition shares its name with another.
9. With `keep_ids`, a copy has its original's identifier, unless a node of the destination has it or a reference there names it. The supply is only called for the other copies, and nothing else depends on `keep_ids`.

## Other rules
- Copies keep the source's order, not the selection's. The selection takes its identifiers first, and comes first if definitions go to the same place.
- An empty selection changes nothing. Its place isn't checked, but `definitions_in` is.
- An identifier counts as in use if a node of the destination has it, if a copy keeps it, or if a reference in the new tree would name it. So a copy may take one that only an emptied reference named, and the report then gives it as that reference's old target.
- A cleared reference stays in its node's list, so the others keep their positions.
- A reference that was always empty isn't reported. One that named a node which the source lacks did have a target, so it's reported as `:cleared` or `:already_empty`.
- A definition inside another that's needed is part of that one, and is copied or reused with it.
- Equal definitions in the source aren't merged with each other, though all of them may reuse one node, even if they form a loop.
- A node that the copy adds descendants to isn't reused, since it wouldn't stay equal.
- A named definition inside a larger one that's brought isn't adopted, even if the larger one is then reused. It is adopted if only adopted definitions would have brought the larger one.
- A selected part still counts when its siblings are paired with their counterparts.
- If a reused node's reference has no counterpart, it's reported as `:already_empty`. `:no_counterpart` is for copies.
- A node's original name doesn't count as one that renaming gave, so a renaming may return it once. `:cannot_rename` names the first node that fails.
