// The ways in which building a tree or copying from one can be refused.

// Each case holds the node that's at fault. One that's `unrooted` is its own ancestor, or is below
// a node that is.
pub type TreeError<Id> = duplicate_id(Id) | unknown_parent(Id) | unrooted(Id)

// The last two are about the supply of identifiers.
pub type CopyError<Id> = not_in_source(Id) | not_in_destination(Id) | out_of_ids | repeated_id(Id)
