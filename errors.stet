// The ways in which building a tree or copying from one can be refused.

// Each case holds the node that's at fault. One that's `unrooted` is its own ancestor, or is below
// a node that is.
pub type TreeError<Id> = duplicate_id(Id) | unknown_parent(Id) | unrooted(Id)

// `out_of_ids` and `repeated_id` are about the supply of identifiers. `splits_definition` holds a
// definition that would be copied, and then a selected branch that's inside it. `names_taken`
// and `cannot_rename` hold old identifiers, and only come from `duplicate_named`.
pub type CopyError<Id> =
  | not_in_source(Id)
  | not_in_destination(Id)
  | out_of_ids
  | repeated_id(Id)
  | splits_definition(Id, Id)
  | names_taken(List<Id>)
  | cannot_rename(Id)

TreeError<Id: Shown> is Shown {
  fn text(self) -> Text {
    match self {
      :duplicate_id(id) => "two nodes have the identifier {id}"
      :unknown_parent(id) => "the parent of {id} isn't in the tree"
      :unrooted(id) => "the ancestors of {id} form a loop"
    }
  }
}

CopyError<Id: Shown> is Shown {
  fn text(self) -> Text {
    match self {
      :not_in_source(id) => "{id} isn't in the source"
      :not_in_destination(id) => "{id} isn't in the destination"
      :out_of_ids => "the supply of identifiers ran out"
      :repeated_id(id) => "the supply gave the identifier {id} twice"
      :splits_definition(definition, branch) =>
        "{branch} is selected, but is part of the definition {definition}"
      :names_taken(ids) => "the names of these are taken: {ids.map(id => "{id}").join(", ")}"
      :cannot_rename(id) => "{id} can't be given a free name"
    }
  }
}
