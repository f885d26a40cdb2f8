// Duplicates branches of a tree whose nodes refer to one another.

pub module

import ./tree

pub type Tree<Id, Kind, Value> = tree.Tree<Id, Kind, Value>
pub type Node<Id, Kind, Value> = tree.Node<Id, Kind, Value>
pub type Reference<Id, Kind> = tree.Reference<Id, Kind>
pub type TreeError<Id> = tree.TreeError<Id>
