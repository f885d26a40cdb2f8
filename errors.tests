expect "{TreeError<Int>.unknown_parent(7)}" == "the parent of 7 isn't in the tree"
expect "{CopyError<Text>.not_in_source("logo")}" == "logo isn't in the source"
expect "{TreeError<Int>.duplicate_id(7)}" == "two nodes have the identifier 7"
expect "{TreeError<Int>.unrooted(7)}" == "the ancestors of 7 form a loop"
expect "{CopyError<Int>.not_in_destination(7)}" == "7 isn't in the destination"
expect "{CopyError<Int>.repeated_id(7)}" == "the supply gave the identifier 7 twice"
expect "{CopyError<Int>.out_of_ids}" == "the supply of identifiers ran out"
