expect "{TreeError<Int>.unknown_parent(7)}" == "the parent of 7 isn't in the tree"
expect "{CopyError<Text>.not_in_source("logo")}" == "logo isn't in the source"
