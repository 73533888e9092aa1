import ./size_graph { SizeGraph }

// A call whose definitions have been given numbers. The checker refers to an edge by its position
// in the list of all of them, which is also the position of the call that it came from.
pub data Edge { caller: Size, callee: Size, graph: SizeGraph }
