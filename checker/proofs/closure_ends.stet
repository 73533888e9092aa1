// Why the search ends. No chain that's kept repeats an earlier one, and only so many graphs can be
// made from the arguments that the edges mention. Memory is finite too, but the proof doesn't use
// that, since it would equally prove that a search ends by running out.

part of closure

// How many chains have been taken from those that are waiting.
spec fn Closure.extended_count(self) -> Int { @chains.size - @waiting.size }

spec fn is_below(changes: [Change], width: Int) -> Bool {
  every change in changes {
    change.caller_argument < width and change.callee_argument < width
  }
}

// One more than the highest position that the changes mention.
spec fn width_of(changes: [Change]) -> Int {
  claim result >= 0 and is_below(changes, result)

  last = changes.last() else return 0
  max(width_of(changes[..changes.size - 1]), max(last.caller_argument, last.callee_argument) + 1)
}

spec fn argument_count(edges: [Edge]) -> Int {
  claim result >= 0 and every edge in edges { is_below(edge.graph.changes, result) }

  last = edges.last() else return 0
  max(argument_count(edges[..edges.size - 1]), width_of(last.graph.changes))
}

spec fn definition_count(edges: [Edge]) -> Int {
  claim result >= 0 and every edge in edges { edge.callee < result }

  last = edges.last() else return 0
  max(definition_count(edges[..edges.size - 1]), last.callee + 1)
}

// The chains mention no definition or argument beyond those that the edges do.
spec fn are_within(edges: [Edge], chains: [Chain]) -> Bool {
  every chain in chains {
    chain.end < definition_count(edges) and is_below(chain.graph.changes, argument_count(edges))
  }
}

// Numbers the changes among `width` arguments, from 0 up to `change_count(width)`.
spec fn number_of(change: Change, width: Int) -> Int {
  2 * (change.caller_argument * width + change.callee_argument)
    + if change.relation is :smaller { 1 } else { 0 }
}

spec fn change_count(width: Int) -> Int { 2 * width * width }

proof fn numbers_differ(change: Change, other: Change, width: Int) {
  require is_below([change], width), is_below([other], width)
  claim 0 <= number_of(change, width) < change_count(width)
  claim if number_of(change, width) == number_of(other, width) { change == other }
}

spec fn has_numbered(chain: Chain, width: Int, number: Int) -> Bool {
  any change in chain.graph.changes { number_of(change, width) == number }
}

spec fn doubled(count: Int, times: Int) -> Int {
  decreases max(times, 0)
  claim if count >= 0 { result >= 0 }

  if times <= 0 { count } else { 2 * doubled(count, times - 1) }
}

// The chain's end, followed by a bit for each of the first few changes that says if it has that
// one.
spec fn code_of(chain: Chain, width: Int, bits: Int) -> Int {
  decreases max(bits, 0)

  if bits <= 0 { return chain.end }
  2 * code_of(chain, width, bits - 1) + if has_numbered(chain, width, bits - 1) { 1 } else { 0 }
}

proof fn code_is_limited(chain: Chain, width: Int, bits: Int, definitions: Int) {
  require chain.end < definitions
  decreases max(bits, 0)
  claim 0 <= code_of(chain, width, bits) < doubled(definitions, bits)

  if bits > 0 { code_is_limited(chain, width, bits - 1, definitions) }
}

proof fn code_keeps_bits(chain: Chain, other: Chain, width: Int, bits: Int) {
  require code_of(chain, width, bits) == code_of(other, width, bits)
  decreases max(bits, 0)
  claim chain.end == other.end
  claim every number in 0..bits {
    has_numbered(chain, width, number) == has_numbered(other, width, number)
  }

  if bits > 0 { code_keeps_bits(chain, other, width, bits - 1) }
}

proof fn same_code_repeats(chain: Chain, other: Chain, width: Int) {
  require is_below(chain.graph.changes, width), is_below(other.graph.changes, width)
  require code_of(chain, width, change_count(width)) == code_of(other, width, change_count(width))
  claim repeats(chain, other)

  code_keeps_bits(chain, other, width, change_count(width))
  prove every change in other.graph.changes { chain.graph.changes.has(change) } by {
    numbers_differ(change, change, width)
  }
}

// With d definitions and n arguments, it's d * 2^(2 * n * n).
spec fn chain_limit(edges: [Edge]) -> Int {
  opaque
  doubled(definition_count(edges), change_count(argument_count(edges)))
}

proof fn chains_are_limited(edges: [Edge], chains: [Chain]) {
  require are_within(edges, chains), are_all_new(chains)
  claim chains.size <= chain_limit(edges)

  width = argument_count(edges)
  codes = chains.map(chain => code_of(chain, width, change_count(width)))
  prove every at in 0..chains.size { 0 <= codes[at] < chain_limit(edges) } by {
    code_is_limited(chains[at], width, change_count(width), definition_count(edges))
  }

  prove every later in 0..chains.size {
    every earlier in 0..later { codes[earlier] != codes[later] }
  } by {
    same_code_repeats(chains[later], chains[earlier], width)
  }

  pigeonhole_in_range(codes, code => code, 0, chain_limit(edges))
}
