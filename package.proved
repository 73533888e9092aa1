stet 20270105-b000e3838
source sha384:4064b53742242ce23345cfdfee0591127364739c64cf451fb1034fd76890bc33ee16006c64e6d6d33f76010625c7e64e
with graph

version 5
./checker/closure
  (its check supposed facts of unnamed instances)
  Closure.add owes ./checker/size_graph.SizeGraph
  Closure.chains#default
  Closure.has_weaker owes ./checker/size_graph.SizeGraph
  Closure.indexes#default
  Closure.is_waiting owes ./checker/size_graph.SizeGraph
  Closure.waiting#default
  all_cycles_descend owes ./checker/size_graph.SizeGraph
  any_step_is_described owes ./checker/size_graph.SizeGraph
  are_exact owes ./checker/size_graph.SizeGraph
  are_linked owes ./checker/size_graph.SizeGraph
  closure_rules_out_loops owes ./checker/size_graph.SizeGraph
  describes owes ./checker/size_graph.SizeGraph
  edges_from
  edges_of_last owes ./checker/closure.edges_of_last() owes ./checker/size_graph.SizeGraph
  find_cycle_through owes ./checker/closure.edges_of_last() owes ./checker/size_graph.SizeGraph
  goes_first
  has_edge owes ./checker/size_graph.SizeGraph
  has_extension owes ./checker/size_graph.SizeGraph
  is_complete owes ./checker/size_graph.SizeGraph
  is_described owes ./checker/size_graph.SizeGraph
  is_done owes ./checker/size_graph.SizeGraph
  is_exact owes ./checker/size_graph.SizeGraph
  is_extended owes ./checker/size_graph.SizeGraph
  is_undescending_cycle owes ./checker/size_graph.SizeGraph
  last_is_endless owes ./checker/size_graph.SizeGraph
  last_repeats_with owes ./checker/size_graph.SizeGraph
  route owes ./checker/size_graph.SizeGraph
  run_is_described owes ./checker/size_graph.SizeGraph
  stands_for owes ./checker/size_graph.SizeGraph
  states_along owes ./checker/size_graph.SizeGraph
  states_fit owes ./checker/size_graph.SizeGraph
  step_is_described owes ./checker/size_graph.SizeGraph
  visit_is_described owes ./checker/size_graph.SizeGraph
  weaker_is_extension owes ./checker/size_graph.SizeGraph
./checker/edge
  (its check supposed facts of unnamed instances)
  allows owes ./checker/size_graph.SizeGraph
  can_step owes ./checker/size_graph.SizeGraph
  has_loop owes ./checker/size_graph.SizeGraph
  is_endless owes ./checker/size_graph.SizeGraph
  is_loop owes ./checker/size_graph.SizeGraph
  no_loop_visits owes ./checker/size_graph.SizeGraph
  takes owes ./checker/size_graph.SizeGraph
./checker/graph_index
  (its check supposed facts of unnamed instances)
  GraphIndex.add
  GraphIndex.find_weaker
  GraphIndex.new
  Node.branches#default
  Node.id#default
./checker/groups
  (its check supposed facts of unnamed instances)
  are_grouped owes ./checker/size_graph.SizeGraph
  busiest_definition
  component_ranks owes ./checker/size_graph.SizeGraph owes graph/graph.Graph
  find_cycle owes ./checker/closure.edges_of_last() owes ./checker/size_graph.SizeGraph owes graph/graph.Graph
  loop_is_grouped owes ./checker/size_graph.SizeGraph
  loops_are_grouped owes ./checker/size_graph.SizeGraph
  loops_remain owes ./checker/size_graph.SizeGraph
  never_rises owes ./checker/size_graph.SizeGraph
  rank_at
  rank_falls owes ./checker/size_graph.SizeGraph
  recursive_groups owes ./checker/size_graph.SizeGraph owes graph/graph.Graph
./checker/size_graph
  (its check supposed facts of unnamed instances)
  SizeGraph.bounded_by owes ./checker/size_graph.SizeGraph
  SizeGraph.changes_from owes ./checker/size_graph.SizeGraph
  SizeGraph.descends owes ./checker/size_graph.SizeGraph
  SizeGraph.implies owes ./checker/size_graph.SizeGraph
  SizeGraph.implies_change owes ./checker/size_graph.SizeGraph
  SizeGraph.of owes ./checker/size_graph.SizeGraph
  SizeGraph.strength
  SizeGraph.then owes ./checker/size_graph.SizeGraph
  can_repeat
  entails
  follows_from
  is_at_least
  is_bounded
  is_by_caller
  is_joined
  joined
  joins_follow
  least_size
  least_sizes
  loses_nothing
  middle_fits
  needed_by
  obeys_by
  positions
  raised_except
  says_all
  says_as_much
  sort_key
  spread
  spread_fits
./laws
  (its check supposed facts of unnamed instances)
  Limit.and_then
  acceptance_rules_out_infinite_chains owes ./checker/size_graph.SizeGraph owes room for claim 2843083310069043588
  are_among
  cell_of
  closed_run_is_infinite_chain
  column_count
  comes_near
  fits_in_memory
  has_limit
  has_rise
  infinite_chain_stops_shrinking
  is_below
  is_limit
  is_natural
  is_near
  limit_exists
  limit_extends
  link_is_allowed
  link_of_repeated
  more_information_keeps_acceptance owes ./checker/size_graph.SizeGraph owes room for claim 1697692310191573884
  near_row_rises
  order_is_ignored owes ./checker/size_graph.SizeGraph owes room for claim 879973380367708629
  passes
  passes_any_floor
  repeats_nothing
  repetition_goes_on
  rise_is_no_shrinking
  rises
  row_has_bound
  says_no_less
  some_row_rises
  state_of
  verdict_is_exact owes ./checker/size_graph.SizeGraph owes room for claim 607550955989464400
./meaning
  (its check supposed facts of unnamed instances)
  Run.comes_back
  Run.is_closed
  Run.shrinks
  Sizes.at
  always_shrinks
  call_allows
  can_repeat_forever
  fits
  has_problem
  is_infinite_chain
  is_run_of
  leads_to
  makes
  obeys
./proved
  (its check supposed facts of unnamed instances)
  Item.name#cells
  Item.word_#cells
  accepted_numbers_stop owes ./checker/size_graph.SizeGraph owes room for claim 2843083310069043588
  accepted_records_stop owes ./checker/size_graph.SizeGraph owes room for claim 2843083310069043588
  accepted_texts_stop owes ./checker/size_graph.SizeGraph owes room for claim 2843083310069043588
  check_numbers owes ./checker/closure.edges_of_last() owes ./checker/size_graph.SizeGraph owes graph/graph.Graph
  check_records owes ./checker/closure.edges_of_last() owes ./checker/size_graph.SizeGraph owes graph/graph.Graph
  check_texts owes ./checker/closure.edges_of_last() owes ./checker/size_graph.SizeGraph owes graph/graph.Graph
  check_with_laws owes ./checker/closure.edges_of_last() owes ./checker/size_graph.SizeGraph owes graph/graph.Graph
./sizechange
  (its check supposed facts of unnamed instances)
  InvalidCall.text#meets#Shown
  Problem.name#cells
  Problem.word_#cells
  Relation.all
  Relation.name#cells
  Relation.word_#cells
  Verdict.name#cells
  Verdict.word_#cells
  are_edges_of owes ./checker/size_graph.SizeGraph
  check owes ./checker/closure.edges_of_last() owes ./checker/size_graph.SizeGraph owes graph/graph.Graph
  edge_of owes ./checker/size_graph.SizeGraph
  endless_edges_repeat owes ./checker/size_graph.SizeGraph
  is_edge_of owes ./checker/size_graph.SizeGraph
  is_selection
  loop_unless_shrinking owes ./checker/size_graph.SizeGraph
  no_larger
  no_loop_means_shrinking owes ./checker/size_graph.SizeGraph
  numbered
  run_is_named owes ./checker/size_graph.SizeGraph
  smaller
  step_is_numbered owes ./checker/size_graph.SizeGraph
