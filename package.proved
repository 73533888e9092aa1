stet 20270105-b000e3838
source sha384:82110e540f51093b7db03dc65bc45b553fb355b38e19091f831f1643f33279013dd5195aba6409e2924f3d7bc3d07cd0

version 5
./checker/budget
  (its check supposed facts of unnamed instances)
  Budget.covers
  Budget.is_after
  Budget.is_limited
  Budget.new
  Budget.new never panics
  Budget.spend
  Budget.spend never panics
./checker/closure
  (its check supposed facts of unnamed instances)
  Closure.add owes ./checker/closure.Closure owes ./checker/components.postorder() owes ./checker/components.rank_by_reach() owes ./checker/components.ranks() owes ./checker/graph_index.GraphIndex owes ./checker/size_graph.SizeGraph
  Closure.chains#default
  Closure.extended_count owes ./checker/closure.Closure owes ./checker/graph_index.GraphIndex owes ./checker/size_graph.SizeGraph
  Closure.has_weaker owes ./checker/closure.Closure owes ./checker/graph_index.GraphIndex owes ./checker/size_graph.SizeGraph
  Closure.indexes#default
  Closure.is_waiting owes ./checker/closure.Closure owes ./checker/graph_index.GraphIndex owes ./checker/size_graph.SizeGraph
  Closure.waiting#default
  all_cycles_descend owes ./checker/size_graph.SizeGraph
  any_step_is_described owes ./checker/size_graph.SizeGraph
  are_all_new owes ./checker/size_graph.SizeGraph
  are_exact owes ./checker/size_graph.SizeGraph
  are_indexed owes ./checker/graph_index.GraphIndex owes ./checker/size_graph.SizeGraph
  are_linked owes ./checker/size_graph.SizeGraph
  are_within owes ./checker/size_graph.SizeGraph
  argument_count owes ./checker/size_graph.SizeGraph
  by_caller owes ./checker/closure.by_caller() owes ./checker/size_graph.SizeGraph
  chain_limit owes ./checker/size_graph.SizeGraph
  chains_are_limited owes ./checker/size_graph.SizeGraph
  change_count
  closure_rules_out_loops owes ./checker/size_graph.SizeGraph
  code_is_limited owes ./checker/size_graph.SizeGraph
  code_keeps_bits owes ./checker/size_graph.SizeGraph
  code_of owes ./checker/size_graph.SizeGraph
  compose owes ./checker/size_graph.SizeGraph
  compose never panics owes ./checker/size_graph.SizeGraph
  definition_count owes ./checker/size_graph.SizeGraph
  describes owes ./checker/size_graph.SizeGraph
  doubled
  edges_from
  edges_of_last owes ./checker/closure.edges_of_last() owes ./checker/size_graph.SizeGraph
  find_cycle_through owes ./checker/closure.Closure owes ./checker/closure.by_caller() owes ./checker/closure.edges_of_last() owes ./checker/closure.find_cycle_through() owes ./checker/components.postorder() owes ./checker/components.rank_by_reach() owes ./checker/components.ranks() owes ./checker/graph_index.GraphIndex owes ./checker/size_graph.SizeGraph
  find_cycle_through never panics owes ./checker/closure.Closure owes ./checker/closure.by_caller() owes ./checker/closure.edges_of_last() owes ./checker/closure.find_cycle_through() owes ./checker/components.postorder() owes ./checker/components.rank_by_reach() owes ./checker/components.ranks() owes ./checker/graph_index.GraphIndex owes ./checker/size_graph.SizeGraph
  goes_first
  has_edge owes ./checker/size_graph.SizeGraph
  has_extension owes ./checker/size_graph.SizeGraph
  has_numbered owes ./checker/size_graph.SizeGraph
  is_below
  is_complete owes ./checker/size_graph.SizeGraph
  is_described owes ./checker/size_graph.SizeGraph
  is_done owes ./checker/size_graph.SizeGraph
  is_exact owes ./checker/size_graph.SizeGraph
  is_extended owes ./checker/size_graph.SizeGraph
  is_undescending_cycle owes ./checker/size_graph.SizeGraph
  last_is_endless owes ./checker/size_graph.SizeGraph
  last_repeats_with owes ./checker/size_graph.SizeGraph
  number_of
  numbers_differ
  repeats owes ./checker/size_graph.SizeGraph
  route owes ./checker/size_graph.SizeGraph
  run_is_described owes ./checker/size_graph.SizeGraph
  same_code_repeats owes ./checker/size_graph.SizeGraph
  stands_for owes ./checker/size_graph.SizeGraph
  states_along owes ./checker/size_graph.SizeGraph
  states_fit owes ./checker/size_graph.SizeGraph
  step_is_described owes ./checker/size_graph.SizeGraph
  visit_is_described owes ./checker/size_graph.SizeGraph
  weaker_is_extension owes ./checker/size_graph.SizeGraph
  width_of
./checker/components
  (its check supposed facts of unnamed instances)
  Blocks.are_nested
  Blocks.fit
  Blocks.is_block
  Blocks.start
  Visit.name#cells
  Visit.word_#cells
  are_between
  are_pending
  are_sources
  are_targets
  is_graph
  node_of
  node_reaches_root
  path_stays_in_block
  postorder owes ./checker/components.postorder()
  rank_by_reach owes ./checker/components.rank_by_reach()
  ranks owes ./checker/components.postorder() owes ./checker/components.rank_by_reach() owes ./checker/components.ranks()
  ranks never panics owes ./checker/components.postorder() owes ./checker/components.rank_by_reach() owes ./checker/components.ranks()
  ranks_are_connected
./checker/detours
  (its check supposed facts of unnamed instances)
  Remainder.cut_at owes ./checker/components.postorder() owes ./checker/components.rank_by_reach() owes ./checker/components.ranks() owes ./checker/detours.Remainder.cut_at() owes ./checker/detours.Remainder.try_split() owes ./checker/size_graph.SizeGraph owes ./checker/stretches.Stretches owes ./checker/stretches.Stretches.between()
  Remainder.is_of owes ./checker/size_graph.SizeGraph
  Remainder.is_whole
  Remainder.kept#default
  Remainder.kept_graph#default
  Remainder.kept_graphs
  Remainder.try_split owes ./checker/components.postorder() owes ./checker/components.rank_by_reach() owes ./checker/components.ranks() owes ./checker/detours.Remainder.try_split() owes ./checker/size_graph.SizeGraph owes ./checker/stretches.Stretches owes ./checker/stretches.Stretches.between()
  are_blocks_of owes ./checker/size_graph.SizeGraph owes ./checker/stretches.Stretches
  endless_is_ring owes ./checker/size_graph.SizeGraph
  graphs_of owes ./checker/size_graph.SizeGraph
  inside_repeats owes ./checker/size_graph.SizeGraph
  is_repeating_ring owes ./checker/size_graph.SizeGraph
  is_ring owes ./checker/size_graph.SizeGraph
  is_split owes ./checker/size_graph.SizeGraph
  lap_turns owes ./checker/size_graph.SizeGraph
  leave_out owes ./checker/components.postorder() owes ./checker/components.rank_by_reach() owes ./checker/components.ranks() owes ./checker/detours.Remainder.cut_at() owes ./checker/detours.Remainder.try_split() owes ./checker/detours.leave_out() owes ./checker/detours.positions_by_caller() owes ./checker/detours.shortened() owes ./checker/size_graph.SizeGraph owes ./checker/stretches.Stretches owes ./checker/stretches.Stretches.between()
  leave_out never panics owes ./checker/components.postorder() owes ./checker/components.rank_by_reach() owes ./checker/components.ranks() owes ./checker/detours.Remainder.cut_at() owes ./checker/detours.Remainder.try_split() owes ./checker/detours.leave_out() owes ./checker/detours.positions_by_caller() owes ./checker/detours.shortened() owes ./checker/size_graph.SizeGraph owes ./checker/stretches.Stretches owes ./checker/stretches.Stretches.between()
  needs_both owes ./checker/size_graph.SizeGraph
  needs_every_detour owes ./checker/size_graph.SizeGraph
  needs_those_before owes ./checker/size_graph.SizeGraph
  outside_repeats owes ./checker/size_graph.SizeGraph
  positions_by_caller owes ./checker/detours.positions_by_caller() owes ./checker/size_graph.SizeGraph
  ring_is_endless owes ./checker/size_graph.SizeGraph
  shortened owes ./checker/components.postorder() owes ./checker/components.rank_by_reach() owes ./checker/components.ranks() owes ./checker/detours.Remainder.cut_at() owes ./checker/detours.Remainder.try_split() owes ./checker/detours.positions_by_caller() owes ./checker/detours.shortened() owes ./checker/size_graph.SizeGraph owes ./checker/stretches.Stretches owes ./checker/stretches.Stretches.between()
  split_slides owes ./checker/size_graph.SizeGraph
./checker/edge
  (its check supposed facts of unnamed instances)
  all_follow owes ./checker/size_graph.SizeGraph
  allows owes ./checker/size_graph.SizeGraph
  always_has_measure owes ./checker/size_graph.SizeGraph
  are_ids owes ./checker/size_graph.SizeGraph
  can_step owes ./checker/size_graph.SizeGraph
  follows owes ./checker/size_graph.SizeGraph
  has_loop owes ./checker/size_graph.SizeGraph
  has_measure owes ./checker/size_graph.SizeGraph
  is_endless owes ./checker/size_graph.SizeGraph
  is_loop owes ./checker/size_graph.SizeGraph
  is_measure owes ./checker/size_graph.SizeGraph
  no_loop_visits owes ./checker/size_graph.SizeGraph
  takes owes ./checker/size_graph.SizeGraph
./checker/graph_index
  (its check supposed facts of unnamed instances)
  GraphIndex.add owes ./checker/graph_index.GraphIndex owes ./checker/size_graph.SizeGraph
  GraphIndex.add never panics owes ./checker/graph_index.GraphIndex owes ./checker/size_graph.SizeGraph
  GraphIndex.find_weaker owes ./checker/graph_index.GraphIndex owes ./checker/size_graph.SizeGraph
  GraphIndex.find_weaker never panics owes ./checker/graph_index.GraphIndex owes ./checker/size_graph.SizeGraph
  GraphIndex.new owes ./checker/graph_index.GraphIndex owes ./checker/size_graph.SizeGraph
  GraphIndex.new never panics owes ./checker/graph_index.GraphIndex owes ./checker/size_graph.SizeGraph
  Node.branches#default
  are_entries_of owes ./checker/size_graph.SizeGraph
  begin_alike
  every_weaker_is_reached owes ./checker/size_graph.SizeGraph
  has_parent owes ./checker/size_graph.SizeGraph
  implies_first owes ./checker/size_graph.SizeGraph
  is_reached owes ./checker/size_graph.SizeGraph
  is_trie owes ./checker/size_graph.SizeGraph
  leads_to owes ./checker/size_graph.SizeGraph
  leads_to_weaker owes ./checker/size_graph.SizeGraph
  root_leads_to_weaker owes ./checker/size_graph.SizeGraph
  shared_count
  size_below owes ./checker/size_graph.SizeGraph
  subtree_size owes ./checker/size_graph.SizeGraph
./checker/groups
  (its check supposed facts of unnamed instances)
  Stage.all
  Stage.name#cells
  Stage.word_#cells
  are_arrows_of owes ./checker/size_graph.SizeGraph
  are_grouped owes ./checker/size_graph.SizeGraph
  are_ranked owes ./checker/size_graph.SizeGraph
  busiest_definition owes ./checker/groups.busiest_definition() owes ./checker/size_graph.SizeGraph
  caller_rank owes ./checker/size_graph.SizeGraph
  component_ranks owes ./checker/components.postorder() owes ./checker/components.rank_by_reach() owes ./checker/components.ranks() owes ./checker/groups.component_ranks() owes ./checker/size_graph.SizeGraph
  edge_count
  find_cycle owes ./checker/closure.Closure owes ./checker/closure.by_caller() owes ./checker/closure.edges_of_last() owes ./checker/closure.find_cycle_through() owes ./checker/components.postorder() owes ./checker/components.rank_by_reach() owes ./checker/components.ranks() owes ./checker/graph_index.GraphIndex owes ./checker/groups.busiest_definition() owes ./checker/groups.component_ranks() owes ./checker/groups.find_cycle() owes ./checker/groups.is_nearly_all() owes ./checker/groups.recursive_groups() owes ./checker/groups.remaining_edges() owes ./checker/groups.rounds_for() owes ./checker/narrowing.Network.meet() owes ./checker/narrowing.Network.narrowed() owes ./checker/narrowing.Network.new() owes ./checker/narrowing.Network.peel() owes ./checker/narrowing.Network.region_around() owes ./checker/narrowing.Network.remove() owes ./checker/narrowing.Network.ruled_out_in() owes ./checker/narrowing.Network.ruled_out_near() owes ./checker/narrowing.Network.seeded() owes ./checker/narrowing.Network.shrinking_edges() owes ./checker/narrowing.Network.shrinking_edges_in() owes ./checker/narrowing.Network.start_over() owes ./checker/narrowing.Network.step_of() owes ./checker/narrowing.Network.try_edge() owes ./checker/narrowing.Network.widen() owes ./checker/narrowing.agree() owes ./checker/narrowing.one_way_edges() owes ./checker/narrowing.remaining_after_trying() owes ./checker/narrowing.remaining_by_narrowing() owes ./checker/size_graph.SizeGraph owes ./checker/tracing.remaining_by_tracing() owes ./checker/tracing.traced_back()
  find_cycle never panics owes ./checker/closure.Closure owes ./checker/closure.by_caller() owes ./checker/closure.edges_of_last() owes ./checker/closure.find_cycle_through() owes ./checker/components.postorder() owes ./checker/components.rank_by_reach() owes ./checker/components.ranks() owes ./checker/graph_index.GraphIndex owes ./checker/groups.busiest_definition() owes ./checker/groups.component_ranks() owes ./checker/groups.find_cycle() owes ./checker/groups.is_nearly_all() owes ./checker/groups.recursive_groups() owes ./checker/groups.remaining_edges() owes ./checker/groups.rounds_for() owes ./checker/narrowing.Network.meet() owes ./checker/narrowing.Network.narrowed() owes ./checker/narrowing.Network.new() owes ./checker/narrowing.Network.peel() owes ./checker/narrowing.Network.region_around() owes ./checker/narrowing.Network.remove() owes ./checker/narrowing.Network.ruled_out_in() owes ./checker/narrowing.Network.ruled_out_near() owes ./checker/narrowing.Network.seeded() owes ./checker/narrowing.Network.shrinking_edges() owes ./checker/narrowing.Network.shrinking_edges_in() owes ./checker/narrowing.Network.start_over() owes ./checker/narrowing.Network.step_of() owes ./checker/narrowing.Network.try_edge() owes ./checker/narrowing.Network.widen() owes ./checker/narrowing.agree() owes ./checker/narrowing.one_way_edges() owes ./checker/narrowing.remaining_after_trying() owes ./checker/narrowing.remaining_by_narrowing() owes ./checker/size_graph.SizeGraph owes ./checker/tracing.remaining_by_tracing() owes ./checker/tracing.traced_back()
  groups_share_out owes ./checker/size_graph.SizeGraph
  is_nearly_all owes ./checker/groups.is_nearly_all()
  loop_is_grouped owes ./checker/size_graph.SizeGraph
  loops_are_grouped owes ./checker/size_graph.SizeGraph
  loops_avoid_start owes ./checker/size_graph.SizeGraph
  many_definitions
  rank_at
  recursive_groups owes ./checker/components.postorder() owes ./checker/components.rank_by_reach() owes ./checker/components.ranks() owes ./checker/groups.component_ranks() owes ./checker/groups.recursive_groups() owes ./checker/size_graph.SizeGraph
  remaining_edges owes ./checker/components.postorder() owes ./checker/components.rank_by_reach() owes ./checker/components.ranks() owes ./checker/groups.remaining_edges() owes ./checker/narrowing.Network.meet() owes ./checker/narrowing.Network.narrowed() owes ./checker/narrowing.Network.new() owes ./checker/narrowing.Network.peel() owes ./checker/narrowing.Network.region_around() owes ./checker/narrowing.Network.remove() owes ./checker/narrowing.Network.ruled_out_in() owes ./checker/narrowing.Network.ruled_out_near() owes ./checker/narrowing.Network.seeded() owes ./checker/narrowing.Network.shrinking_edges() owes ./checker/narrowing.Network.shrinking_edges_in() owes ./checker/narrowing.Network.start_over() owes ./checker/narrowing.Network.step_of() owes ./checker/narrowing.Network.try_edge() owes ./checker/narrowing.Network.widen() owes ./checker/narrowing.agree() owes ./checker/narrowing.one_way_edges() owes ./checker/narrowing.remaining_after_trying() owes ./checker/narrowing.remaining_by_narrowing() owes ./checker/size_graph.SizeGraph owes ./checker/tracing.remaining_by_tracing() owes ./checker/tracing.traced_back()
  rounds_for owes ./checker/components.postorder() owes ./checker/components.rank_by_reach() owes ./checker/components.ranks() owes ./checker/groups.component_ranks() owes ./checker/groups.is_nearly_all() owes ./checker/groups.recursive_groups() owes ./checker/groups.rounds_for() owes ./checker/size_graph.SizeGraph
  waiting_count
./checker/lap
  (its check supposed facts of unnamed instances)
  Lap.repeats owes ./checker/size_graph.SizeGraph
  are_real owes ./checker/size_graph.SizeGraph
  can_repeat owes ./checker/size_graph.SizeGraph
  descends owes ./checker/components.postorder() owes ./checker/components.rank_by_reach() owes ./checker/components.ranks() owes ./checker/size_graph.SizeGraph
  descends never panics owes ./checker/components.postorder() owes ./checker/components.rank_by_reach() owes ./checker/components.ranks() owes ./checker/size_graph.SizeGraph
  ranked
  ranks_decide owes ./checker/size_graph.SizeGraph
  size_falls
  size_of
./checker/loops
  (its check supposed facts of unnamed instances)
  are_ruled_out owes ./checker/size_graph.SizeGraph
  falling_edge_is_ruled_out owes ./checker/size_graph.SizeGraph
  is_ruled_out owes ./checker/size_graph.SizeGraph
  later_is_no_higher owes ./checker/size_graph.SizeGraph
  loop_is_level owes ./checker/size_graph.SizeGraph
  loops_remain owes ./checker/size_graph.SizeGraph
  lowers owes ./checker/size_graph.SizeGraph
  never_rises owes ./checker/size_graph.SizeGraph
./checker/narrowing
  (its check supposed facts of unnamed instances)
  Allowance.has_room_for
  Allowance.is_used_up
  Allowance.spent#default
  Network.edges_at owes ./checker/size_graph.SizeGraph
  Network.edges_in owes ./checker/size_graph.SizeGraph
  Network.is_of owes ./checker/size_graph.SizeGraph
  Network.meet owes ./checker/narrowing.Network.meet() owes ./checker/narrowing.Network.narrowed() owes ./checker/narrowing.Network.step_of() owes ./checker/size_graph.SizeGraph owes room for claim 3367799981114365246
  Network.narrowed owes ./checker/narrowing.Network.narrowed() owes ./checker/narrowing.Network.step_of() owes ./checker/size_graph.SizeGraph owes room for claim 3833739638945463112
  Network.new owes ./checker/narrowing.Network.new() owes ./checker/narrowing.agree() owes ./checker/size_graph.SizeGraph
  Network.peel owes ./checker/components.postorder() owes ./checker/components.rank_by_reach() owes ./checker/components.ranks() owes ./checker/narrowing.Network.meet() owes ./checker/narrowing.Network.narrowed() owes ./checker/narrowing.Network.peel() owes ./checker/narrowing.Network.region_around() owes ./checker/narrowing.Network.remove() owes ./checker/narrowing.Network.ruled_out_in() owes ./checker/narrowing.Network.ruled_out_near() owes ./checker/narrowing.Network.shrinking_edges_in() owes ./checker/narrowing.Network.start_over() owes ./checker/narrowing.Network.step_of() owes ./checker/narrowing.Network.try_edge() owes ./checker/narrowing.Network.widen() owes ./checker/narrowing.agree() owes ./checker/narrowing.one_way_edges() owes ./checker/size_graph.SizeGraph owes room for claim 4406670045209644630
  Network.region_around owes ./checker/narrowing.Network.region_around()
  Network.remove owes ./checker/narrowing.Network.remove() owes ./checker/size_graph.SizeGraph owes room for claim 1495743331945696132
  Network.ruled_out_in owes ./checker/components.postorder() owes ./checker/components.rank_by_reach() owes ./checker/components.ranks() owes ./checker/narrowing.Network.meet() owes ./checker/narrowing.Network.narrowed() owes ./checker/narrowing.Network.ruled_out_in() owes ./checker/narrowing.Network.shrinking_edges_in() owes ./checker/narrowing.Network.step_of() owes ./checker/narrowing.Network.try_edge() owes ./checker/narrowing.Network.widen() owes ./checker/narrowing.agree() owes ./checker/narrowing.one_way_edges() owes ./checker/size_graph.SizeGraph owes room for claim 1793216939565288116
  Network.ruled_out_near owes ./checker/components.postorder() owes ./checker/components.rank_by_reach() owes ./checker/components.ranks() owes ./checker/narrowing.Network.meet() owes ./checker/narrowing.Network.narrowed() owes ./checker/narrowing.Network.region_around() owes ./checker/narrowing.Network.ruled_out_in() owes ./checker/narrowing.Network.ruled_out_near() owes ./checker/narrowing.Network.shrinking_edges_in() owes ./checker/narrowing.Network.step_of() owes ./checker/narrowing.Network.try_edge() owes ./checker/narrowing.Network.widen() owes ./checker/narrowing.agree() owes ./checker/narrowing.one_way_edges() owes ./checker/size_graph.SizeGraph owes room for claim 4222453208324963694
  Network.seeded owes ./checker/narrowing.Network.narrowed() owes ./checker/narrowing.Network.seeded() owes ./checker/narrowing.Network.step_of() owes ./checker/size_graph.SizeGraph owes room for claim 3790324056867854858
  Network.shrinking_edges owes ./checker/narrowing.Network.meet() owes ./checker/narrowing.Network.narrowed() owes ./checker/narrowing.Network.shrinking_edges() owes ./checker/narrowing.Network.step_of() owes ./checker/narrowing.Network.try_edge() owes ./checker/size_graph.SizeGraph owes room for claim 384837634949693115
  Network.shrinking_edges_in owes ./checker/narrowing.Network.meet() owes ./checker/narrowing.Network.narrowed() owes ./checker/narrowing.Network.shrinking_edges_in() owes ./checker/narrowing.Network.step_of() owes ./checker/narrowing.Network.try_edge() owes ./checker/size_graph.SizeGraph owes room for claim 384837634949693115
  Network.start_over owes ./checker/narrowing.Network.meet() owes ./checker/narrowing.Network.narrowed() owes ./checker/narrowing.Network.region_around() owes ./checker/narrowing.Network.start_over() owes ./checker/narrowing.Network.step_of() owes ./checker/size_graph.SizeGraph owes room for claim 1133443951487080088 owes room for claim 2481720232109910253
  Network.step_of owes ./checker/narrowing.Network.step_of() owes ./checker/size_graph.SizeGraph
  Network.try_edge owes ./checker/narrowing.Network.meet() owes ./checker/narrowing.Network.narrowed() owes ./checker/narrowing.Network.step_of() owes ./checker/narrowing.Network.try_edge() owes ./checker/size_graph.SizeGraph owes room for claim 4115188243903113538
  Network.widen owes ./checker/narrowing.Network.narrowed() owes ./checker/narrowing.Network.step_of() owes ./checker/narrowing.Network.widen() owes ./checker/size_graph.SizeGraph owes room for claim 532934282021906687
  Scope.name#cells
  Scope.word_#cells
  Step.name#cells
  Step.word_#cells
  agree owes ./checker/narrowing.agree() owes ./checker/size_graph.SizeGraph
  agreeing owes ./checker/size_graph.SizeGraph
  agrees
  all_spare owes ./checker/size_graph.SizeGraph
  are_near owes ./checker/size_graph.SizeGraph
  are_parts owes ./checker/size_graph.SizeGraph
  are_settled_except owes ./checker/size_graph.SizeGraph
  argument_count
  chosen
  contains
  demanded_of
  edge_lowers owes ./checker/size_graph.SizeGraph
  ends_of
  fewer_are_unchanged owes room for claim 2319445559076416533 owes room for claim 267082241454906818
  gains_little
  gains_little never panics
  has_picked
  has_picked_changes owes ./checker/size_graph.SizeGraph
  is_link
  is_listed
  is_narrower
  is_part_of owes ./checker/size_graph.SizeGraph
  is_settled owes ./checker/size_graph.SizeGraph
  keeps owes ./checker/size_graph.SizeGraph
  largest
  leads_into
  links_of owes ./checker/size_graph.SizeGraph
  measured
  meets owes ./checker/size_graph.SizeGraph
  most_choices
  never_grows owes ./checker/size_graph.SizeGraph
  next_step owes ./checker/size_graph.SizeGraph
  node_of
  none_grows owes ./checker/size_graph.SizeGraph
  one_way_edges owes ./checker/components.postorder() owes ./checker/components.rank_by_reach() owes ./checker/components.ranks() owes ./checker/narrowing.one_way_edges() owes ./checker/size_graph.SizeGraph
  overwrite
  passes_on owes ./checker/size_graph.SizeGraph
  push_all
  rank_of
  reach
  region_share
  remaining_after_trying owes ./checker/components.postorder() owes ./checker/components.rank_by_reach() owes ./checker/components.ranks() owes ./checker/narrowing.Network.meet() owes ./checker/narrowing.Network.narrowed() owes ./checker/narrowing.Network.new() owes ./checker/narrowing.Network.peel() owes ./checker/narrowing.Network.region_around() owes ./checker/narrowing.Network.remove() owes ./checker/narrowing.Network.ruled_out_in() owes ./checker/narrowing.Network.ruled_out_near() owes ./checker/narrowing.Network.seeded() owes ./checker/narrowing.Network.shrinking_edges() owes ./checker/narrowing.Network.shrinking_edges_in() owes ./checker/narrowing.Network.start_over() owes ./checker/narrowing.Network.step_of() owes ./checker/narrowing.Network.try_edge() owes ./checker/narrowing.Network.widen() owes ./checker/narrowing.agree() owes ./checker/narrowing.one_way_edges() owes ./checker/narrowing.remaining_after_trying() owes ./checker/size_graph.SizeGraph
  remaining_by_narrowing owes ./checker/components.postorder() owes ./checker/components.rank_by_reach() owes ./checker/components.ranks() owes ./checker/narrowing.Network.meet() owes ./checker/narrowing.Network.narrowed() owes ./checker/narrowing.Network.new() owes ./checker/narrowing.Network.peel() owes ./checker/narrowing.Network.region_around() owes ./checker/narrowing.Network.remove() owes ./checker/narrowing.Network.ruled_out_in() owes ./checker/narrowing.Network.ruled_out_near() owes ./checker/narrowing.Network.seeded() owes ./checker/narrowing.Network.shrinking_edges() owes ./checker/narrowing.Network.shrinking_edges_in() owes ./checker/narrowing.Network.start_over() owes ./checker/narrowing.Network.step_of() owes ./checker/narrowing.Network.try_edge() owes ./checker/narrowing.Network.widen() owes ./checker/narrowing.agree() owes ./checker/narrowing.one_way_edges() owes ./checker/narrowing.remaining_after_trying() owes ./checker/narrowing.remaining_by_narrowing() owes ./checker/size_graph.SizeGraph
  remaining_by_narrowing never panics owes ./checker/components.postorder() owes ./checker/components.rank_by_reach() owes ./checker/components.ranks() owes ./checker/narrowing.Network.meet() owes ./checker/narrowing.Network.narrowed() owes ./checker/narrowing.Network.new() owes ./checker/narrowing.Network.peel() owes ./checker/narrowing.Network.region_around() owes ./checker/narrowing.Network.remove() owes ./checker/narrowing.Network.ruled_out_in() owes ./checker/narrowing.Network.ruled_out_near() owes ./checker/narrowing.Network.seeded() owes ./checker/narrowing.Network.shrinking_edges() owes ./checker/narrowing.Network.shrinking_edges_in() owes ./checker/narrowing.Network.start_over() owes ./checker/narrowing.Network.step_of() owes ./checker/narrowing.Network.try_edge() owes ./checker/narrowing.Network.widen() owes ./checker/narrowing.agree() owes ./checker/narrowing.one_way_edges() owes ./checker/narrowing.remaining_after_trying() owes ./checker/narrowing.remaining_by_narrowing() owes ./checker/size_graph.SizeGraph
  reward
  slow_rate
  spares
  starting_room
  starting_share
  strict_edge_is_ruled_out owes ./checker/size_graph.SizeGraph
  subset_is_smaller
  unchanged_count
./checker/partition
  (its check supposed facts of unnamed instances)
  Partition.follows
  Partition.group_of
  Partition.is_seated
  Partition.of owes ./checker/components.postorder() owes ./checker/components.rank_by_reach() owes ./checker/components.ranks() owes ./checker/partition.Partition.of() owes ./checker/partition.seated() owes ./checker/schedule.places()
  Partition.of never panics owes ./checker/components.postorder() owes ./checker/components.rank_by_reach() owes ./checker/components.ranks() owes ./checker/partition.Partition.of() owes ./checker/partition.seated() owes ./checker/schedule.places()
  is_rising
  seated owes ./checker/partition.seated()
./checker/paths
  (its check supposed facts of unnamed instances)
  Path.joins
  arrow_reaches
  reaches
  reaches_itself
  reaches_through
./checker/schedule
  (its check supposed facts of unnamed instances)
  are_awaited
  are_downhill
  are_kept
  are_unplaced
  is_lower
  places owes ./checker/schedule.places()
  places never panics owes ./checker/schedule.places()
  some_node_is_ready
  ties_go_lower
./checker/search
  (its check supposed facts of unnamed instances)
  are_all_ids owes ./checker/size_graph.SizeGraph
  find_cycle owes ./checker/closure.Closure owes ./checker/closure.by_caller() owes ./checker/closure.edges_of_last() owes ./checker/closure.find_cycle_through() owes ./checker/components.postorder() owes ./checker/components.rank_by_reach() owes ./checker/components.ranks() owes ./checker/detours.Remainder.cut_at() owes ./checker/detours.Remainder.try_split() owes ./checker/detours.leave_out() owes ./checker/detours.positions_by_caller() owes ./checker/detours.shortened() owes ./checker/graph_index.GraphIndex owes ./checker/groups.busiest_definition() owes ./checker/groups.component_ranks() owes ./checker/groups.find_cycle() owes ./checker/groups.is_nearly_all() owes ./checker/groups.recursive_groups() owes ./checker/groups.remaining_edges() owes ./checker/groups.rounds_for() owes ./checker/narrowing.Network.meet() owes ./checker/narrowing.Network.narrowed() owes ./checker/narrowing.Network.new() owes ./checker/narrowing.Network.peel() owes ./checker/narrowing.Network.region_around() owes ./checker/narrowing.Network.remove() owes ./checker/narrowing.Network.ruled_out_in() owes ./checker/narrowing.Network.ruled_out_near() owes ./checker/narrowing.Network.seeded() owes ./checker/narrowing.Network.shrinking_edges() owes ./checker/narrowing.Network.shrinking_edges_in() owes ./checker/narrowing.Network.start_over() owes ./checker/narrowing.Network.step_of() owes ./checker/narrowing.Network.try_edge() owes ./checker/narrowing.Network.widen() owes ./checker/narrowing.agree() owes ./checker/narrowing.one_way_edges() owes ./checker/narrowing.remaining_after_trying() owes ./checker/narrowing.remaining_by_narrowing() owes ./checker/size_graph.SizeGraph owes ./checker/stretches.Stretches owes ./checker/stretches.Stretches.between() owes ./checker/tracing.remaining_by_tracing() owes ./checker/tracing.traced_back()
  find_cycle never panics owes ./checker/closure.Closure owes ./checker/closure.by_caller() owes ./checker/closure.edges_of_last() owes ./checker/closure.find_cycle_through() owes ./checker/components.postorder() owes ./checker/components.rank_by_reach() owes ./checker/components.ranks() owes ./checker/detours.Remainder.cut_at() owes ./checker/detours.Remainder.try_split() owes ./checker/detours.leave_out() owes ./checker/detours.positions_by_caller() owes ./checker/detours.shortened() owes ./checker/graph_index.GraphIndex owes ./checker/groups.busiest_definition() owes ./checker/groups.component_ranks() owes ./checker/groups.find_cycle() owes ./checker/groups.is_nearly_all() owes ./checker/groups.recursive_groups() owes ./checker/groups.remaining_edges() owes ./checker/groups.rounds_for() owes ./checker/narrowing.Network.meet() owes ./checker/narrowing.Network.narrowed() owes ./checker/narrowing.Network.new() owes ./checker/narrowing.Network.peel() owes ./checker/narrowing.Network.region_around() owes ./checker/narrowing.Network.remove() owes ./checker/narrowing.Network.ruled_out_in() owes ./checker/narrowing.Network.ruled_out_near() owes ./checker/narrowing.Network.seeded() owes ./checker/narrowing.Network.shrinking_edges() owes ./checker/narrowing.Network.shrinking_edges_in() owes ./checker/narrowing.Network.start_over() owes ./checker/narrowing.Network.step_of() owes ./checker/narrowing.Network.try_edge() owes ./checker/narrowing.Network.widen() owes ./checker/narrowing.agree() owes ./checker/narrowing.one_way_edges() owes ./checker/narrowing.remaining_after_trying() owes ./checker/narrowing.remaining_by_narrowing() owes ./checker/size_graph.SizeGraph owes ./checker/stretches.Stretches owes ./checker/stretches.Stretches.between() owes ./checker/tracing.remaining_by_tracing() owes ./checker/tracing.traced_back()
  find_cycle_within owes ./checker/closure.Closure owes ./checker/closure.by_caller() owes ./checker/closure.edges_of_last() owes ./checker/closure.find_cycle_through() owes ./checker/components.postorder() owes ./checker/components.rank_by_reach() owes ./checker/components.ranks() owes ./checker/detours.Remainder.cut_at() owes ./checker/detours.Remainder.try_split() owes ./checker/detours.leave_out() owes ./checker/detours.positions_by_caller() owes ./checker/detours.shortened() owes ./checker/graph_index.GraphIndex owes ./checker/groups.busiest_definition() owes ./checker/groups.component_ranks() owes ./checker/groups.find_cycle() owes ./checker/groups.is_nearly_all() owes ./checker/groups.recursive_groups() owes ./checker/groups.remaining_edges() owes ./checker/groups.rounds_for() owes ./checker/narrowing.Network.meet() owes ./checker/narrowing.Network.narrowed() owes ./checker/narrowing.Network.new() owes ./checker/narrowing.Network.peel() owes ./checker/narrowing.Network.region_around() owes ./checker/narrowing.Network.remove() owes ./checker/narrowing.Network.ruled_out_in() owes ./checker/narrowing.Network.ruled_out_near() owes ./checker/narrowing.Network.seeded() owes ./checker/narrowing.Network.shrinking_edges() owes ./checker/narrowing.Network.shrinking_edges_in() owes ./checker/narrowing.Network.start_over() owes ./checker/narrowing.Network.step_of() owes ./checker/narrowing.Network.try_edge() owes ./checker/narrowing.Network.widen() owes ./checker/narrowing.agree() owes ./checker/narrowing.one_way_edges() owes ./checker/narrowing.remaining_after_trying() owes ./checker/narrowing.remaining_by_narrowing() owes ./checker/size_graph.SizeGraph owes ./checker/stretches.Stretches owes ./checker/stretches.Stretches.between() owes ./checker/tracing.remaining_by_tracing() owes ./checker/tracing.traced_back()
  find_cycle_within never panics owes ./checker/closure.Closure owes ./checker/closure.by_caller() owes ./checker/closure.edges_of_last() owes ./checker/closure.find_cycle_through() owes ./checker/components.postorder() owes ./checker/components.rank_by_reach() owes ./checker/components.ranks() owes ./checker/detours.Remainder.cut_at() owes ./checker/detours.Remainder.try_split() owes ./checker/detours.leave_out() owes ./checker/detours.positions_by_caller() owes ./checker/detours.shortened() owes ./checker/graph_index.GraphIndex owes ./checker/groups.busiest_definition() owes ./checker/groups.component_ranks() owes ./checker/groups.find_cycle() owes ./checker/groups.is_nearly_all() owes ./checker/groups.recursive_groups() owes ./checker/groups.remaining_edges() owes ./checker/groups.rounds_for() owes ./checker/narrowing.Network.meet() owes ./checker/narrowing.Network.narrowed() owes ./checker/narrowing.Network.new() owes ./checker/narrowing.Network.peel() owes ./checker/narrowing.Network.region_around() owes ./checker/narrowing.Network.remove() owes ./checker/narrowing.Network.ruled_out_in() owes ./checker/narrowing.Network.ruled_out_near() owes ./checker/narrowing.Network.seeded() owes ./checker/narrowing.Network.shrinking_edges() owes ./checker/narrowing.Network.shrinking_edges_in() owes ./checker/narrowing.Network.start_over() owes ./checker/narrowing.Network.step_of() owes ./checker/narrowing.Network.try_edge() owes ./checker/narrowing.Network.widen() owes ./checker/narrowing.agree() owes ./checker/narrowing.one_way_edges() owes ./checker/narrowing.remaining_after_trying() owes ./checker/narrowing.remaining_by_narrowing() owes ./checker/size_graph.SizeGraph owes ./checker/stretches.Stretches owes ./checker/stretches.Stretches.between() owes ./checker/tracing.remaining_by_tracing() owes ./checker/tracing.traced_back()
  is_plainest owes ./checker/size_graph.SizeGraph
  is_true_of owes ./checker/size_graph.SizeGraph
  lone_loop_is_endless owes ./checker/size_graph.SizeGraph
  loops_alone owes ./checker/size_graph.SizeGraph
  needs_no_search owes ./checker/size_graph.SizeGraph
./checker/size_graph
  (its check supposed facts of unnamed instances)
  SizeGraph.changes_from owes ./checker/size_graph.SizeGraph
  SizeGraph.changes_from never panics owes ./checker/size_graph.SizeGraph
  SizeGraph.descends owes ./checker/components.postorder() owes ./checker/components.rank_by_reach() owes ./checker/components.ranks() owes ./checker/size_graph.SizeGraph
  SizeGraph.descends never panics owes ./checker/components.postorder() owes ./checker/components.rank_by_reach() owes ./checker/components.ranks() owes ./checker/size_graph.SizeGraph
  SizeGraph.filter owes ./checker/size_graph.SizeGraph
  SizeGraph.implied_until owes ./checker/size_graph.SizeGraph
  SizeGraph.implied_until never panics owes ./checker/size_graph.SizeGraph
  SizeGraph.implies_change owes ./checker/size_graph.SizeGraph
  SizeGraph.implies_change never panics owes ./checker/size_graph.SizeGraph
  SizeGraph.of owes ./checker/size_graph.SizeGraph
  SizeGraph.of never panics owes ./checker/size_graph.SizeGraph
  SizeGraph.source_of
  SizeGraph.source_of never panics
  SizeGraph.strength
  SizeGraph.strength never panics
  SizeGraph.then owes ./checker/size_graph.SizeGraph
  SizeGraph.then never panics owes ./checker/size_graph.SizeGraph
  can_repeat
  entails
  follows_from
  has_joins
  is_at_least
  is_before
  is_joined
  is_sorted
  joined
  lap_of_one owes ./checker/size_graph.SizeGraph
  least_size
  least_sizes
  loses_nothing
  middle_fits
  most_slots
  needed_by
  obeys_by
  positions
  says_all
  says_as_much
  sort_key
  spread
  spread_fits
./checker/stretches
  (its check supposed facts of unnamed instances)
  Stretches.between owes ./checker/size_graph.SizeGraph owes ./checker/stretches.Stretches owes ./checker/stretches.Stretches.between()
  Stretches.between never panics owes ./checker/size_graph.SizeGraph owes ./checker/stretches.Stretches owes ./checker/stretches.Stretches.between()
  Stretches.of owes ./checker/size_graph.SizeGraph owes ./checker/stretches.Stretches owes ./checker/stretches.Stretches.between()
  Stretches.of never panics owes ./checker/size_graph.SizeGraph owes ./checker/stretches.Stretches owes ./checker/stretches.Stretches.between()
  both_stand_for owes ./checker/size_graph.SizeGraph
  condensed owes ./checker/size_graph.SizeGraph
  condensed never panics owes ./checker/size_graph.SizeGraph
  halves_repeat owes ./checker/size_graph.SizeGraph
  is_joined_at owes ./checker/size_graph.SizeGraph
  join_keeps_repeating owes ./checker/size_graph.SizeGraph
  join_stands_for owes ./checker/size_graph.SizeGraph
  joined_repeats owes ./checker/size_graph.SizeGraph
  stand_for owes ./checker/size_graph.SizeGraph
  swap_in owes ./checker/size_graph.SizeGraph
./checker/survey
  (its check supposed facts of unnamed instances)
  Outcome.name#cells
  Outcome.word_#cells
  acceptance_holds owes ./checker/size_graph.SizeGraph
  alone_edge owes ./checker/size_graph.SizeGraph
  are_alone owes ./checker/size_graph.SizeGraph
  are_declared owes ./checker/size_graph.SizeGraph
  are_findings_of owes ./checker/size_graph.SizeGraph
  are_right owes ./checker/size_graph.SizeGraph
  are_right_for owes ./checker/size_graph.SizeGraph
  arrows_of owes ./checker/size_graph.SizeGraph
  called_standing owes ./checker/size_graph.SizeGraph
  cycle_holds owes ./checker/size_graph.SizeGraph
  detours_are_needed owes ./checker/size_graph.SizeGraph
  findings owes ./checker/closure.Closure owes ./checker/closure.by_caller() owes ./checker/closure.edges_of_last() owes ./checker/closure.find_cycle_through() owes ./checker/components.postorder() owes ./checker/components.rank_by_reach() owes ./checker/components.ranks() owes ./checker/detours.Remainder.cut_at() owes ./checker/detours.Remainder.try_split() owes ./checker/detours.leave_out() owes ./checker/detours.positions_by_caller() owes ./checker/detours.shortened() owes ./checker/graph_index.GraphIndex owes ./checker/groups.busiest_definition() owes ./checker/groups.component_ranks() owes ./checker/groups.find_cycle() owes ./checker/groups.is_nearly_all() owes ./checker/groups.recursive_groups() owes ./checker/groups.remaining_edges() owes ./checker/groups.rounds_for() owes ./checker/narrowing.Network.meet() owes ./checker/narrowing.Network.narrowed() owes ./checker/narrowing.Network.new() owes ./checker/narrowing.Network.peel() owes ./checker/narrowing.Network.region_around() owes ./checker/narrowing.Network.remove() owes ./checker/narrowing.Network.ruled_out_in() owes ./checker/narrowing.Network.ruled_out_near() owes ./checker/narrowing.Network.seeded() owes ./checker/narrowing.Network.shrinking_edges() owes ./checker/narrowing.Network.shrinking_edges_in() owes ./checker/narrowing.Network.start_over() owes ./checker/narrowing.Network.step_of() owes ./checker/narrowing.Network.try_edge() owes ./checker/narrowing.Network.widen() owes ./checker/narrowing.agree() owes ./checker/narrowing.one_way_edges() owes ./checker/narrowing.remaining_after_trying() owes ./checker/narrowing.remaining_by_narrowing() owes ./checker/partition.Partition.of() owes ./checker/partition.seated() owes ./checker/schedule.places() owes ./checker/size_graph.SizeGraph owes ./checker/stretches.Stretches owes ./checker/stretches.Stretches.between() owes ./checker/survey.findings() owes ./checker/survey.outcome_of() owes ./checker/survey.outgoing_edges() owes ./checker/survey.standing_of() owes ./checker/tracing.remaining_by_tracing() owes ./checker/tracing.traced_back()
  findings never panics owes ./checker/closure.Closure owes ./checker/closure.by_caller() owes ./checker/closure.edges_of_last() owes ./checker/closure.find_cycle_through() owes ./checker/components.postorder() owes ./checker/components.rank_by_reach() owes ./checker/components.ranks() owes ./checker/detours.Remainder.cut_at() owes ./checker/detours.Remainder.try_split() owes ./checker/detours.leave_out() owes ./checker/detours.positions_by_caller() owes ./checker/detours.shortened() owes ./checker/graph_index.GraphIndex owes ./checker/groups.busiest_definition() owes ./checker/groups.component_ranks() owes ./checker/groups.find_cycle() owes ./checker/groups.is_nearly_all() owes ./checker/groups.recursive_groups() owes ./checker/groups.remaining_edges() owes ./checker/groups.rounds_for() owes ./checker/narrowing.Network.meet() owes ./checker/narrowing.Network.narrowed() owes ./checker/narrowing.Network.new() owes ./checker/narrowing.Network.peel() owes ./checker/narrowing.Network.region_around() owes ./checker/narrowing.Network.remove() owes ./checker/narrowing.Network.ruled_out_in() owes ./checker/narrowing.Network.ruled_out_near() owes ./checker/narrowing.Network.seeded() owes ./checker/narrowing.Network.shrinking_edges() owes ./checker/narrowing.Network.shrinking_edges_in() owes ./checker/narrowing.Network.start_over() owes ./checker/narrowing.Network.step_of() owes ./checker/narrowing.Network.try_edge() owes ./checker/narrowing.Network.widen() owes ./checker/narrowing.agree() owes ./checker/narrowing.one_way_edges() owes ./checker/narrowing.remaining_after_trying() owes ./checker/narrowing.remaining_by_narrowing() owes ./checker/partition.Partition.of() owes ./checker/partition.seated() owes ./checker/schedule.places() owes ./checker/size_graph.SizeGraph owes ./checker/stretches.Stretches owes ./checker/stretches.Stretches.between() owes ./checker/survey.findings() owes ./checker/survey.outcome_of() owes ./checker/survey.outgoing_edges() owes ./checker/survey.standing_of() owes ./checker/tracing.remaining_by_tracing() owes ./checker/tracing.traced_back()
  group_at
  group_falls owes ./checker/size_graph.SizeGraph
  is_blamed owes ./checker/size_graph.SizeGraph
  is_partition_of owes ./checker/size_graph.SizeGraph
  is_standing_of owes ./checker/size_graph.SizeGraph
  is_true_of owes ./checker/size_graph.SizeGraph
  is_within owes ./checker/size_graph.SizeGraph
  loop_is_alone owes ./checker/size_graph.SizeGraph
  outcome_of owes ./checker/closure.Closure owes ./checker/closure.by_caller() owes ./checker/closure.edges_of_last() owes ./checker/closure.find_cycle_through() owes ./checker/components.postorder() owes ./checker/components.rank_by_reach() owes ./checker/components.ranks() owes ./checker/detours.Remainder.cut_at() owes ./checker/detours.Remainder.try_split() owes ./checker/detours.leave_out() owes ./checker/detours.positions_by_caller() owes ./checker/detours.shortened() owes ./checker/graph_index.GraphIndex owes ./checker/groups.busiest_definition() owes ./checker/groups.component_ranks() owes ./checker/groups.find_cycle() owes ./checker/groups.is_nearly_all() owes ./checker/groups.recursive_groups() owes ./checker/groups.remaining_edges() owes ./checker/groups.rounds_for() owes ./checker/narrowing.Network.meet() owes ./checker/narrowing.Network.narrowed() owes ./checker/narrowing.Network.new() owes ./checker/narrowing.Network.peel() owes ./checker/narrowing.Network.region_around() owes ./checker/narrowing.Network.remove() owes ./checker/narrowing.Network.ruled_out_in() owes ./checker/narrowing.Network.ruled_out_near() owes ./checker/narrowing.Network.seeded() owes ./checker/narrowing.Network.shrinking_edges() owes ./checker/narrowing.Network.shrinking_edges_in() owes ./checker/narrowing.Network.start_over() owes ./checker/narrowing.Network.step_of() owes ./checker/narrowing.Network.try_edge() owes ./checker/narrowing.Network.widen() owes ./checker/narrowing.agree() owes ./checker/narrowing.one_way_edges() owes ./checker/narrowing.remaining_after_trying() owes ./checker/narrowing.remaining_by_narrowing() owes ./checker/size_graph.SizeGraph owes ./checker/stretches.Stretches owes ./checker/stretches.Stretches.between() owes ./checker/survey.outcome_of() owes ./checker/tracing.remaining_by_tracing() owes ./checker/tracing.traced_back()
  outgoing_edges owes ./checker/size_graph.SizeGraph owes ./checker/survey.outgoing_edges()
  own_standing
  own_standing never panics
  renumbered
  severity
  severity never panics
  standing_of owes ./checker/size_graph.SizeGraph owes ./checker/survey.standing_of()
  step_is_alone owes ./checker/size_graph.SizeGraph
./checker/tracing
  (its check supposed facts of unnamed instances)
  loops_keep_measure owes ./checker/size_graph.SizeGraph
  measured
  never_grows owes ./checker/size_graph.SizeGraph
  remaining_by_tracing owes ./checker/size_graph.SizeGraph owes ./checker/tracing.remaining_by_tracing() owes ./checker/tracing.traced_back()
  remaining_by_tracing never panics owes ./checker/size_graph.SizeGraph owes ./checker/tracing.remaining_by_tracing() owes ./checker/tracing.traced_back()
  says
  traced_back owes ./checker/tracing.traced_back()
./laws
  (its check supposed facts of unnamed instances)
  Limit.and_then
  acceptance_rules_out_infinite_chains owes ./checker/closure.Closure owes ./checker/closure.find_cycle_through() owes ./checker/components.rank_by_reach() owes ./checker/components.ranks() owes ./checker/detours.Remainder.cut_at() owes ./checker/detours.Remainder.try_split() owes ./checker/detours.leave_out() owes ./checker/detours.shortened() owes ./checker/graph_index.GraphIndex owes ./checker/groups.component_ranks() owes ./checker/groups.find_cycle() owes ./checker/groups.recursive_groups() owes ./checker/groups.remaining_edges() owes ./checker/groups.rounds_for() owes ./checker/narrowing.Network.meet() owes ./checker/narrowing.Network.narrowed() owes ./checker/narrowing.Network.new() owes ./checker/narrowing.Network.peel() owes ./checker/narrowing.Network.ruled_out_in() owes ./checker/narrowing.Network.ruled_out_near() owes ./checker/narrowing.Network.seeded() owes ./checker/narrowing.Network.shrinking_edges() owes ./checker/narrowing.Network.shrinking_edges_in() owes ./checker/narrowing.Network.start_over() owes ./checker/narrowing.Network.try_edge() owes ./checker/narrowing.Network.widen() owes ./checker/narrowing.one_way_edges() owes ./checker/narrowing.remaining_after_trying() owes ./checker/narrowing.remaining_by_narrowing() owes ./checker/size_graph.SizeGraph owes ./checker/stretches.Stretches owes ./checker/tracing.remaining_by_tracing() owes room for claim 2843083310069043588
  all_safe_is_acceptance owes ./checker/closure.Closure owes ./checker/closure.find_cycle_through() owes ./checker/components.rank_by_reach() owes ./checker/components.ranks() owes ./checker/detours.Remainder.cut_at() owes ./checker/detours.Remainder.try_split() owes ./checker/detours.leave_out() owes ./checker/detours.shortened() owes ./checker/graph_index.GraphIndex owes ./checker/groups.component_ranks() owes ./checker/groups.find_cycle() owes ./checker/groups.recursive_groups() owes ./checker/groups.remaining_edges() owes ./checker/groups.rounds_for() owes ./checker/narrowing.Network.meet() owes ./checker/narrowing.Network.narrowed() owes ./checker/narrowing.Network.new() owes ./checker/narrowing.Network.peel() owes ./checker/narrowing.Network.ruled_out_in() owes ./checker/narrowing.Network.ruled_out_near() owes ./checker/narrowing.Network.seeded() owes ./checker/narrowing.Network.shrinking_edges() owes ./checker/narrowing.Network.shrinking_edges_in() owes ./checker/narrowing.Network.start_over() owes ./checker/narrowing.Network.try_edge() owes ./checker/narrowing.Network.widen() owes ./checker/narrowing.one_way_edges() owes ./checker/narrowing.remaining_after_trying() owes ./checker/narrowing.remaining_by_narrowing() owes ./checker/partition.Partition.of() owes ./checker/size_graph.SizeGraph owes ./checker/stretches.Stretches owes ./checker/survey.findings() owes ./checker/survey.outcome_of() owes ./checker/tracing.remaining_by_tracing() owes room for claim 1534264065957567868
  all_safe_is_shrinking
  are_among
  cause_is_reached
  cell_of
  chain_is_route
  closed_run_is_infinite_chain
  column_count
  comes_near
  cycle_is_reached
  cycle_never_shrinks
  fewer_calls_shrink
  fits_in_memory
  groups_are_exact owes ./checker/closure.Closure owes ./checker/closure.find_cycle_through() owes ./checker/components.rank_by_reach() owes ./checker/components.ranks() owes ./checker/detours.Remainder.cut_at() owes ./checker/detours.Remainder.try_split() owes ./checker/detours.leave_out() owes ./checker/detours.shortened() owes ./checker/graph_index.GraphIndex owes ./checker/groups.component_ranks() owes ./checker/groups.find_cycle() owes ./checker/groups.recursive_groups() owes ./checker/groups.remaining_edges() owes ./checker/groups.rounds_for() owes ./checker/narrowing.Network.meet() owes ./checker/narrowing.Network.narrowed() owes ./checker/narrowing.Network.new() owes ./checker/narrowing.Network.peel() owes ./checker/narrowing.Network.ruled_out_in() owes ./checker/narrowing.Network.ruled_out_near() owes ./checker/narrowing.Network.seeded() owes ./checker/narrowing.Network.shrinking_edges() owes ./checker/narrowing.Network.shrinking_edges_in() owes ./checker/narrowing.Network.start_over() owes ./checker/narrowing.Network.try_edge() owes ./checker/narrowing.Network.widen() owes ./checker/narrowing.one_way_edges() owes ./checker/narrowing.remaining_after_trying() owes ./checker/narrowing.remaining_by_narrowing() owes ./checker/partition.Partition.of() owes ./checker/size_graph.SizeGraph owes ./checker/stretches.Stretches owes ./checker/survey.findings() owes ./checker/survey.outcome_of() owes ./checker/tracing.remaining_by_tracing() owes room for claim 4108211262922537769
  has_limit
  has_rise
  infinite_chain_stops_shrinking
  is_below
  is_cause
  is_limit
  is_natural
  is_near
  is_no_worse
  limit_exists
  limit_extends
  limit_only_makes_unknown owes ./checker/closure.Closure owes ./checker/closure.find_cycle_through() owes ./checker/components.rank_by_reach() owes ./checker/components.ranks() owes ./checker/detours.Remainder.cut_at() owes ./checker/detours.Remainder.try_split() owes ./checker/detours.leave_out() owes ./checker/detours.shortened() owes ./checker/graph_index.GraphIndex owes ./checker/groups.component_ranks() owes ./checker/groups.find_cycle() owes ./checker/groups.recursive_groups() owes ./checker/groups.remaining_edges() owes ./checker/groups.rounds_for() owes ./checker/narrowing.Network.meet() owes ./checker/narrowing.Network.narrowed() owes ./checker/narrowing.Network.new() owes ./checker/narrowing.Network.peel() owes ./checker/narrowing.Network.ruled_out_in() owes ./checker/narrowing.Network.ruled_out_near() owes ./checker/narrowing.Network.seeded() owes ./checker/narrowing.Network.shrinking_edges() owes ./checker/narrowing.Network.shrinking_edges_in() owes ./checker/narrowing.Network.start_over() owes ./checker/narrowing.Network.try_edge() owes ./checker/narrowing.Network.widen() owes ./checker/narrowing.one_way_edges() owes ./checker/narrowing.remaining_after_trying() owes ./checker/narrowing.remaining_by_narrowing() owes ./checker/partition.Partition.of() owes ./checker/size_graph.SizeGraph owes ./checker/stretches.Stretches owes ./checker/survey.findings() owes ./checker/survey.outcome_of() owes ./checker/tracing.remaining_by_tracing() owes room for claim 3291532561247284072
  link_of_repeated
  looping_leads_to_cycle owes ./checker/closure.Closure owes ./checker/closure.find_cycle_through() owes ./checker/components.rank_by_reach() owes ./checker/components.ranks() owes ./checker/detours.Remainder.cut_at() owes ./checker/detours.Remainder.try_split() owes ./checker/detours.leave_out() owes ./checker/detours.shortened() owes ./checker/graph_index.GraphIndex owes ./checker/groups.component_ranks() owes ./checker/groups.find_cycle() owes ./checker/groups.recursive_groups() owes ./checker/groups.remaining_edges() owes ./checker/groups.rounds_for() owes ./checker/narrowing.Network.meet() owes ./checker/narrowing.Network.narrowed() owes ./checker/narrowing.Network.new() owes ./checker/narrowing.Network.peel() owes ./checker/narrowing.Network.ruled_out_in() owes ./checker/narrowing.Network.ruled_out_near() owes ./checker/narrowing.Network.seeded() owes ./checker/narrowing.Network.shrinking_edges() owes ./checker/narrowing.Network.shrinking_edges_in() owes ./checker/narrowing.Network.start_over() owes ./checker/narrowing.Network.try_edge() owes ./checker/narrowing.Network.widen() owes ./checker/narrowing.one_way_edges() owes ./checker/narrowing.remaining_after_trying() owes ./checker/narrowing.remaining_by_narrowing() owes ./checker/partition.Partition.of() owes ./checker/size_graph.SizeGraph owes ./checker/stretches.Stretches owes ./checker/survey.findings() owes ./checker/survey.outcome_of() owes ./checker/tracing.remaining_by_tracing() owes room for claim 799512726747597367
  more_information_keeps_acceptance owes ./checker/closure.Closure owes ./checker/closure.find_cycle_through() owes ./checker/components.rank_by_reach() owes ./checker/components.ranks() owes ./checker/detours.Remainder.cut_at() owes ./checker/detours.Remainder.try_split() owes ./checker/detours.leave_out() owes ./checker/detours.shortened() owes ./checker/graph_index.GraphIndex owes ./checker/groups.component_ranks() owes ./checker/groups.find_cycle() owes ./checker/groups.recursive_groups() owes ./checker/groups.remaining_edges() owes ./checker/groups.rounds_for() owes ./checker/narrowing.Network.meet() owes ./checker/narrowing.Network.narrowed() owes ./checker/narrowing.Network.new() owes ./checker/narrowing.Network.peel() owes ./checker/narrowing.Network.ruled_out_in() owes ./checker/narrowing.Network.ruled_out_near() owes ./checker/narrowing.Network.seeded() owes ./checker/narrowing.Network.shrinking_edges() owes ./checker/narrowing.Network.shrinking_edges_in() owes ./checker/narrowing.Network.start_over() owes ./checker/narrowing.Network.try_edge() owes ./checker/narrowing.Network.widen() owes ./checker/narrowing.one_way_edges() owes ./checker/narrowing.remaining_after_trying() owes ./checker/narrowing.remaining_by_narrowing() owes ./checker/size_graph.SizeGraph owes ./checker/stretches.Stretches owes ./checker/tracing.remaining_by_tracing() owes room for claim 1697692310191573884
  near_row_rises
  order_is_ignored owes ./checker/closure.Closure owes ./checker/closure.find_cycle_through() owes ./checker/components.rank_by_reach() owes ./checker/components.ranks() owes ./checker/detours.Remainder.cut_at() owes ./checker/detours.Remainder.try_split() owes ./checker/detours.leave_out() owes ./checker/detours.shortened() owes ./checker/graph_index.GraphIndex owes ./checker/groups.component_ranks() owes ./checker/groups.find_cycle() owes ./checker/groups.recursive_groups() owes ./checker/groups.remaining_edges() owes ./checker/groups.rounds_for() owes ./checker/narrowing.Network.meet() owes ./checker/narrowing.Network.narrowed() owes ./checker/narrowing.Network.new() owes ./checker/narrowing.Network.peel() owes ./checker/narrowing.Network.ruled_out_in() owes ./checker/narrowing.Network.ruled_out_near() owes ./checker/narrowing.Network.seeded() owes ./checker/narrowing.Network.shrinking_edges() owes ./checker/narrowing.Network.shrinking_edges_in() owes ./checker/narrowing.Network.start_over() owes ./checker/narrowing.Network.try_edge() owes ./checker/narrowing.Network.widen() owes ./checker/narrowing.one_way_edges() owes ./checker/narrowing.remaining_after_trying() owes ./checker/narrowing.remaining_by_narrowing() owes ./checker/size_graph.SizeGraph owes ./checker/stretches.Stretches owes ./checker/tracing.remaining_by_tracing() owes room for claim 879973380367708629
  passes
  passes_any_floor
  reach_falls
  reaches_by_call
  refusal_ignores_order owes ./checker/closure.Closure owes ./checker/closure.find_cycle_through() owes ./checker/components.rank_by_reach() owes ./checker/components.ranks() owes ./checker/detours.Remainder.cut_at() owes ./checker/detours.Remainder.try_split() owes ./checker/detours.leave_out() owes ./checker/detours.shortened() owes ./checker/graph_index.GraphIndex owes ./checker/groups.component_ranks() owes ./checker/groups.find_cycle() owes ./checker/groups.recursive_groups() owes ./checker/groups.remaining_edges() owes ./checker/groups.rounds_for() owes ./checker/narrowing.Network.meet() owes ./checker/narrowing.Network.narrowed() owes ./checker/narrowing.Network.new() owes ./checker/narrowing.Network.peel() owes ./checker/narrowing.Network.ruled_out_in() owes ./checker/narrowing.Network.ruled_out_near() owes ./checker/narrowing.Network.seeded() owes ./checker/narrowing.Network.shrinking_edges() owes ./checker/narrowing.Network.shrinking_edges_in() owes ./checker/narrowing.Network.start_over() owes ./checker/narrowing.Network.try_edge() owes ./checker/narrowing.Network.widen() owes ./checker/narrowing.one_way_edges() owes ./checker/narrowing.remaining_after_trying() owes ./checker/narrowing.remaining_by_narrowing() owes ./checker/size_graph.SizeGraph owes ./checker/stretches.Stretches owes ./checker/tracing.remaining_by_tracing() owes room for claim 4110005182732684582
  repeats_nothing
  rise_is_no_shrinking
  rises
  route_falls
  row_has_bound
  safety_rules_out_infinite_chains owes ./checker/closure.Closure owes ./checker/closure.find_cycle_through() owes ./checker/components.rank_by_reach() owes ./checker/components.ranks() owes ./checker/detours.Remainder.cut_at() owes ./checker/detours.Remainder.try_split() owes ./checker/detours.leave_out() owes ./checker/detours.shortened() owes ./checker/graph_index.GraphIndex owes ./checker/groups.component_ranks() owes ./checker/groups.find_cycle() owes ./checker/groups.recursive_groups() owes ./checker/groups.remaining_edges() owes ./checker/groups.rounds_for() owes ./checker/narrowing.Network.meet() owes ./checker/narrowing.Network.narrowed() owes ./checker/narrowing.Network.new() owes ./checker/narrowing.Network.peel() owes ./checker/narrowing.Network.ruled_out_in() owes ./checker/narrowing.Network.ruled_out_near() owes ./checker/narrowing.Network.seeded() owes ./checker/narrowing.Network.shrinking_edges() owes ./checker/narrowing.Network.shrinking_edges_in() owes ./checker/narrowing.Network.start_over() owes ./checker/narrowing.Network.try_edge() owes ./checker/narrowing.Network.widen() owes ./checker/narrowing.one_way_edges() owes ./checker/narrowing.remaining_after_trying() owes ./checker/narrowing.remaining_by_narrowing() owes ./checker/partition.Partition.of() owes ./checker/size_graph.SizeGraph owes ./checker/stretches.Stretches owes ./checker/survey.findings() owes ./checker/survey.outcome_of() owes ./checker/tracing.remaining_by_tracing() owes room for claim 1118105933836708183
  says_no_less
  some_row_rises
  standing_ignores_order owes ./checker/closure.Closure owes ./checker/closure.find_cycle_through() owes ./checker/components.rank_by_reach() owes ./checker/components.ranks() owes ./checker/detours.Remainder.cut_at() owes ./checker/detours.Remainder.try_split() owes ./checker/detours.leave_out() owes ./checker/detours.shortened() owes ./checker/graph_index.GraphIndex owes ./checker/groups.component_ranks() owes ./checker/groups.find_cycle() owes ./checker/groups.recursive_groups() owes ./checker/groups.remaining_edges() owes ./checker/groups.rounds_for() owes ./checker/narrowing.Network.meet() owes ./checker/narrowing.Network.narrowed() owes ./checker/narrowing.Network.new() owes ./checker/narrowing.Network.peel() owes ./checker/narrowing.Network.ruled_out_in() owes ./checker/narrowing.Network.ruled_out_near() owes ./checker/narrowing.Network.seeded() owes ./checker/narrowing.Network.shrinking_edges() owes ./checker/narrowing.Network.shrinking_edges_in() owes ./checker/narrowing.Network.start_over() owes ./checker/narrowing.Network.try_edge() owes ./checker/narrowing.Network.widen() owes ./checker/narrowing.one_way_edges() owes ./checker/narrowing.remaining_after_trying() owes ./checker/narrowing.remaining_by_narrowing() owes ./checker/partition.Partition.of() owes ./checker/size_graph.SizeGraph owes ./checker/stretches.Stretches owes ./checker/survey.findings() owes ./checker/survey.outcome_of() owes ./checker/tracing.remaining_by_tracing() owes room for claim 3304377357097612869
  standing_is_exact owes ./checker/closure.Closure owes ./checker/closure.find_cycle_through() owes ./checker/components.rank_by_reach() owes ./checker/components.ranks() owes ./checker/detours.Remainder.cut_at() owes ./checker/detours.Remainder.try_split() owes ./checker/detours.leave_out() owes ./checker/detours.shortened() owes ./checker/graph_index.GraphIndex owes ./checker/groups.component_ranks() owes ./checker/groups.find_cycle() owes ./checker/groups.recursive_groups() owes ./checker/groups.remaining_edges() owes ./checker/groups.rounds_for() owes ./checker/narrowing.Network.meet() owes ./checker/narrowing.Network.narrowed() owes ./checker/narrowing.Network.new() owes ./checker/narrowing.Network.peel() owes ./checker/narrowing.Network.ruled_out_in() owes ./checker/narrowing.Network.ruled_out_near() owes ./checker/narrowing.Network.seeded() owes ./checker/narrowing.Network.shrinking_edges() owes ./checker/narrowing.Network.shrinking_edges_in() owes ./checker/narrowing.Network.start_over() owes ./checker/narrowing.Network.try_edge() owes ./checker/narrowing.Network.widen() owes ./checker/narrowing.one_way_edges() owes ./checker/narrowing.remaining_after_trying() owes ./checker/narrowing.remaining_by_narrowing() owes ./checker/partition.Partition.of() owes ./checker/size_graph.SizeGraph owes ./checker/stretches.Stretches owes ./checker/survey.findings() owes ./checker/survey.outcome_of() owes ./checker/tracing.remaining_by_tracing() owes room for claim 2650503870721592624
  standing_is_true
  state_of
  verdict_is_exact owes ./checker/closure.Closure owes ./checker/closure.find_cycle_through() owes ./checker/components.rank_by_reach() owes ./checker/components.ranks() owes ./checker/detours.Remainder.cut_at() owes ./checker/detours.Remainder.try_split() owes ./checker/detours.leave_out() owes ./checker/detours.shortened() owes ./checker/graph_index.GraphIndex owes ./checker/groups.component_ranks() owes ./checker/groups.find_cycle() owes ./checker/groups.recursive_groups() owes ./checker/groups.remaining_edges() owes ./checker/groups.rounds_for() owes ./checker/narrowing.Network.meet() owes ./checker/narrowing.Network.narrowed() owes ./checker/narrowing.Network.new() owes ./checker/narrowing.Network.peel() owes ./checker/narrowing.Network.ruled_out_in() owes ./checker/narrowing.Network.ruled_out_near() owes ./checker/narrowing.Network.seeded() owes ./checker/narrowing.Network.shrinking_edges() owes ./checker/narrowing.Network.shrinking_edges_in() owes ./checker/narrowing.Network.start_over() owes ./checker/narrowing.Network.try_edge() owes ./checker/narrowing.Network.widen() owes ./checker/narrowing.one_way_edges() owes ./checker/narrowing.remaining_after_trying() owes ./checker/narrowing.remaining_by_narrowing() owes ./checker/size_graph.SizeGraph owes ./checker/stretches.Stretches owes ./checker/tracing.remaining_by_tracing() owes room for claim 607550955989464400
./meaning
  (its check supposed facts of unnamed instances)
  Order.compares
  Order.descends_at
  Order.fits
  Order.is_kept_by
  Order.is_shrunk_by
  Order.position
  Route.joins
  Run.comes_back
  Run.is_closed
  Run.shrinks
  Sizes.at
  always_shrinks
  always_shrinks_at
  always_shrinks_from
  call_allows
  can_reach
  can_repeat_forever
  fits
  follows_calls
  has_needless_detour
  has_problem
  has_right_blame
  has_right_standing
  has_true_answer
  is_first_to_loop_alone
  is_infinite_chain
  is_lexicographic
  is_right_refusal
  is_right_report
  is_right_verdict
  is_run_of
  leads_to
  lists_each_once
  makes
  obeys
  standing_beyond
  starts_from
./proved
  (its check supposed facts of unnamed instances)
  Item.name#cells
  Item.word_#cells
  accepted_numbers_stop owes ./checker/closure.Closure owes ./checker/closure.find_cycle_through() owes ./checker/components.rank_by_reach() owes ./checker/components.ranks() owes ./checker/detours.Remainder.cut_at() owes ./checker/detours.Remainder.try_split() owes ./checker/detours.leave_out() owes ./checker/detours.shortened() owes ./checker/graph_index.GraphIndex owes ./checker/groups.component_ranks() owes ./checker/groups.find_cycle() owes ./checker/groups.recursive_groups() owes ./checker/groups.remaining_edges() owes ./checker/groups.rounds_for() owes ./checker/narrowing.Network.meet() owes ./checker/narrowing.Network.narrowed() owes ./checker/narrowing.Network.new() owes ./checker/narrowing.Network.peel() owes ./checker/narrowing.Network.ruled_out_in() owes ./checker/narrowing.Network.ruled_out_near() owes ./checker/narrowing.Network.seeded() owes ./checker/narrowing.Network.shrinking_edges() owes ./checker/narrowing.Network.shrinking_edges_in() owes ./checker/narrowing.Network.start_over() owes ./checker/narrowing.Network.try_edge() owes ./checker/narrowing.Network.widen() owes ./checker/narrowing.one_way_edges() owes ./checker/narrowing.remaining_after_trying() owes ./checker/narrowing.remaining_by_narrowing() owes ./checker/size_graph.SizeGraph owes ./checker/stretches.Stretches owes ./checker/tracing.remaining_by_tracing() owes room for claim 2843083310069043588
  accepted_records_stop owes ./checker/closure.Closure owes ./checker/closure.find_cycle_through() owes ./checker/components.rank_by_reach() owes ./checker/components.ranks() owes ./checker/detours.Remainder.cut_at() owes ./checker/detours.Remainder.try_split() owes ./checker/detours.leave_out() owes ./checker/detours.shortened() owes ./checker/graph_index.GraphIndex owes ./checker/groups.component_ranks() owes ./checker/groups.find_cycle() owes ./checker/groups.recursive_groups() owes ./checker/groups.remaining_edges() owes ./checker/groups.rounds_for() owes ./checker/narrowing.Network.meet() owes ./checker/narrowing.Network.narrowed() owes ./checker/narrowing.Network.new() owes ./checker/narrowing.Network.peel() owes ./checker/narrowing.Network.ruled_out_in() owes ./checker/narrowing.Network.ruled_out_near() owes ./checker/narrowing.Network.seeded() owes ./checker/narrowing.Network.shrinking_edges() owes ./checker/narrowing.Network.shrinking_edges_in() owes ./checker/narrowing.Network.start_over() owes ./checker/narrowing.Network.try_edge() owes ./checker/narrowing.Network.widen() owes ./checker/narrowing.one_way_edges() owes ./checker/narrowing.remaining_after_trying() owes ./checker/narrowing.remaining_by_narrowing() owes ./checker/size_graph.SizeGraph owes ./checker/stretches.Stretches owes ./checker/tracing.remaining_by_tracing() owes room for claim 2843083310069043588
  accepted_texts_stop owes ./checker/closure.Closure owes ./checker/closure.find_cycle_through() owes ./checker/components.rank_by_reach() owes ./checker/components.ranks() owes ./checker/detours.Remainder.cut_at() owes ./checker/detours.Remainder.try_split() owes ./checker/detours.leave_out() owes ./checker/detours.shortened() owes ./checker/graph_index.GraphIndex owes ./checker/groups.component_ranks() owes ./checker/groups.find_cycle() owes ./checker/groups.recursive_groups() owes ./checker/groups.remaining_edges() owes ./checker/groups.rounds_for() owes ./checker/narrowing.Network.meet() owes ./checker/narrowing.Network.narrowed() owes ./checker/narrowing.Network.new() owes ./checker/narrowing.Network.peel() owes ./checker/narrowing.Network.ruled_out_in() owes ./checker/narrowing.Network.ruled_out_near() owes ./checker/narrowing.Network.seeded() owes ./checker/narrowing.Network.shrinking_edges() owes ./checker/narrowing.Network.shrinking_edges_in() owes ./checker/narrowing.Network.start_over() owes ./checker/narrowing.Network.try_edge() owes ./checker/narrowing.Network.widen() owes ./checker/narrowing.one_way_edges() owes ./checker/narrowing.remaining_after_trying() owes ./checker/narrowing.remaining_by_narrowing() owes ./checker/size_graph.SizeGraph owes ./checker/stretches.Stretches owes ./checker/tracing.remaining_by_tracing() owes room for claim 2843083310069043588
  check_numbers owes ./checker/closure.Closure owes ./checker/closure.by_caller() owes ./checker/closure.edges_of_last() owes ./checker/closure.find_cycle_through() owes ./checker/components.postorder() owes ./checker/components.rank_by_reach() owes ./checker/components.ranks() owes ./checker/detours.Remainder.cut_at() owes ./checker/detours.Remainder.try_split() owes ./checker/detours.leave_out() owes ./checker/detours.positions_by_caller() owes ./checker/detours.shortened() owes ./checker/graph_index.GraphIndex owes ./checker/groups.busiest_definition() owes ./checker/groups.component_ranks() owes ./checker/groups.find_cycle() owes ./checker/groups.is_nearly_all() owes ./checker/groups.recursive_groups() owes ./checker/groups.remaining_edges() owes ./checker/groups.rounds_for() owes ./checker/narrowing.Network.meet() owes ./checker/narrowing.Network.narrowed() owes ./checker/narrowing.Network.new() owes ./checker/narrowing.Network.peel() owes ./checker/narrowing.Network.region_around() owes ./checker/narrowing.Network.remove() owes ./checker/narrowing.Network.ruled_out_in() owes ./checker/narrowing.Network.ruled_out_near() owes ./checker/narrowing.Network.seeded() owes ./checker/narrowing.Network.shrinking_edges() owes ./checker/narrowing.Network.shrinking_edges_in() owes ./checker/narrowing.Network.start_over() owes ./checker/narrowing.Network.step_of() owes ./checker/narrowing.Network.try_edge() owes ./checker/narrowing.Network.widen() owes ./checker/narrowing.agree() owes ./checker/narrowing.one_way_edges() owes ./checker/narrowing.remaining_after_trying() owes ./checker/narrowing.remaining_by_narrowing() owes ./checker/size_graph.SizeGraph owes ./checker/stretches.Stretches owes ./checker/stretches.Stretches.between() owes ./checker/tracing.remaining_by_tracing() owes ./checker/tracing.traced_back()
  check_numbers_within owes ./checker/closure.Closure owes ./checker/closure.by_caller() owes ./checker/closure.edges_of_last() owes ./checker/closure.find_cycle_through() owes ./checker/components.postorder() owes ./checker/components.rank_by_reach() owes ./checker/components.ranks() owes ./checker/detours.Remainder.cut_at() owes ./checker/detours.Remainder.try_split() owes ./checker/detours.leave_out() owes ./checker/detours.positions_by_caller() owes ./checker/detours.shortened() owes ./checker/graph_index.GraphIndex owes ./checker/groups.busiest_definition() owes ./checker/groups.component_ranks() owes ./checker/groups.find_cycle() owes ./checker/groups.is_nearly_all() owes ./checker/groups.recursive_groups() owes ./checker/groups.remaining_edges() owes ./checker/groups.rounds_for() owes ./checker/narrowing.Network.meet() owes ./checker/narrowing.Network.narrowed() owes ./checker/narrowing.Network.new() owes ./checker/narrowing.Network.peel() owes ./checker/narrowing.Network.region_around() owes ./checker/narrowing.Network.remove() owes ./checker/narrowing.Network.ruled_out_in() owes ./checker/narrowing.Network.ruled_out_near() owes ./checker/narrowing.Network.seeded() owes ./checker/narrowing.Network.shrinking_edges() owes ./checker/narrowing.Network.shrinking_edges_in() owes ./checker/narrowing.Network.start_over() owes ./checker/narrowing.Network.step_of() owes ./checker/narrowing.Network.try_edge() owes ./checker/narrowing.Network.widen() owes ./checker/narrowing.agree() owes ./checker/narrowing.one_way_edges() owes ./checker/narrowing.remaining_after_trying() owes ./checker/narrowing.remaining_by_narrowing() owes ./checker/size_graph.SizeGraph owes ./checker/stretches.Stretches owes ./checker/stretches.Stretches.between() owes ./checker/tracing.remaining_by_tracing() owes ./checker/tracing.traced_back()
  check_records owes ./checker/closure.Closure owes ./checker/closure.by_caller() owes ./checker/closure.edges_of_last() owes ./checker/closure.find_cycle_through() owes ./checker/components.postorder() owes ./checker/components.rank_by_reach() owes ./checker/components.ranks() owes ./checker/detours.Remainder.cut_at() owes ./checker/detours.Remainder.try_split() owes ./checker/detours.leave_out() owes ./checker/detours.positions_by_caller() owes ./checker/detours.shortened() owes ./checker/graph_index.GraphIndex owes ./checker/groups.busiest_definition() owes ./checker/groups.component_ranks() owes ./checker/groups.find_cycle() owes ./checker/groups.is_nearly_all() owes ./checker/groups.recursive_groups() owes ./checker/groups.remaining_edges() owes ./checker/groups.rounds_for() owes ./checker/narrowing.Network.meet() owes ./checker/narrowing.Network.narrowed() owes ./checker/narrowing.Network.new() owes ./checker/narrowing.Network.peel() owes ./checker/narrowing.Network.region_around() owes ./checker/narrowing.Network.remove() owes ./checker/narrowing.Network.ruled_out_in() owes ./checker/narrowing.Network.ruled_out_near() owes ./checker/narrowing.Network.seeded() owes ./checker/narrowing.Network.shrinking_edges() owes ./checker/narrowing.Network.shrinking_edges_in() owes ./checker/narrowing.Network.start_over() owes ./checker/narrowing.Network.step_of() owes ./checker/narrowing.Network.try_edge() owes ./checker/narrowing.Network.widen() owes ./checker/narrowing.agree() owes ./checker/narrowing.one_way_edges() owes ./checker/narrowing.remaining_after_trying() owes ./checker/narrowing.remaining_by_narrowing() owes ./checker/size_graph.SizeGraph owes ./checker/stretches.Stretches owes ./checker/stretches.Stretches.between() owes ./checker/tracing.remaining_by_tracing() owes ./checker/tracing.traced_back()
  check_records_within owes ./checker/closure.Closure owes ./checker/closure.by_caller() owes ./checker/closure.edges_of_last() owes ./checker/closure.find_cycle_through() owes ./checker/components.postorder() owes ./checker/components.rank_by_reach() owes ./checker/components.ranks() owes ./checker/detours.Remainder.cut_at() owes ./checker/detours.Remainder.try_split() owes ./checker/detours.leave_out() owes ./checker/detours.positions_by_caller() owes ./checker/detours.shortened() owes ./checker/graph_index.GraphIndex owes ./checker/groups.busiest_definition() owes ./checker/groups.component_ranks() owes ./checker/groups.find_cycle() owes ./checker/groups.is_nearly_all() owes ./checker/groups.recursive_groups() owes ./checker/groups.remaining_edges() owes ./checker/groups.rounds_for() owes ./checker/narrowing.Network.meet() owes ./checker/narrowing.Network.narrowed() owes ./checker/narrowing.Network.new() owes ./checker/narrowing.Network.peel() owes ./checker/narrowing.Network.region_around() owes ./checker/narrowing.Network.remove() owes ./checker/narrowing.Network.ruled_out_in() owes ./checker/narrowing.Network.ruled_out_near() owes ./checker/narrowing.Network.seeded() owes ./checker/narrowing.Network.shrinking_edges() owes ./checker/narrowing.Network.shrinking_edges_in() owes ./checker/narrowing.Network.start_over() owes ./checker/narrowing.Network.step_of() owes ./checker/narrowing.Network.try_edge() owes ./checker/narrowing.Network.widen() owes ./checker/narrowing.agree() owes ./checker/narrowing.one_way_edges() owes ./checker/narrowing.remaining_after_trying() owes ./checker/narrowing.remaining_by_narrowing() owes ./checker/size_graph.SizeGraph owes ./checker/stretches.Stretches owes ./checker/stretches.Stretches.between() owes ./checker/tracing.remaining_by_tracing() owes ./checker/tracing.traced_back()
  check_texts owes ./checker/closure.Closure owes ./checker/closure.by_caller() owes ./checker/closure.edges_of_last() owes ./checker/closure.find_cycle_through() owes ./checker/components.postorder() owes ./checker/components.rank_by_reach() owes ./checker/components.ranks() owes ./checker/detours.Remainder.cut_at() owes ./checker/detours.Remainder.try_split() owes ./checker/detours.leave_out() owes ./checker/detours.positions_by_caller() owes ./checker/detours.shortened() owes ./checker/graph_index.GraphIndex owes ./checker/groups.busiest_definition() owes ./checker/groups.component_ranks() owes ./checker/groups.find_cycle() owes ./checker/groups.is_nearly_all() owes ./checker/groups.recursive_groups() owes ./checker/groups.remaining_edges() owes ./checker/groups.rounds_for() owes ./checker/narrowing.Network.meet() owes ./checker/narrowing.Network.narrowed() owes ./checker/narrowing.Network.new() owes ./checker/narrowing.Network.peel() owes ./checker/narrowing.Network.region_around() owes ./checker/narrowing.Network.remove() owes ./checker/narrowing.Network.ruled_out_in() owes ./checker/narrowing.Network.ruled_out_near() owes ./checker/narrowing.Network.seeded() owes ./checker/narrowing.Network.shrinking_edges() owes ./checker/narrowing.Network.shrinking_edges_in() owes ./checker/narrowing.Network.start_over() owes ./checker/narrowing.Network.step_of() owes ./checker/narrowing.Network.try_edge() owes ./checker/narrowing.Network.widen() owes ./checker/narrowing.agree() owes ./checker/narrowing.one_way_edges() owes ./checker/narrowing.remaining_after_trying() owes ./checker/narrowing.remaining_by_narrowing() owes ./checker/size_graph.SizeGraph owes ./checker/stretches.Stretches owes ./checker/stretches.Stretches.between() owes ./checker/tracing.remaining_by_tracing() owes ./checker/tracing.traced_back()
  check_texts_within owes ./checker/closure.Closure owes ./checker/closure.by_caller() owes ./checker/closure.edges_of_last() owes ./checker/closure.find_cycle_through() owes ./checker/components.postorder() owes ./checker/components.rank_by_reach() owes ./checker/components.ranks() owes ./checker/detours.Remainder.cut_at() owes ./checker/detours.Remainder.try_split() owes ./checker/detours.leave_out() owes ./checker/detours.positions_by_caller() owes ./checker/detours.shortened() owes ./checker/graph_index.GraphIndex owes ./checker/groups.busiest_definition() owes ./checker/groups.component_ranks() owes ./checker/groups.find_cycle() owes ./checker/groups.is_nearly_all() owes ./checker/groups.recursive_groups() owes ./checker/groups.remaining_edges() owes ./checker/groups.rounds_for() owes ./checker/narrowing.Network.meet() owes ./checker/narrowing.Network.narrowed() owes ./checker/narrowing.Network.new() owes ./checker/narrowing.Network.peel() owes ./checker/narrowing.Network.region_around() owes ./checker/narrowing.Network.remove() owes ./checker/narrowing.Network.ruled_out_in() owes ./checker/narrowing.Network.ruled_out_near() owes ./checker/narrowing.Network.seeded() owes ./checker/narrowing.Network.shrinking_edges() owes ./checker/narrowing.Network.shrinking_edges_in() owes ./checker/narrowing.Network.start_over() owes ./checker/narrowing.Network.step_of() owes ./checker/narrowing.Network.try_edge() owes ./checker/narrowing.Network.widen() owes ./checker/narrowing.agree() owes ./checker/narrowing.one_way_edges() owes ./checker/narrowing.remaining_after_trying() owes ./checker/narrowing.remaining_by_narrowing() owes ./checker/size_graph.SizeGraph owes ./checker/stretches.Stretches owes ./checker/stretches.Stretches.between() owes ./checker/tracing.remaining_by_tracing() owes ./checker/tracing.traced_back()
  check_with_laws owes ./checker/closure.Closure owes ./checker/closure.by_caller() owes ./checker/closure.edges_of_last() owes ./checker/closure.find_cycle_through() owes ./checker/components.postorder() owes ./checker/components.rank_by_reach() owes ./checker/components.ranks() owes ./checker/detours.Remainder.cut_at() owes ./checker/detours.Remainder.try_split() owes ./checker/detours.leave_out() owes ./checker/detours.positions_by_caller() owes ./checker/detours.shortened() owes ./checker/graph_index.GraphIndex owes ./checker/groups.busiest_definition() owes ./checker/groups.component_ranks() owes ./checker/groups.find_cycle() owes ./checker/groups.is_nearly_all() owes ./checker/groups.recursive_groups() owes ./checker/groups.remaining_edges() owes ./checker/groups.rounds_for() owes ./checker/narrowing.Network.meet() owes ./checker/narrowing.Network.narrowed() owes ./checker/narrowing.Network.new() owes ./checker/narrowing.Network.peel() owes ./checker/narrowing.Network.region_around() owes ./checker/narrowing.Network.remove() owes ./checker/narrowing.Network.ruled_out_in() owes ./checker/narrowing.Network.ruled_out_near() owes ./checker/narrowing.Network.seeded() owes ./checker/narrowing.Network.shrinking_edges() owes ./checker/narrowing.Network.shrinking_edges_in() owes ./checker/narrowing.Network.start_over() owes ./checker/narrowing.Network.step_of() owes ./checker/narrowing.Network.try_edge() owes ./checker/narrowing.Network.widen() owes ./checker/narrowing.agree() owes ./checker/narrowing.one_way_edges() owes ./checker/narrowing.remaining_after_trying() owes ./checker/narrowing.remaining_by_narrowing() owes ./checker/size_graph.SizeGraph owes ./checker/stretches.Stretches owes ./checker/stretches.Stretches.between() owes ./checker/tracing.remaining_by_tracing() owes ./checker/tracing.traced_back()
  needs_no_search
  report_on_numbers owes ./checker/closure.Closure owes ./checker/closure.by_caller() owes ./checker/closure.edges_of_last() owes ./checker/closure.find_cycle_through() owes ./checker/components.postorder() owes ./checker/components.rank_by_reach() owes ./checker/components.ranks() owes ./checker/detours.Remainder.cut_at() owes ./checker/detours.Remainder.try_split() owes ./checker/detours.leave_out() owes ./checker/detours.positions_by_caller() owes ./checker/detours.shortened() owes ./checker/graph_index.GraphIndex owes ./checker/groups.busiest_definition() owes ./checker/groups.component_ranks() owes ./checker/groups.find_cycle() owes ./checker/groups.is_nearly_all() owes ./checker/groups.recursive_groups() owes ./checker/groups.remaining_edges() owes ./checker/groups.rounds_for() owes ./checker/narrowing.Network.meet() owes ./checker/narrowing.Network.narrowed() owes ./checker/narrowing.Network.new() owes ./checker/narrowing.Network.peel() owes ./checker/narrowing.Network.region_around() owes ./checker/narrowing.Network.remove() owes ./checker/narrowing.Network.ruled_out_in() owes ./checker/narrowing.Network.ruled_out_near() owes ./checker/narrowing.Network.seeded() owes ./checker/narrowing.Network.shrinking_edges() owes ./checker/narrowing.Network.shrinking_edges_in() owes ./checker/narrowing.Network.start_over() owes ./checker/narrowing.Network.step_of() owes ./checker/narrowing.Network.try_edge() owes ./checker/narrowing.Network.widen() owes ./checker/narrowing.agree() owes ./checker/narrowing.one_way_edges() owes ./checker/narrowing.remaining_after_trying() owes ./checker/narrowing.remaining_by_narrowing() owes ./checker/partition.Partition.of() owes ./checker/partition.seated() owes ./checker/schedule.places() owes ./checker/size_graph.SizeGraph owes ./checker/stretches.Stretches owes ./checker/stretches.Stretches.between() owes ./checker/survey.findings() owes ./checker/survey.outcome_of() owes ./checker/survey.outgoing_edges() owes ./checker/survey.standing_of() owes ./checker/tracing.remaining_by_tracing() owes ./checker/tracing.traced_back()
  report_on_records owes ./checker/closure.Closure owes ./checker/closure.by_caller() owes ./checker/closure.edges_of_last() owes ./checker/closure.find_cycle_through() owes ./checker/components.postorder() owes ./checker/components.rank_by_reach() owes ./checker/components.ranks() owes ./checker/detours.Remainder.cut_at() owes ./checker/detours.Remainder.try_split() owes ./checker/detours.leave_out() owes ./checker/detours.positions_by_caller() owes ./checker/detours.shortened() owes ./checker/graph_index.GraphIndex owes ./checker/groups.busiest_definition() owes ./checker/groups.component_ranks() owes ./checker/groups.find_cycle() owes ./checker/groups.is_nearly_all() owes ./checker/groups.recursive_groups() owes ./checker/groups.remaining_edges() owes ./checker/groups.rounds_for() owes ./checker/narrowing.Network.meet() owes ./checker/narrowing.Network.narrowed() owes ./checker/narrowing.Network.new() owes ./checker/narrowing.Network.peel() owes ./checker/narrowing.Network.region_around() owes ./checker/narrowing.Network.remove() owes ./checker/narrowing.Network.ruled_out_in() owes ./checker/narrowing.Network.ruled_out_near() owes ./checker/narrowing.Network.seeded() owes ./checker/narrowing.Network.shrinking_edges() owes ./checker/narrowing.Network.shrinking_edges_in() owes ./checker/narrowing.Network.start_over() owes ./checker/narrowing.Network.step_of() owes ./checker/narrowing.Network.try_edge() owes ./checker/narrowing.Network.widen() owes ./checker/narrowing.agree() owes ./checker/narrowing.one_way_edges() owes ./checker/narrowing.remaining_after_trying() owes ./checker/narrowing.remaining_by_narrowing() owes ./checker/partition.Partition.of() owes ./checker/partition.seated() owes ./checker/schedule.places() owes ./checker/size_graph.SizeGraph owes ./checker/stretches.Stretches owes ./checker/stretches.Stretches.between() owes ./checker/survey.findings() owes ./checker/survey.outcome_of() owes ./checker/survey.outgoing_edges() owes ./checker/survey.standing_of() owes ./checker/tracing.remaining_by_tracing() owes ./checker/tracing.traced_back()
  report_on_texts owes ./checker/closure.Closure owes ./checker/closure.by_caller() owes ./checker/closure.edges_of_last() owes ./checker/closure.find_cycle_through() owes ./checker/components.postorder() owes ./checker/components.rank_by_reach() owes ./checker/components.ranks() owes ./checker/detours.Remainder.cut_at() owes ./checker/detours.Remainder.try_split() owes ./checker/detours.leave_out() owes ./checker/detours.positions_by_caller() owes ./checker/detours.shortened() owes ./checker/graph_index.GraphIndex owes ./checker/groups.busiest_definition() owes ./checker/groups.component_ranks() owes ./checker/groups.find_cycle() owes ./checker/groups.is_nearly_all() owes ./checker/groups.recursive_groups() owes ./checker/groups.remaining_edges() owes ./checker/groups.rounds_for() owes ./checker/narrowing.Network.meet() owes ./checker/narrowing.Network.narrowed() owes ./checker/narrowing.Network.new() owes ./checker/narrowing.Network.peel() owes ./checker/narrowing.Network.region_around() owes ./checker/narrowing.Network.remove() owes ./checker/narrowing.Network.ruled_out_in() owes ./checker/narrowing.Network.ruled_out_near() owes ./checker/narrowing.Network.seeded() owes ./checker/narrowing.Network.shrinking_edges() owes ./checker/narrowing.Network.shrinking_edges_in() owes ./checker/narrowing.Network.start_over() owes ./checker/narrowing.Network.step_of() owes ./checker/narrowing.Network.try_edge() owes ./checker/narrowing.Network.widen() owes ./checker/narrowing.agree() owes ./checker/narrowing.one_way_edges() owes ./checker/narrowing.remaining_after_trying() owes ./checker/narrowing.remaining_by_narrowing() owes ./checker/partition.Partition.of() owes ./checker/partition.seated() owes ./checker/schedule.places() owes ./checker/size_graph.SizeGraph owes ./checker/stretches.Stretches owes ./checker/stretches.Stretches.between() owes ./checker/survey.findings() owes ./checker/survey.outcome_of() owes ./checker/survey.outgoing_edges() owes ./checker/survey.standing_of() owes ./checker/tracing.remaining_by_tracing() owes ./checker/tracing.traced_back()
  report_with_laws owes ./checker/closure.Closure owes ./checker/closure.by_caller() owes ./checker/closure.edges_of_last() owes ./checker/closure.find_cycle_through() owes ./checker/components.postorder() owes ./checker/components.rank_by_reach() owes ./checker/components.ranks() owes ./checker/detours.Remainder.cut_at() owes ./checker/detours.Remainder.try_split() owes ./checker/detours.leave_out() owes ./checker/detours.positions_by_caller() owes ./checker/detours.shortened() owes ./checker/graph_index.GraphIndex owes ./checker/groups.busiest_definition() owes ./checker/groups.component_ranks() owes ./checker/groups.find_cycle() owes ./checker/groups.is_nearly_all() owes ./checker/groups.recursive_groups() owes ./checker/groups.remaining_edges() owes ./checker/groups.rounds_for() owes ./checker/narrowing.Network.meet() owes ./checker/narrowing.Network.narrowed() owes ./checker/narrowing.Network.new() owes ./checker/narrowing.Network.peel() owes ./checker/narrowing.Network.region_around() owes ./checker/narrowing.Network.remove() owes ./checker/narrowing.Network.ruled_out_in() owes ./checker/narrowing.Network.ruled_out_near() owes ./checker/narrowing.Network.seeded() owes ./checker/narrowing.Network.shrinking_edges() owes ./checker/narrowing.Network.shrinking_edges_in() owes ./checker/narrowing.Network.start_over() owes ./checker/narrowing.Network.step_of() owes ./checker/narrowing.Network.try_edge() owes ./checker/narrowing.Network.widen() owes ./checker/narrowing.agree() owes ./checker/narrowing.one_way_edges() owes ./checker/narrowing.remaining_after_trying() owes ./checker/narrowing.remaining_by_narrowing() owes ./checker/partition.Partition.of() owes ./checker/partition.seated() owes ./checker/schedule.places() owes ./checker/size_graph.SizeGraph owes ./checker/stretches.Stretches owes ./checker/stretches.Stretches.between() owes ./checker/survey.findings() owes ./checker/survey.outcome_of() owes ./checker/survey.outgoing_edges() owes ./checker/survey.standing_of() owes ./checker/tracing.remaining_by_tracing() owes ./checker/tracing.traced_back()
  safe_numbers_stop owes ./checker/closure.Closure owes ./checker/closure.find_cycle_through() owes ./checker/components.rank_by_reach() owes ./checker/components.ranks() owes ./checker/detours.Remainder.cut_at() owes ./checker/detours.Remainder.try_split() owes ./checker/detours.leave_out() owes ./checker/detours.shortened() owes ./checker/graph_index.GraphIndex owes ./checker/groups.component_ranks() owes ./checker/groups.find_cycle() owes ./checker/groups.recursive_groups() owes ./checker/groups.remaining_edges() owes ./checker/groups.rounds_for() owes ./checker/narrowing.Network.meet() owes ./checker/narrowing.Network.narrowed() owes ./checker/narrowing.Network.new() owes ./checker/narrowing.Network.peel() owes ./checker/narrowing.Network.ruled_out_in() owes ./checker/narrowing.Network.ruled_out_near() owes ./checker/narrowing.Network.seeded() owes ./checker/narrowing.Network.shrinking_edges() owes ./checker/narrowing.Network.shrinking_edges_in() owes ./checker/narrowing.Network.start_over() owes ./checker/narrowing.Network.try_edge() owes ./checker/narrowing.Network.widen() owes ./checker/narrowing.one_way_edges() owes ./checker/narrowing.remaining_after_trying() owes ./checker/narrowing.remaining_by_narrowing() owes ./checker/partition.Partition.of() owes ./checker/size_graph.SizeGraph owes ./checker/stretches.Stretches owes ./checker/survey.findings() owes ./checker/survey.outcome_of() owes ./checker/tracing.remaining_by_tracing() owes room for claim 553485128236056784
  safe_records_stop owes ./checker/closure.Closure owes ./checker/closure.find_cycle_through() owes ./checker/components.rank_by_reach() owes ./checker/components.ranks() owes ./checker/detours.Remainder.cut_at() owes ./checker/detours.Remainder.try_split() owes ./checker/detours.leave_out() owes ./checker/detours.shortened() owes ./checker/graph_index.GraphIndex owes ./checker/groups.component_ranks() owes ./checker/groups.find_cycle() owes ./checker/groups.recursive_groups() owes ./checker/groups.remaining_edges() owes ./checker/groups.rounds_for() owes ./checker/narrowing.Network.meet() owes ./checker/narrowing.Network.narrowed() owes ./checker/narrowing.Network.new() owes ./checker/narrowing.Network.peel() owes ./checker/narrowing.Network.ruled_out_in() owes ./checker/narrowing.Network.ruled_out_near() owes ./checker/narrowing.Network.seeded() owes ./checker/narrowing.Network.shrinking_edges() owes ./checker/narrowing.Network.shrinking_edges_in() owes ./checker/narrowing.Network.start_over() owes ./checker/narrowing.Network.try_edge() owes ./checker/narrowing.Network.widen() owes ./checker/narrowing.one_way_edges() owes ./checker/narrowing.remaining_after_trying() owes ./checker/narrowing.remaining_by_narrowing() owes ./checker/partition.Partition.of() owes ./checker/size_graph.SizeGraph owes ./checker/stretches.Stretches owes ./checker/survey.findings() owes ./checker/survey.outcome_of() owes ./checker/tracing.remaining_by_tracing() owes room for claim 553485128236056784
  safe_texts_stop owes ./checker/closure.Closure owes ./checker/closure.find_cycle_through() owes ./checker/components.rank_by_reach() owes ./checker/components.ranks() owes ./checker/detours.Remainder.cut_at() owes ./checker/detours.Remainder.try_split() owes ./checker/detours.leave_out() owes ./checker/detours.shortened() owes ./checker/graph_index.GraphIndex owes ./checker/groups.component_ranks() owes ./checker/groups.find_cycle() owes ./checker/groups.recursive_groups() owes ./checker/groups.remaining_edges() owes ./checker/groups.rounds_for() owes ./checker/narrowing.Network.meet() owes ./checker/narrowing.Network.narrowed() owes ./checker/narrowing.Network.new() owes ./checker/narrowing.Network.peel() owes ./checker/narrowing.Network.ruled_out_in() owes ./checker/narrowing.Network.ruled_out_near() owes ./checker/narrowing.Network.seeded() owes ./checker/narrowing.Network.shrinking_edges() owes ./checker/narrowing.Network.shrinking_edges_in() owes ./checker/narrowing.Network.start_over() owes ./checker/narrowing.Network.try_edge() owes ./checker/narrowing.Network.widen() owes ./checker/narrowing.one_way_edges() owes ./checker/narrowing.remaining_after_trying() owes ./checker/narrowing.remaining_by_narrowing() owes ./checker/partition.Partition.of() owes ./checker/size_graph.SizeGraph owes ./checker/stretches.Stretches owes ./checker/survey.findings() owes ./checker/survey.outcome_of() owes ./checker/tracing.remaining_by_tracing() owes room for claim 553485128236056784
  standing_of_number
  standing_of_record
  standing_of_text
./sizechange
  (its check supposed facts of unnamed instances)
  Answer.name#cells
  Answer.word_#cells
  InvalidCall.text#meets#Shown
  InvalidCall.text#meets#Shown never panics
  Limit#unmet
  Limit#where
  Limit.of
  OwnAnswer.name#cells
  OwnAnswer.word_#cells
  Problem.name#cells
  Problem.word_#cells
  Relation.all
  Relation.name#cells
  Relation.word_#cells
  Report.group_of
  Report.of
  Report.place_of
  Standing.all
  Standing.name#cells
  Standing.word_#cells
  Verdict.name#cells
  Verdict.word_#cells
  answer_is_true owes ./checker/size_graph.SizeGraph
  are_edges_of owes ./checker/size_graph.SizeGraph
  are_graphs_of owes ./checker/size_graph.SizeGraph
  are_places_in
  check owes ./checker/closure.Closure owes ./checker/closure.by_caller() owes ./checker/closure.edges_of_last() owes ./checker/closure.find_cycle_through() owes ./checker/components.postorder() owes ./checker/components.rank_by_reach() owes ./checker/components.ranks() owes ./checker/detours.Remainder.cut_at() owes ./checker/detours.Remainder.try_split() owes ./checker/detours.leave_out() owes ./checker/detours.positions_by_caller() owes ./checker/detours.shortened() owes ./checker/graph_index.GraphIndex owes ./checker/groups.busiest_definition() owes ./checker/groups.component_ranks() owes ./checker/groups.find_cycle() owes ./checker/groups.is_nearly_all() owes ./checker/groups.recursive_groups() owes ./checker/groups.remaining_edges() owes ./checker/groups.rounds_for() owes ./checker/narrowing.Network.meet() owes ./checker/narrowing.Network.narrowed() owes ./checker/narrowing.Network.new() owes ./checker/narrowing.Network.peel() owes ./checker/narrowing.Network.region_around() owes ./checker/narrowing.Network.remove() owes ./checker/narrowing.Network.ruled_out_in() owes ./checker/narrowing.Network.ruled_out_near() owes ./checker/narrowing.Network.seeded() owes ./checker/narrowing.Network.shrinking_edges() owes ./checker/narrowing.Network.shrinking_edges_in() owes ./checker/narrowing.Network.start_over() owes ./checker/narrowing.Network.step_of() owes ./checker/narrowing.Network.try_edge() owes ./checker/narrowing.Network.widen() owes ./checker/narrowing.agree() owes ./checker/narrowing.one_way_edges() owes ./checker/narrowing.remaining_after_trying() owes ./checker/narrowing.remaining_by_narrowing() owes ./checker/size_graph.SizeGraph owes ./checker/stretches.Stretches owes ./checker/stretches.Stretches.between() owes ./checker/tracing.remaining_by_tracing() owes ./checker/tracing.traced_back()
  check_within owes ./checker/closure.Closure owes ./checker/closure.by_caller() owes ./checker/closure.edges_of_last() owes ./checker/closure.find_cycle_through() owes ./checker/components.postorder() owes ./checker/components.rank_by_reach() owes ./checker/components.ranks() owes ./checker/detours.Remainder.cut_at() owes ./checker/detours.Remainder.try_split() owes ./checker/detours.leave_out() owes ./checker/detours.positions_by_caller() owes ./checker/detours.shortened() owes ./checker/graph_index.GraphIndex owes ./checker/groups.busiest_definition() owes ./checker/groups.component_ranks() owes ./checker/groups.find_cycle() owes ./checker/groups.is_nearly_all() owes ./checker/groups.recursive_groups() owes ./checker/groups.remaining_edges() owes ./checker/groups.rounds_for() owes ./checker/narrowing.Network.meet() owes ./checker/narrowing.Network.narrowed() owes ./checker/narrowing.Network.new() owes ./checker/narrowing.Network.peel() owes ./checker/narrowing.Network.region_around() owes ./checker/narrowing.Network.remove() owes ./checker/narrowing.Network.ruled_out_in() owes ./checker/narrowing.Network.ruled_out_near() owes ./checker/narrowing.Network.seeded() owes ./checker/narrowing.Network.shrinking_edges() owes ./checker/narrowing.Network.shrinking_edges_in() owes ./checker/narrowing.Network.start_over() owes ./checker/narrowing.Network.step_of() owes ./checker/narrowing.Network.try_edge() owes ./checker/narrowing.Network.widen() owes ./checker/narrowing.agree() owes ./checker/narrowing.one_way_edges() owes ./checker/narrowing.remaining_after_trying() owes ./checker/narrowing.remaining_by_narrowing() owes ./checker/size_graph.SizeGraph owes ./checker/stretches.Stretches owes ./checker/stretches.Stretches.between() owes ./checker/tracing.remaining_by_tracing() owes ./checker/tracing.traced_back()
  detours_are_needed owes ./checker/size_graph.SizeGraph
  edge_loops_alike owes ./checker/size_graph.SizeGraph
  edge_of owes ./checker/size_graph.SizeGraph
  edges_loop_alike owes ./checker/size_graph.SizeGraph
  edges_of owes ./checker/size_graph.SizeGraph
  endless_edges_repeat owes ./checker/size_graph.SizeGraph
  first_entry_is_measure owes ./checker/size_graph.SizeGraph
  graphs_repeat owes ./checker/size_graph.SizeGraph
  groups_follow_calls owes ./checker/size_graph.SizeGraph
  is_edge_of owes ./checker/size_graph.SizeGraph
  is_named
  is_placed_as
  is_seated_as
  is_selection
  is_verdict_of
  keep_changes owes ./checker/size_graph.SizeGraph
  loop_alike owes ./checker/size_graph.SizeGraph
  loop_unless_shrinking owes ./checker/size_graph.SizeGraph
  named_group
  no_larger
  no_larger never panics
  no_loop_means_shrinking owes ./checker/size_graph.SizeGraph
  numbered
  order_gives_measure owes ./checker/size_graph.SizeGraph
  order_gives_measures owes ./checker/size_graph.SizeGraph
  path_is_route owes ./checker/size_graph.SizeGraph
  pick_of
  places_are_seats
  report_is_right owes ./checker/size_graph.SizeGraph
  report_on owes ./checker/closure.Closure owes ./checker/closure.by_caller() owes ./checker/closure.edges_of_last() owes ./checker/closure.find_cycle_through() owes ./checker/components.postorder() owes ./checker/components.rank_by_reach() owes ./checker/components.ranks() owes ./checker/detours.Remainder.cut_at() owes ./checker/detours.Remainder.try_split() owes ./checker/detours.leave_out() owes ./checker/detours.positions_by_caller() owes ./checker/detours.shortened() owes ./checker/graph_index.GraphIndex owes ./checker/groups.busiest_definition() owes ./checker/groups.component_ranks() owes ./checker/groups.find_cycle() owes ./checker/groups.is_nearly_all() owes ./checker/groups.recursive_groups() owes ./checker/groups.remaining_edges() owes ./checker/groups.rounds_for() owes ./checker/narrowing.Network.meet() owes ./checker/narrowing.Network.narrowed() owes ./checker/narrowing.Network.new() owes ./checker/narrowing.Network.peel() owes ./checker/narrowing.Network.region_around() owes ./checker/narrowing.Network.remove() owes ./checker/narrowing.Network.ruled_out_in() owes ./checker/narrowing.Network.ruled_out_near() owes ./checker/narrowing.Network.seeded() owes ./checker/narrowing.Network.shrinking_edges() owes ./checker/narrowing.Network.shrinking_edges_in() owes ./checker/narrowing.Network.start_over() owes ./checker/narrowing.Network.step_of() owes ./checker/narrowing.Network.try_edge() owes ./checker/narrowing.Network.widen() owes ./checker/narrowing.agree() owes ./checker/narrowing.one_way_edges() owes ./checker/narrowing.remaining_after_trying() owes ./checker/narrowing.remaining_by_narrowing() owes ./checker/partition.Partition.of() owes ./checker/partition.seated() owes ./checker/schedule.places() owes ./checker/size_graph.SizeGraph owes ./checker/stretches.Stretches owes ./checker/stretches.Stretches.between() owes ./checker/survey.findings() owes ./checker/survey.outcome_of() owes ./checker/survey.outgoing_edges() owes ./checker/survey.standing_of() owes ./checker/tracing.remaining_by_tracing() owes ./checker/tracing.traced_back()
  report_on.limit#default
  run_is_named owes ./checker/size_graph.SizeGraph
  smaller
  smaller never panics
  standing_is_right owes ./checker/size_graph.SizeGraph
  step_is_numbered owes ./checker/size_graph.SizeGraph
  verdict_is_right owes ./checker/size_graph.SizeGraph
  verdict_of
