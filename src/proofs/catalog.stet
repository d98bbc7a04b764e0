// Why a set never goes missing for want of a cost.
part of catalog

spec fn Catalog.is_whole_so_far(self) -> Bool {
  are_whole(@graph, @branches, @families)
    and @split_costs.size <= @branches.size
    and (every event in 0..@graph.events.size { @has_cost(Size(event)) })
    and (every at, costs in @split_costs {
      @are_costs_in(Size(at), costs)
        and @has_cost(head_of(@branches[at]))
        and @first_choices.has(head_of(@branches[at]))
    })
    and every head, choice in @first_choices {
      choice.branch < @branches.size
        and is_head(@branches[choice.branch], head)
        and choice.id == @families[choice.branch].diagram.root
    }
}

spec fn head_of(branch: Branch) -> Size { branch.gates.last() else 0 }

// If the node can fail at all, it has a cost.
spec fn Catalog.has_cost(self, node: Size) -> Bool {
  (node < @node_costs.size and @node_costs[node] is not none)
    or every failed: List<Size> { not happens(@graph, failed, node) }
}

spec fn Catalog.has_leaf_costs(self, branch: Size) -> Bool {
  branch < min(@branches.size, @families.size)
    and @families[branch].diagram.is_well_formed()
    and every leaf in @branches[branch].leaves { @has_cost(leaf) }
}

spec fn Catalog.have_costs(self, branch: Size, costs: [Cost?]) -> Bool {
  every id, cost in costs {
    cost is not none
      or every failed: List<Size> { not @fits(Choice { branch, id: Size(id) }, failed) }
  }
}

spec fn Catalog.are_costs_in(self, branch: Size, costs: [Cost?]) -> Bool {
  branch < @families.size
    and costs.size == @families[branch].diagram.splits.size
    and @have_costs(branch, costs)
}

proof fn leaves_have_costs(catalog: Catalog, branch: Size) {
  require catalog.is_whole_so_far() and branch <= catalog.split_costs.size
  claim if branch < catalog.branches.size { catalog.has_leaf_costs(branch) }
}
