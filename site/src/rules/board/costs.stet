// Adding, changing and deleting a cost.
part of board

pub fn Board.add_cost(edit self, take cost: Cost) -> ignorable CostId {
  claim @costs.get(result) == cost and not (old @costs).has(result)
  claim every id, other in old @costs { @costs.get(id) == other }

  // A new cost takes no time until someone enters one.
  claim every _, scene in @scenes { not scene.times.has(result) }
  claim identical(self, Board { ..old self, costs: @costs, next_id: @next_id })

  id = CostId(@take_id())
  @costs[id] = cost
  id
}

pub fn Board.replace_cost(edit self, id: CostId, take cost: Cost) {
  claim succeeds == old @costs.has(id)
  claim if fails { identical(self, old self) } else { @costs.get(id) == cost }
  claim every other, kept in old @costs { other == id or @costs.get(other) == kept }
  claim identical(self, Board { ..old self, costs: @costs })

  if not @costs.has(id) { fail Refusal.gone }
  @costs[id] = cost
}

pub fn Board.remove_cost(edit self, id: CostId) {
  claim if fails { identical(self, old self) } else { not @costs.has(id) }
  claim every other, cost in old @costs { other == id or @costs.get(other) == cost }
  claim identical(self, Board { ..old self, costs: @costs, scenes: @scenes })
  claim every scene_id, scene in old @scenes {
    @scenes.get(scene_id) is some(kept)
      and every cost, time in scene.times { cost == id or kept.times.get(cost) == time }
  }

  if @fixes.any((_, fix) => fix.cuts.has(id)) { fail Refusal.cost_in_use }
  @costs.retain((other, _) => other != id)
  for _, edit scene in @scenes { scene.times.retain((other, _) => other != id) }
}
