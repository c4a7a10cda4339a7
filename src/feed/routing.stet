// Finds the steps that a register is sent.
part of feed

pub spec fn Feed.has_all(self, store: Store?, route: [Step]) -> Bool {
  every step in route {
    @pieces.row(key_of(step.leg)) is some(piece) and identical(piece.step_for(store), step)
  }
}

// Returns the steps that bring a register at `start` to the present in the fewest bytes.
pub fn Feed.route_from(self, store: Store?, start: Version) -> List<Step> {
  claim fails == (start > @present)

  // The register ends with the prices that all the changes, applied in order, would give.
  claim every history: List<ChangeSet>, item: Item {
    if succeeds and @follows(history) {
      steps.price_after_steps(price_at(history, start, item, store), result, item)
        == price_at(history, @present, item, store)
    }
  } by {
    steps.every_route_agrees(result, history, start, @present, item, store)
  }

  // That's so of the text too, when it's read as README.md says.
  claim every history: List<ChangeSet>, item: Item {
    if succeeds and @follows(history) {
      held = Held { version: start, price: price_at(history, start, item, store) }
      reading.after_text(held, wire.text_of_steps(result), item.bytes)
        == Held { version: @present, price: price_at(history, @present, item, store) }
    }
  } by {
    steps.every_route_agrees(result, history, start, @present, item, store)
    reading.steps_read_back(
      result,
      start,
      @present,
      price_at(history, start, item, store),
      item,
      [],
    )
  }

  // Each step has just the items that differ for this store, and none leaves it with just a part
  // of a promotion.
  claim every history: List<ChangeSet> {
    if succeeds and @follows(history) {
      every step in result {
        step.follows(history, store) and not is_inside_promotion(history, step.leg.to)
      }
    }
  }

  // It's a route through the retained pieces, and no other takes fewer bytes.
  claim if succeeds and @is_well_formed() {
    routes.is_route(result.map(step => step.leg), @legs(store), start, @present)
  }

  claim every other: List<Leg> {
    if succeeds and @is_well_formed() and routes.is_route(other, @legs(store), start, @present) {
      routes.cost(result.map(step => step.leg)) <= routes.cost(other)
    }
  }

  // Those bytes are the ones in its text.
  claim if succeeds and @is_well_formed() { wire.are_measured(result) }
  claim every other: List<Step> {
    if succeeds
        and @is_well_formed()
        and @has_all(store, other)
        and steps.leads(other, start, @present) {
      wire.text_of_steps(result).size <= wire.text_of_steps(other).size
    }
  } by {
    prove routes.is_route(other.map(step => step.leg), @legs(store), start, @present)
    wire.cost_is_size(result)
    wire.cost_is_size(other)
  }

  if start > @present { fail Refusal.ahead }
  if start == @present { return [] }  // Most calls end here, without the cost of a plan.

  route = @pieces_for(@plan(store, start) else panic("the feed is connected"))
    .map(piece => piece.step_for(store))
  prove if @is_well_formed() { steps.leads(route, start, @present) }
  prove every history: List<ChangeSet> {
    if @follows(history) {
      every step in route { step.follows(history, store) }
    }
  }

  route
}

fn Feed.plan(self, store: Store?, start: Version) -> List<Leg>? {
  // Every register has a route, whether or not it has ever acknowledged anything.
  claim if @is_connected() and start <= @present { result is not none }

  legs = @legs(store)
  prove every key: PieceKey {
    if @is_well_formed() and @pieces.row(key) is some(piece) { legs.has(piece.leg_for(store)) }
  }

  prove if @is_connected() { routes.are_connected(legs, @present, @previous_snapshot) }
  Planner(legs, @present).route_from(start)
}
