// Decides whether a set may be the next one.
part of feed

// Returns why a set that isn't a repeat has to be refused, if it does. The limits come later, since
// they apply to the prices that it leaves.
fn Feed.refusal(self, set: ChangeSet, sender: Str, stores: Set<Store>) -> Refusal? {
  if set.number <= @latest { return :conflict }
  if set.number - 1 > @latest { return :gap }
  if set.kind is :alone | :undo and @present < @latest { return :open }
  if @promotion_owner is some(owner) and owner != sender { return :open }
  if set.kind is :last and @present == @latest { return :missing }
  if set.kind is :undo and not @undoable.has(@present) { return :missing }
  if set.changes.any(change => @is_for_unknown_store(change, stores)) { return :missing }
  none
}

// A store that has lost its token can still have its prices dropped.
fn Feed.is_for_unknown_store(self, change: Change, stores: Set<Store>) -> Bool {
  name = change.store else return false
  not stores.has(name)
    and (change.price is not none or not own_prices.has_prices_in(@book.own, name))
}

// ## The same rules, for claims

spec fn Feed.is_owned_by_other(self, sender: Str) -> Bool {
  @promotion_owner is some(owner) and owner != sender
}

spec fn Feed.is_interrupted_by(self, set: ChangeSet, sender: Str) -> Bool {
  @is_owned_by_other(sender) or (set.kind is :alone | :undo and @present < @latest)
}

// The set has nothing to undo or to finish, gives a price to a name that has no token, or drops one
// for a name that has no prices either.
spec fn Feed.lacks_something_for(self, set: ChangeSet, stores: Set<Store>) -> Bool {
  (set.kind is :undo and not @has_undo())
    or (set.kind is :last and @present == @latest)
    or any change in set.changes {
      change.store is some(name)
        and not stores.has(name)
        and (change.price is not none or not own_prices.lists(@book.own, name))
    }
}

// ## The harm that they prevent

// No line is for a store that doesn't exist, whatever the line does.
spec fn Feed.has_every_store_in(self, set: ChangeSet, stores: Set<Store>) -> Bool {
  every history: List<ChangeSet> {
    if @follows(history) {
      every change in set.changes {
        if change.store is some(name) {
          stores.has(name)
            or any item: Item { own_price_at(history, @latest, (item, name)) is not none }
        }
      }
    }
  }
}

// The sets just before this one are linked to it, and none of them has been published.
spec fn Feed.holds_back_start_of(self, set: ChangeSet) -> Bool {
  every history: List<ChangeSet> {
    if @follows(history) {
      is_inside_promotion(history, set.number - 1)
        and @present == published_before(history, set.number)
    }
  }
}
