// Takes one of head office's sets through being judged, accepted and published.
part of feed

// An exact repeat of the last set does nothing, so head office can safely retry after a lost reply.
// `stores` are the names that have a token.
pub fn Feed.append(
  edit self,
  set: ChangeSet,
  sender: Str,
  stores: Set<Store> = Set(),
  limits: Limits = Limits {},
) {
  spec was = old self
  spec is_next = set.number == was.latest + 1
  spec is_barred = was.is_interrupted_by(set, sender) or was.lacks_something_for(set, stores)

  // Sets are accepted only in order. The next one fails only if it's barred, or for lack of room,
  // which never stops an undo.
  claim if succeeds { @latest == set.number and (is_next or identical(self, was)) }
  claim if is_next and is_barred { fails }
  claim if is_next and fails { is_barred or (set.kind is not :undo and @is_over(limits)) }
  claim if is_next and succeeds { was.has_every_store_in(set, stores) }

  // Head office is never told that a set was saved when a different one was.
  claim if succeeds { @remembers(set) }
  claim if succeeds and not is_next { was.has_saved(set) } by {
    only_a_saved_set_is_remembered(was, set)
  }

  claim if was.remembers(set) { succeeds and identical(self, was) }

  // A linked set is held back for its sender, and nothing that another sends meanwhile has any
  // effect. Any other set is published at once, and a last one only along with those before it.
  claim if is_next and succeeds {
    if set.kind is :linked {
      @present == was.present and @promotion_owner == sender
    } else {
      @present == set.number and @promotion_owner is none
    }
  }

  claim if was.is_owned_by_other(sender) { identical(self, was) }
  claim if is_next and succeeds and set.kind is :last {
    was.holds_back_start_of(set) and not was.is_owned_by_other(sender)
  }

  // What always holds still does.
  claim if succeeds and (@present != was.present or was.has_undo()) { @has_undo() }
  claim every store: Store?, start: Version { @costs_no_more_than(was, store, start) }
  claim if succeeds and was.is_connected() { @is_connected() }
  claim if succeeds and is_next { @adds(set, was) }
  claim every history: List<ChangeSet> {
    if succeeds and was.follows(history) and history.get(set.number - 1) == set {
      @follows(history)
    }
  }

  digest = set.digest()
  if set.number == @latest and @latest_digest == digest { return }
  if @refusal(set, sender, stores) is some(reason) { fail reason }
  @accept(set, digest, sender, limits)
  if set.kind is not :linked { @publish(set.kind) }
}

// Makes it the latest set, and holds its changes back.
fn Feed.accept(edit self, set: ChangeSet, digest: Digest, sender: Str, limits: Limits) {
  if set.kind is not :undo {
    @book.apply(set.changes)
    if @book.exceeds(limits) { fail Refusal.full }
  }

  @latest = set.number
  @latest_digest = digest
  @promotion_owner = if set.kind is :linked { sender } else { none }
}

// ## Words for those claims

spec fn Feed.is_over(self, limits: Limits) -> Bool {
  @book.chain.prices.size() > limits.items or @book.own.prices.size() > limits.store_prices
}

// This is the set that was saved under its number, unless the two collide in SHA-256.
spec fn Feed.has_saved(self, set: ChangeSet) -> Bool {
  every history: List<ChangeSet> {
    if @follows(history) {
      history.get(set.number - 1) is some(saved)
        and (saved == set or prices.is_sha256_collision(saved.spelling(), set.spelling()))
    }
  }
}

proof fn only_a_saved_set_is_remembered(feed: Feed, set: ChangeSet) {
  claim if feed.remembers(set) { feed.has_saved(set) }

  prove every saved: ChangeSet {
    if saved.spelling() == set.spelling() { saved == set }
  } by {
    prices.sets_are_spelled_differently(saved, set)
  }
}
