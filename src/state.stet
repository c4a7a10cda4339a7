// All that the server saves, and the rules that are checked before each save.
import server/saved_state
import server/store
import ./feed { Feed }
import ./prices { ChangeSet, Store }
import ./registers { RegisterId, Registers }

pub data State { feed: Feed = Feed(), registers: Registers = Registers() }

pub State is store.Tables

// The rules below keep these true, from a new server on.
pub proof fn a_new_state_is_valid() {
  claim State {}.feed.is_connected()
  claim every history: List<ChangeSet> { State {}.feed.follows(history) }
}

pub const database = saved_state.Database<State>.new()

pub State is saved_state.Stored {
  fn rules(before: State, after: State, edit tx: saved_state.Tx) {
    numbered = tx.keeps_rule(
      "a set's number is never used again, or skipped",
      0 <= after.feed.latest - before.feed.latest <= 1,
    )
    proved require numbered

    moves_forward = after.feed.present >= before.feed.present
    tx.guard_rule("the present never moves back", moves_forward)
    proved require if before.feed.is_well_formed() { moves_forward }

    // No request or chore, including any that's added later, can save a price that the sets don't
    // give, or a piece that ends inside a promotion.
    proved require after.feed.stays_true(before.feed)

    // Nor take an unfinished promotion from its owner.
    proved require if before.feed.promotion_owner is some(owner) {
      after.feed.promotion_owner == owner or after.feed.present == after.feed.latest
    }

    // Nor publish a version without what's needed to undo it, or lose that before the next.
    proved require if before.feed.has_undo() or after.feed.present != before.feed.present {
      after.feed.has_undo()
    }

    // Nor change a version's stamp.
    proved require if before.feed.is_well_formed() { after.feed.keeps_checksums(before.feed) }

    // Nor can it leave a register without a route.
    proved require if before.feed.is_connected() { after.feed.is_connected() }

    // Or make any store's route cost more for a blank register, or from a position that it has
    // acknowledged.
    proved require if before.feed.is_well_formed() {
      (every name: Store? { after.feed.costs_no_more_than(before.feed, name, 0) })
        and every id: RegisterId {
          if after.registers.acknowledged.row(id) is some(position) {
            after.feed.costs_no_more_than(before.feed, id.0, position)
          }
        }
    }
  }
}
