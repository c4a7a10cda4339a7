# Notes

## Rules that must always hold
1. Whichever route my register takes, it ends with exactly the prices that all the changes, applied in order, would give: my store's own price where there is one, and otherwise the chain's. Another store's prices never reach it. After an undo, those are the prices that it would have had without the mistake, whether or not it had fetched it. If it calls with its stamp, all this holds even after a restore or a move to another store.
2. My register never has just a part of a promotion. Only the system that began one can add to it or publish it, and a `LAST` set is only ever published together with the earlier sets of its sender's promotion.
3. My register can always reach the present, whatever has been cleaned up, and even if it's blank.
4. No other chain of the retained pieces would have taken fewer bytes for my store.
5. Cleanup never makes my store's route cost more, from my acknowledged position or from blank, even if keeping it takes the server past 500 MB.
6. A set or an undo that got `OK` is the one that was saved under its number, and is never lost. None is applied in part, out of order or twice, even if it's sent again because its reply was lost.
7. Once a set has failed, no set that head office sent behind it on that connection is saved.
8. A new set that drops a price for a name with no token or prices never gets `OK`.
9. The present never moves back, unless the server is restored from a backup.
10. Only head office changes prices, and a store speaks only for its own registers.
11. No one store's connections keep head office or another store out.
12. With up to 3,000 stores, the size of a list or promotion that's within the limits never stops it from being published, undone or snapshotted, given the memory and disk.

## Other rules
- The latest `ACK` wins, even if it's for an older version, since a register can be wiped or restored. `SYNC` acknowledges nothing.
- A register exists from its first `ACK` until head office forgets it. Its name, like a store's, is 1 to 64 printable ASCII characters without spaces.
- If changes and a snapshot cost the same, the register gets the changes.
- A register that calls with a version inside a published promotion starts over from a snapshot.
- The first published step is sent as a snapshot, since it starts from the empty list.
- A set may be empty, name an item twice (the last one wins), or remove an item that isn't listed. A price may be 0, but not negative.
- To abandon an open promotion, its owner sends sets that restore the old prices, and marks the final one `LAST`. Registers then get an empty step. If the owner has been retired, its name has to be given a token again for that.
- An open promotion that an earlier release saved has no owner, and goes to the sender of the next set that's accepted.
- A promotion that an earlier release began, and this one finished, can be undone whole. While it's open, `UNDO` gets `ERR open`, and not `ERR missing`.
- A set that changed nothing can be undone, which changes nothing either. Undoing set 1 leaves an empty list.
- Any head office name may repeat the latest set, which doesn't make a promotion its own.
- The limits on items and on store prices apply after each set, even inside a promotion. The prices of a store that has lost its token still count.
- Any word may name a store in a change, `PRICES` or `PIECES`, even one that no store could be called. A change for such a name gets `ERR missing`, and not `ERR bad`.
- Tokens are checked as each set arrives. So a promotion can be finished after a store that an earlier part named has lost its token.
- A stamp depends only on the version and the store's list. So a register isn't made to start over if different sets led to the same prices, and a store's own price that equals the chain's makes no difference.
- A stamp that's over 64 characters, or isn't printable ASCII, gets `ERR bad`.
- In data that an earlier release saved, the versions before its present have no right stamp.
- Merges, snapshots and cleanup run once a second, so a route may get cheaper just after an append.
- When it dismisses a store or a caller that hasn't signed in, the server waits up to 2 seconds for it to hang up, so that the last reply isn't lost to a reset. It waits for at most a quarter of the quota at once for each store, and as many for all those that haven't signed in. The rest are closed straight after the reply.
