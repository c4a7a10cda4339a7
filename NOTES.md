# Notes

## Rules that must always hold
1. Whichever route my register takes, it ends with exactly the prices that all the changes, applied in order, would give: my store's own price where there is one, and otherwise the chain's. Another store's prices never reach it. After an undo, those are the prices that it would have had without the mistake, whether or not it had fetched it. If it calls with its stamp, all this holds even after a restore or a move to another store.
2. My register never has just a part of a promotion. Only the system that began one can add to it or publish it, and a `LAST` set is only ever published together with the earlier sets of its sender's promotion.
3. My register can always reach the present, whatever has been cleaned up, and even if it's blank.
4. No other chain of the retained pieces would have taken fewer bytes for my store.
5. Cleanup never makes my store's route cost more, from my acknowledged position or from blank, even if keeping it takes the server past 500 MB.
6. A set or an undo that got `OK` is the one that was saved under its number, and is never lost. None is applied in part, out of order or twice, even if it's sent again because its reply was lost.
7. Once a set has failed, no set that head office sent behind it on that connection is saved.
8. A new set that drops a price for a name with no token or prices never gets `OK`.
9. The present never moves back, unless the server is restored from a backup.
10. Only head office changes prices, and a store speaks only for its own registers.
11. No one store's connections keep head office or another store out.
12. With up to 3,000 stores, the size of a list or promotion that's within the limits never stops it from being published, undone or snapshotted, given the memory and disk.

## Other rules

### Sets and promotions
- A set may be empty, or remove an item that isn't listed. A price may be 0, but not negative.
- Tabs, carriage returns and a number's leading zeros make no difference to a set. An empty line is malformed, and so is a request in small letters.
- Any head office name may repeat the latest set, which doesn't make a promotion its own.
- Tokens, and the limits on items and store prices, are checked for each set, even inside a promotion. So a promotion can be finished after a store that an earlier part named has lost its token, and that store's prices still count toward the limit.
- Any word may name a store in a change or a request, even one that no store could be called. A change for such a name gets `ERR missing`, and not `ERR bad`.
- An abandoned promotion reaches registers as an empty step. If its owner has been retired, that name has to be given a token again to abandon it.
- A set that changed nothing can be undone, which changes nothing either. Undoing set 1 leaves an empty list.

### Registers and routes
- A register exists from its first `ACK` until head office forgets it. Its name, like a store's, is 1 to 64 printable ASCII characters without spaces.
- The latest `ACK` wins, even if it's for an older version, since a register can be wiped or restored. `SYNC` acknowledges nothing.
- If changes and a snapshot cost the same, the register gets the changes. The first published step is sent as a snapshot, since it starts from the empty list.
- A version inside a published promotion can be acknowledged, but a register that calls with one starts over from a snapshot.
- A stamp depends only on the version and the store's list. So a register isn't made to start over if different sets led to the same prices, and a store's own price that equals the chain's makes no difference.

### Background work
- Merges, snapshots and cleanup run once a second, so a route may get cheaper just after an append.
- Every 8 published steps are merged, then every 8 of those, and so on.
- A snapshot is taken when the sets since the last one take as many bytes as it does, or after 1,000 sets. Those are the bytes of the chain's step, plus, for each store whose step is different, 64 and the bytes of its lines that aren't the chain's.
- Besides the cheapest routes, cleanup keeps every piece that ends after the last snapshot but one.

### Connections
- A `HELLO` that's over its store's quota isn't counted as a wrong token, and the store's other connections carry on. However a connection ends, its place is free again.
- When it dismisses a store or a caller that hasn't signed in, the server waits up to 2 seconds for it to hang up, so that the last reply isn't lost to a reset. It waits for at most a quarter of the quota at once for each store, and as many for all those that haven't signed in. The rest are closed straight after the reply.

### Data from past releases
- In data from before stamps, the present gets a stamp, and older versions have no right one.
- An open promotion from before promotions had owners goes to the sender of the next set that's accepted.
- Undoing a set that was published before there was an `UNDO` gets `ERR missing`. A promotion that was still open then gets `ERR open`, and can be undone whole once it's finished.
