# Register Price Catch Up
A TCP price feed for store registers. Head office appends numbered change sets, and the server builds merged sets and occasional snapshots from them. A register calls with its last committed version, and is sent the chain of those pieces that reaches the present in the fewest bytes. A store may have prices of its own, which only its registers are sent.

## Running it
    stet build
    export OFFICE_TOKENS=pricing:example-office-token
    export STORE_TOKENS=leeds:example-leeds-token,york:example-york-token
    tmp/main --listen 127.0.0.1:9000

Each setting lists `name:token` pairs. Make real tokens from 16 random bytes. Nothing is encrypted, so use a private network or a TLS tunnel. The data is saved in the folder that `DATA` names, or else in ./data. After the first start, set `DATA_THERE=1`, so that the server won't start empty if that folder is missing.

In another bash shell, head office sends three sets, and then a register at version 1 catches up:

    call() { exec 3<>/dev/tcp/127.0.0.1/9000; printf '%s\n' "$@" >&3; timeout 1 cat <&3; }
    call 'HELLO example-office-token' 'APPEND 1 2' 'chips 200' 'milk 199' \
      'APPEND 2 1 LINKED' 'chips 250' 'APPEND 3 1 LAST' 'dip 0'
    call 'HELLO example-leeds-token' 'SYNC 1' 'ACK lane-1 3'

Sets 2 and 3 are one promotion, so the register gets them as one step:

    OK
    ROUTE 3 30
    CHANGES 1 3 2
    chips 250
    dip 0
    OK

## The protocol
Requests and replies are lines of words. A connection begins with `HELLO token`, and is closed after a minute's silence, or if one request takes over a minute to arrive. A request gets `OK` unless another reply is given below, and a write gets it only once it's on disk.

Head office sends *changes*, which apply in order. One set may mix the chain's with many stores'.

| Change | Meaning |
|-|-|
| `item cents` | Sets the chain's price. A store's own price stays, even if it equalled the chain's |
| `item -` | Recalls the item: takes it off everywhere, and drops every store's own price for it |
| `item cents store` | Gives the store its own price, even for an item that the chain doesn't list. The name needs a store token |
| `item - store` | Drops that price, if there is one. The store goes back to the chain's price, or loses the item if there's none. The name needs a store token, or else some price of its own just before the set, counting an open promotion's earlier sets |

An item is 1 to 32 printable ASCII characters, without spaces. A store's *list* is the chain's, with its own prices laid over it, which it keeps even if it loses its token. *Version* n is the list after sets 1 to n, so version 0 is empty, and all stores share the same numbers.

### For a register, with its store's token
| Request | Meaning |
|-|-|
| `SYNC version stamp` | Asks for the route from this version, which is 0 for a blank register. The reply is `ROUTE present bytes stamp`, with the present's stamp, and then exactly that many bytes of steps |
| `SYNC version` | The same, but takes the register's prices on trust. The reply is `ROUTE present bytes`, and then the steps |
| `ACK register version` | Says that this register has committed this version |

A register is sent its own store's list, by the route that's cheapest for that store. A step is one of these headings, followed by `count` lines in no particular order, each `item cents`, or `item -` to take the item off the list:
- `CHANGES from to count`: apply them to version `from`. This may be one set, or many that were merged. It has just the items whose price in this store differs between the two versions, so it may be empty.
- `SNAPSHOT to count`: replace the whole list with them. This can be older than the register's own version, if that makes the route cheaper.

**Use stamps.** A *stamp* is one word of at most 64 printable ASCII characters, which identifies a version and the store's list at it. Commit the whole route together with its stamp, and give that next time. A register that has none sends `-`. The right stamp gets the same steps as `SYNC version`, and any other gets a blank register's route, which replaces the whole list. So a register that's carried to another store starts over if their lists differ at its version.

Without stamps, a register may also commit a step at a time, each whole and together with its `to`. But if the server is restored from a backup, and a lost set's number is used for other changes, a register that had the lost set goes on charging wrong prices, and nobody is told. So does one that's carried to another store without being wiped.

If the connection drops, discard what isn't committed and call again. Send `ACK` after committing.

### For head office
| Request | Meaning |
|-|-|
| `APPEND number count` | Appends the `count` changes that follow as the next set, and publishes it |
| `APPEND number count LINKED` | Appends part of a promotion, and holds it back |
| `APPEND number count LAST` | Appends the last part, and publishes all the parts as one step. A promotion has to be open |
| `UNDO number` | Appends and publishes set `number`, which takes back the set or the whole promotion before it |
| `STATUS` | Gets `OK latest present`: the last set appended, and the last one published |
| `PIECES` | Gets `OK n`, and a line `from to bytes` for each retained piece. A snapshot's `from` is 0. The bytes are those for a store that never had its own prices |
| `PIECES store` | The same, with the bytes that this store would be sent |
| `PRICES store` | Gets `OK n`, and a line `item own chain` for each of the store's own prices at the present, in byte order of item. `chain` is the chain's price, or `-` |
| `REGISTERS store` | Gets `OK n`, and a line `register version` for each of the store's registers |
| `FORGET store register` | Drops a retired register's acknowledgement |

A set is never divided, so a promotion that fits in one is sent with no mark. If a reply is lost, send the same set again: an exact repeat of the latest set gets `OK`, and changes nothing.

A promotion belongs to the name in `OFFICE_TOKENS` that sent its first set, through reconnections, restarts and a change of that name's token. Until it's finished, the next set from any other name gets `ERR open`, whatever its mark. So give each system a name of its own.

Several sets may be sent without waiting for their replies. A refused set closes the connection, and those behind it aren't saved. If several replies are lost, ask `STATUS` and resend from set `latest` on, since a repeat of an older one gets `ERR conflict`.

### Taking back a mistake
If set 7 was a mistake, send `UNDO 8`, from any head office name. Each price that the mistake changed goes back to what it was, whether it's the chain's or a store's own. Items that it added go, and those that it recalled return with their store prices, however many there are, and even for a store that has lost its token. To a register it's just the next version.

An undo is numbered, repeated and refused as any set is, though an `UNDO` and an `APPEND` are never repeats of each other. Undoing an undo brings the mistake back, so older sets are out of reach.

**A promotion is taken back whole,** so that no register is left with a part of it. While one is unfinished, `UNDO` gets `ERR open`, even from its owner. So a mistake can't be undone or corrected while a promotion is open, and is out of `UNDO`'s reach once that's finished or abandoned.

A mistake and its undo are merged no sooner than other sets, so a register that commits a step at a time may hold the mistake between them.

### Errors and limits
| `ERR` | Meaning | Closes the connection |
|-|-|-|
| `conflict`, `gap` | The set's number is already used, or skips one | yes |
| `open` | A promotion is unfinished, and this set is from another name, is an `UNDO`, or is neither `LINKED` nor `LAST` | yes |
| `ahead` | The version is later than the present | no |
| `missing` | There's no such register, the set gives a price to a name with no store token, it drops one for a name with neither a token nor any prices, it's marked `LAST` when no promotion is open, or there's nothing to undo | only for a set or an undo |
| `full` | There would be over 250,000 items in the chain's list, over 250,000 store prices in all, or over 1,000 registers in the store | only for a set |
| `bad` | A line is malformed or over 512 bytes, or a set has over 10,000 changes | yes |
| `token`, `forbidden` | The token is wrong, or is for the other kind of caller | yes |
| `busy` | The server or this store has too many connections, or there have been too many wrong tokens, so try later | yes |
| `down` | The write may or may not have been saved, so send it again later | yes |

A set is judged first as a repeat, or for `conflict`, `gap` and `open`, then for `missing`, and then for `full`.

**A chain may have up to 3,000 stores,** counting any that has lost its token but still has prices. Up to that number, any list or promotion within the limits can be published, undone and snapshotted, given the memory and disk. More stores aren't refused, but nothing is promised for them. Linux allows a setting 128 KiB, so with 3,000 in `STORE_TOKENS`, a name and its token can average 41 characters together.

A store may have 1,000 connections signed in at once, or half of what the server can take if that's fewer, which depends on its limits on open files and memory. Its next `HELLO` gets `ERR busy`, which isn't counted as a wrong token, and its other connections carry on. However a connection ends, its place is free again. Head office has no quota.

## Restoring and upgrading
After a restore, a register that's past the present gets `ERR ahead` until head office has caught up. Lost sets that are resent unchanged get their old stamps again, so registers carry on as they were. If the prices differ, those with stamps start over, and those without have to be wiped.

**After a restore, never just carry on with an unfinished promotion.** If its earlier sets were lost, its `LAST` set gets `ERR missing`. But the server can't tell a middle set from a first one, so a `LINKED` set begins a new promotion, and that's then published without the lost part. So stop head office's systems before restoring, and have each ask `STATUS` before it sends anything:
- If `latest` is past `present`, the backup has a promotion's sets up to `latest`. Its owner sends the rest of that same promotion from `latest` + 1, or abandons it, before any other is sent.
- Any promotion that the backup has no part of is sent again whole, from its first set, under the next free numbers.

Data from earlier releases opens as it is, and the stamps that registers hold stay right. If it's from before stamps, its present gets one. Its latest set can be undone, unless it's from before `UNDO`, which then gets `ERR missing`. An earlier release can't open the data afterward, so take a backup first.

## What's retained
Every 8 published steps are merged, then every 8 of those, and so on. A price that ends where it began drops out of a merged set. A snapshot is taken when the sets since the last one take as many bytes as it does, or after 1,000 sets. For that rule, the bytes of a set or a snapshot are those of the chain's step, plus, for each store whose step is different, 64 and the bytes of its lines that aren't the chain's.

Cleanup keeps each store's cheapest route from each of its acknowledged positions and from a blank register, and every piece that ends after the last snapshot but one. It deletes the rest. A register whose pieces are gone starts over from a snapshot.

## Size and speed
slow/stores.py runs the built server with 30,000 items and 200 stores of 1,000 prices each, once with the stores pricing different items and once the same ones. These are its results over loopback on a 4-core machine. The rows follow one another on one server, and leave 270 registers at old positions along the way. A sync is from five versions back, and includes connecting.

| Work | Set: median, 99th percentile | Sync: median, 99th percentile | Peak memory |
|-|-|-|-|
| Loading, which takes 2 to 3 s, and then 200 blank registers at once | | | 65 to 80 MB |
| 3,000 sets of 5 chain and 5 store prices | 1 to 3 ms, 6 to 30 ms | 1 to 2 ms, 3 to 7 ms | 170 to 195 MB |
| 3,000 sets of a price for every store | 3 to 4 ms, 35 to 50 ms | 2 ms, 5 to 6 ms | 265 to 300 MB |
| 70 sets of 1,000 chain prices, and then every price three times | | | 295 to 330 MB |

A write that arrives while a snapshot is being built can wait up to 500 ms. A single set that recalls all 250,000 store prices holds up other writes for about 4 s.

An undo takes about as long as the mistake did. With 200 stores, that's a median of 2 ms for a price in every store, and 1 to 2 s after a recall of all 200,000 store prices.

**At that size, a wrong catalog can be undone within 500 MB** (`STET_MEMORY=500000000`), or the old one sent again. With codes of 13 digits, the undo takes 3 to 6 s and peaks at 300 to 345 MB. Changes may use only three quarters of the limit. So if many changes of that size come faster than cleanup, one may get `ERR down` or have its connection reset, and can be sent again a few seconds later.

**Registers in storage can take it past 500 MB,** since their cheapest routes are always kept, and a piece that's kept for one store holds every store's lines. In separate runs that changed all 200,000 store prices 30 times over, it reached 230 MB with one register in storage. With another put in storage each time, it grew by about 11 MB for each, and ended at 425 MB. Under a memory limit, sets then get `ERR down`. `FORGET` releases such a register's pieces, and it then starts over from a snapshot.

**The largest chain needs about 1.6 GB,** so give it a limit of 3 GB or none. slow/largest_chain.py runs 3,000 stores, 250,000 items and 250,000 store prices, with the longest codes and prices, in random order.

| Work | Time | Peak memory |
|-|-|-|
| Loading | 7 to 8 s | 220 to 260 MB |
| 5,000 sets of one line | A median of 3 ms, but up to 2 s during a snapshot or cleanup, which come every 1,000 sets | 1 GB, mostly for each store's stamps at up to 2,000 recent versions |
| The largest promotion, which changes a million prices | 16 to 20 s for its `LINKED` sets, and 5 to 8 s for its `LAST` | 1.4 GB |
| Its undo, which is one change and holds up other writes | 15 to 21 s, or 8 s with 2 stores and the items in order | 1.6 GB |
| A restart after that | 5 to 7 s | 1 GB |

## What's proved
These hold for any history of sets, including undos, and for every store.

**What a register is sent**
- A register that reads its route as described above ends at the present, with exactly the prices that all the changes, applied in order, would give: its store's own where there is one, and otherwise the chain's, whatever other stores have. That supposes that it had its store's right prices for the version that it called with.
- If the server doesn't recognize its stamp, it ends with those prices whatever it had before, supposing only that a register at version 0 is blank. If it does, the route is that of `SYNC version`.
- A step has just the items whose price in that store differs between its two versions.
- No step ends inside a promotion, that is, at a set marked `LINKED`.
- No other chain of the retained pieces takes fewer bytes to send to that store, counting a register whose stamp isn't recognized as blank.
- A reply that's sent to its end is the `ROUTE` line, with the true number of bytes, and then just the route's steps.

**What's saved.** These rules (src/state.stet) are proved for every request and all background work, including any that's added later.
- The prices and the pieces stay true to the sets, and no piece ends inside a promotion.
- Every register that isn't ahead of the server has a route to the present, even a blank one.
- Cleanup never makes a store's route cost more from a position that it has acknowledged, or for a blank register.
- What's saved for a version's stamps never changes, and is kept while that version is the present or a piece starts from it.
- Whenever a version is published, what's needed to undo it is saved, and is kept while it's the present.
- Short of a restore from a backup, the present never moves back, and a set's number is never used again or skipped. These two are also checked at each save.

**Appending**
- Sets are accepted only in order, and none is applied twice.
- The next set is refused if it interrupts a promotion, gives a price to a name that isn't among the stores, drops one for such a name that has no prices of its own, is marked `LAST` when no promotion is open, or is an undo with nothing to take back. Any other is accepted, unless it's an `APPEND` that makes too many items or store prices. Saving it can still fail, as described below.
- After an undo, the chain's prices and each store's own are exactly those from before the set or promotion that it took back. So a register's route ends with those, whether or not it had fetched the mistake.
- A `LAST` set is only published in one step with the `LINKED` sets just before it, and never with those that belong to another name. An open promotion that a release from before owners saved belongs to no name yet.
- A promotion belongs to the name whose token sent its first set. Until it's finished, no other name's set changes anything, and its owner stays the same.
- A set with the latest set's number is confirmed if it's the same set, and otherwise only if the two collide in SHA-256.
- A set gets `OK` only after it has been accepted and saved.
- Once a set is refused or can't be saved, no later set on that connection is saved. If it's the `APPEND` or `UNDO` line itself that gets `ERR bad`, closing the connection is only tested.

**Who may do what**
- A caller counts as head office, or as a store, only if the library's check found its token in that list.
- A route is only ever worked out for the store whose token the caller gave.
- Only head office's requests append a set or forget a register. A store's acknowledgement changes one of its own registers and no other, and is refused only as `ahead` or `full`.

### Where the proofs stop
- They don't say that a change can be saved. An accepted set, undo or acknowledgement may still get `ERR down` if memory or the disk is short.
- They assume that the library's database, connections, token check and SHA-256 work as documented.
- They know a promotion only by its marks and its sender's name, so a system has to finish one before it starts another, and can't carry on with one whose start a restore has lost.
- They're about calls that return, so they don't rule out a panic or running out of memory.
- The rules on what's saved hold of a new server, and each change keeps them. They aren't checked on data that's loaded from the disk.
- Who may do what is proved of every call of today's methods for appending, acknowledging and forgetting. A new method that did one of those jobs would need a claim of its own.

### What's only tested
- Parsing requests, and the text of the replies other than routes.
- That the proved code is given the request's values, the stores' names and the saved data, and that `SYNC` sends the route and stamp that were worked out for it.
- That `PRICES` leaves out none of a store's prices, and has each once and in order. Those that are found for it are proved right.
- That a version's stamp is the same just when the store's list is, so that the server recognizes the right stamps and no others. It's a hash of the version and of the sum of the entries' SHA-256 hashes. Such sums don't collide by accident, though head office could make two collide on purpose.
- That an earlier release's data opens with the same steps and stamps, and that its latest set can be undone just if that release had `UNDO`.
- Reading the tokens from the settings, and that a right token is let in.
- That a store can't use `STATUS`, `PIECES`, `PRICES` or `REGISTERS`.
- That a store is held to its quota of connections, that their places are freed, and that other callers get in meanwhile.
- The limits on a line, on a set and on the numbers of items and store prices.
- How much memory and time anything takes.
- That with up to 3,000 stores, every piece and undo fits in the 64 MiB that the database allows a row.
- When pieces are built, and that unneeded ones are deleted.
- That a refused or unfinished set leaves nothing behind, and that a confirmed write survives a crash or a power failure whole.

The tests include random histories that go through the protocol beside a model, with repeated, refused and unfinished sets, several senders, several stores with their own prices, recalls, undos, registers that move, restarts and restores. test/largest.py runs the built server at its largest sizes, and test/crowded.py has one store try to fill a small one. Other scripts in test/ publish large promotions and run the background work with up to 2,200 stores, and undo a wrong catalog within 500 MB. In slow/, undo.sh runs the largest undo, and mistakes.py draws wrong catalogs and puts them right within 500 MB.
