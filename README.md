# Register Price Catch Up
This server keeps the registers of a supermarket chain up to date with head office's prices. Head office sends it numbered batches of price changes over TCP. A register says which batch it had last, and the server sends whatever brings it up to date in the fewest bytes. One that missed a minute gets a few changes, and one that spent months in storage may get a whole new price list. No register ever gets just a part of a promotion.

## Try it
You need the `stet` toolchain and bash. From this folder, build the server and start it with a new, temporary data folder:

    stet build
    export OFFICE_TOKENS=pricing:example-office-token
    export STORE_TOKENS=leeds:example-leeds-token,york:example-york-token
    DATA=$(mktemp -d) tmp/main --listen 127.0.0.1:9000

It warns that it has no data or backup yet, and then says that it's listening. In a second shell, define a function that sends some lines and prints the replies. Then sign in as head office, and send two batches. Prices are in cents.

    call() { exec 3<>/dev/tcp/127.0.0.1/9000; printf '%s\n' "$@" >&3; timeout 1 cat <&3 || true; }
    call 'HELLO example-office-token' \
      'APPEND 1 3' 'chips 200' 'dip 150' 'milk 199' \
      'APPEND 2 1' 'milk 189'

That prints `OK` three times. Now call as a register in Leeds that has only the first batch. It asks for the rest, and then says that it has saved them:

    call 'HELLO example-leeds-token' 'SYNC 1' 'ACK lane-1 2'

The server sends 23 bytes, which take the register from batch 1 to batch 2 with one change:

    OK
    ROUTE 2 23
    CHANGES 1 2 1
    milk 189
    OK

Press Ctrl-C in the first shell to stop the server.

## The words used here
- A **set** is one numbered batch of changes.
- A store's **list** has the prices that it charges. Those are the chain's, except where head office has given that store its **own price**.
- **Version** n is the list after sets 1 to n. All stores share the numbers. Version 0 is the empty list, which a **blank** register has.
- A **promotion** is several linked sets that have to reach a register together. It's **open** until its last set arrives.
- A set is **published** when registers can fetch it. That happens at once, unless it's part of an open promotion. The **present** is the newest published version.
- A **piece** is the server's saved record of how two versions differ. It makes one for each published set or promotion. In the background, it also **merges** adjacent pieces into longer ones, and takes **snapshots**, which are pieces that hold the whole list.
- A **step** is what one store is sent for one piece, and a **route** is a series of steps that ends at the present. The **cheapest** route is the one with the fewest bytes.
- A register's **position** is the version that it last **acknowledged**, by saying that it had saved it. **Cleanup** deletes the old pieces that aren't on any store's cheapest route, from its positions or from blank. A register whose pieces are gone **starts over** from a snapshot.
- A **stamp** is a fingerprint of a version and a store's list at it. It lets the server notice a register that has the wrong prices for its version.

## What's proved, and what's only tested
`stet prove --thorough` checks the proofs, and `stet test --thorough --scripts` runs the tests.

**These are proved** for every store, and for any history of sets and undos:
- A register that starts with the right prices and reads its route ends with exactly the list that all the changes, applied in order, give its store. If its stamp isn't recognized, it ends with that list whatever it had, so long as a register at version 0 is blank. A recognized stamp doesn't change the route.
- No step ends inside a promotion, and each has just the prices that differ between its two versions.
- Every register that isn't ahead of the server has a route, and no other route through the saved pieces is cheaper. The reply has just that route, with its true size.
- Cleanup never makes a store's route cost more, from one of its positions or from blank.
- Sets are accepted only in order, and none is applied twice. A set gets `OK` only once it's saved, and a different set with its number is refused, unless the two collide in SHA-256. Only a restore moves the present back.
- The next set is refused in the cases that are listed below for `ERR open` and `ERR missing`, and otherwise only for making too many items or store prices, which never stops an undo. Once a set is refused or can't be saved, no later set on that connection is saved.
- Only the name that began a promotion can add to it, and its last set is only published together with the earlier ones. One that's still open in data from before promotions had owners belongs to no name yet.
- An undo restores exactly the prices from before the last published set or promotion. Each new version is saved with what's needed to undo it.
- What's saved for a version's stamps never changes, and is kept while a route can start there.
- A caller is only ever the one whose token it gave. Only head office appends sets or forgets registers, and a route is only worked out for the caller's store. An acknowledgement changes just one of that store's registers, and is refused only as `ahead` or `full`.

**The proofs have limits.** They assume that the library's database, connections, token check and SHA-256 work as documented. They don't rule out a panic, or running out of memory or disk, so a write that's accepted may still get `ERR down`. They show that a new server's data is right and that each change keeps it so, but don't check data that's loaded from the disk. They know a promotion only by its marks and its sender's name, so a system has to finish one before it starts another.

**These are only tested:**
- Requests and settings are parsed correctly, and the proved code is given the right values. A right token is let in, and a malformed request closes the connection.
- `SYNC` sends the route and stamp that were worked out for it, and the other replies have the right text. The prices that `PRICES` finds are proved right, but not that it finds each one once and in order.
- Two stamps for a version are the same just when the lists are. Stamps are made from a sum of SHA-256 hashes, which won't collide by accident, though head office could make two collide on purpose.
- A confirmed write survives a crash or a power failure, and a refused or unfinished set leaves nothing behind.
- Data from past releases opens with the same steps, stamps, repeats and undo.
- A store can't use `STATUS`, `PIECES`, `PRICES` or `REGISTERS`, or crowd other callers out.
- The limits on lines, sets, items and store prices are enforced, and everything within them can be saved for up to 3,000 stores.
- Pieces are built and deleted when they should be, and the times and memory are as given below.

## Running it for real
`OFFICE_TOKENS` and `STORE_TOKENS` list `name:token` pairs, with commas between them. Give each store and each head office system a name of its own, and make each token from 16 random bytes. Nothing is encrypted, so use a private network or a TLS tunnel.

The data is saved in the folder that `DATA` names, or else in ./data. After the first start, set `DATA_THERE=1`, so that the server won't start empty if that folder is missing.

### Backing up, restoring and upgrading
**To take a backup, stop the server, and copy the data folder,** as in `cp -a data backup`. Then start the server again. A copy that's made while it's running may lack confirmed sets, or may not open.

**To restore one,** stop head office's systems and the server, replace the data folder with a copy of the backup, and start the server. A register that's past the present gets `ERR ahead` until head office has caught up. If the lost sets are resent unchanged, registers carry on with their old stamps. If the prices differ, registers with stamps start over, and those without have to be wiped.

**After a restore, never just carry on with an unfinished promotion.** The server can't tell a promotion's middle set from a first one, and would publish it without the lost part. So have each system ask `STATUS` before it sends anything:
- If `latest` is past `present`, the backup has a promotion's sets up to `latest`. Its owner sends the rest from `latest` + 1, or abandons it, before any other set is sent.
- A promotion that the backup has no part of is sent again whole, under the next free numbers.

**Take a backup before you upgrade,** since an older release may not open the data afterward. Data from any past release opens as it is, and registers' stamps stay right.

## The protocol
Requests and replies are lines of words. A connection begins with `HELLO token`. It's closed after a minute's silence, or if one request takes over a minute to arrive. A request gets `OK` unless another reply is given below, and a write gets it only once it's on disk.

### For a register, with its store's token
| Request | Meaning |
|-|-|
| `SYNC version stamp` | Asks for the route from this version. The reply is `ROUTE present bytes stamp`, with the present's stamp, and then exactly that many bytes of steps |
| `SYNC version` | The same, but takes the register's prices on trust. The reply is `ROUTE present bytes`, and then the steps |
| `ACK register version` | Says that this register has saved this version |

A step is one of these headings, and then `count` lines in no particular order. Each is `item cents`, or `item -` to take the item off the list.
- `CHANGES from to count` means apply them to version `from`. It has just the items whose price in this store differs between the two versions, so it may be empty.
- `SNAPSHOT to count` means replace the whole list with them. It can be older than the register's own version, if that makes the route cheaper.

**Use stamps.** A stamp is one word of at most 64 printable ASCII characters. Save the whole route together with its stamp, and give that next time, or `-` if you have none. The right stamp gets the same steps as `SYNC version`, and any other gets a blank register's route.

Without stamps, a register may also save a step at a time, each whole and together with its `to`. But after a restore, or a move to another store, it may go on charging wrong prices, and nobody is told.

If the connection drops, discard what isn't saved and call again. Send `ACK` after saving.

### For head office
| Request | Meaning |
|-|-|
| `APPEND number count` | Appends the `count` changes that follow as the next set, and publishes it |
| `APPEND number count LINKED` | Appends part of a promotion, and holds it back |
| `APPEND number count LAST` | Appends the open promotion's last part, and publishes all the parts as one step |
| `UNDO number` | Appends and publishes set `number`, which takes back the set or the whole promotion before it |
| `STATUS` | Gets `OK latest present`: the last set appended, and the last one published |
| `PIECES` | Gets `OK n`, and a line `from to bytes` for each piece. A snapshot's `from` is 0. The bytes are those for a store that never had its own prices |
| `PIECES store` | The same, with the bytes that this store would be sent |
| `PRICES store` | Gets `OK n`, and a line `item own chain` for each of the store's own prices at the present, in byte order of item. `chain` is the chain's price, or `-` |
| `REGISTERS store` | Gets `OK n`, and a line `register version` for each of the store's registers |
| `FORGET store register` | Drops a retired register's position |

A set's changes apply in order, and may mix the chain's with many stores'. An item is 1 to 32 printable ASCII characters, without spaces.

| Change | Meaning |
|-|-|
| `item cents` | Sets the chain's price. A store's own price stays, even if it equalled the chain's |
| `item -` | Recalls the item: takes it off everywhere, and drops every store's own price for it |
| `item cents store` | Gives the store its own price, even for an item that the chain doesn't list. The name needs a store token, but keeps the price if it loses that |
| `item - store` | Drops that price, if there is one. The store goes back to the chain's price, or loses the item if there's none. The name needs a store token, or else some price of its own just before the set, counting an open promotion's earlier sets |

**If a reply is lost,** send the same set again. An exact repeat of the latest set gets `OK`, and changes nothing. Several sets may be sent without waiting, but a refused one closes the connection, and those behind it aren't saved. If several replies are lost, ask `STATUS` and resend from set `latest` on, since a repeat of an older one gets `ERR conflict`.

**A promotion** that fits in one set needs no mark, since a set is never divided. A longer one belongs to the name that sent its first set, through reconnections, restarts and a change of token. While it's open, the next set from any other name gets `ERR open`. To abandon it, its owner sends sets that restore the old prices, and marks the final one `LAST`.

**If set 7 was a mistake,** send `UNDO 8`, from any head office name. Every price goes back to what it was. Added items go, and recalled ones return with all their store prices, even for a store that has lost its token.
- An undo is numbered, repeated and refused as any set is, though an `UNDO` and an `APPEND` are never repeats of each other.
- Undoing an undo brings the mistake back, so older sets are out of reach.
- A promotion is taken back whole. While one is open, nobody can undo or correct an earlier mistake, and afterward that mistake is out of `UNDO`'s reach.
- To a register, an undo is just the next version. One that saves a step at a time may hold the mistake on its way there.

### Errors and limits
| `ERR` | Meaning | Closes the connection |
|-|-|-|
| `conflict`, `gap` | The set's number is already used, or skips one | yes |
| `open` | A promotion is open, and this set is from another name, is an `UNDO`, or is neither `LINKED` nor `LAST` | yes |
| `ahead` | The version is later than the present | no |
| `missing` | There's no such register, the set gives a price to a name with no store token, it drops one for a name with neither a token nor any prices, it's marked `LAST` when no promotion is open, or there's nothing to undo | only for a set or an undo |
| `full` | There would be over 250,000 items in the chain's list, over 250,000 store prices in all, or over 1,000 registers in the store | only for a set |
| `bad` | A line is malformed or over 512 bytes, or a set has over 10,000 changes | yes |
| `token`, `forbidden` | The token is wrong, or is for the other kind of caller | yes |
| `busy` | The server or this store has too many connections, or there have been too many wrong tokens, so try later | yes |
| `down` | The write may or may not have been saved, so send it again later | yes |

A set is judged first as a repeat, or for `conflict`, `gap` and `open`, then for `missing`, and then for `full`.

A chain may have up to 3,000 stores, counting any that has lost its token but still has prices. More aren't refused, but nothing is promised for them. Linux allows a setting 128 KiB, so with 3,000 in `STORE_TOKENS`, a name and its token can average 41 characters together.

A store may have 1,000 connections signed in at once, or half of what the server's open files and memory allow, if that's fewer. Its next `HELLO` gets `ERR busy`. Head office has no such quota.

## Size and speed
These figures are from several runs over loopback on a shared 4-core machine, whose load made the times vary widely. The first table has 30,000 items, and 200 stores with 1,000 prices each. Its rows follow one another on one server. To repeat it, run `slow/run.sh tmp/main slow/stores.py`.

| Work | Median set | Median sync from five versions back | Peak memory |
|-|-|-|-|
| Loading, which takes 1 to 3 s, and then 200 blank registers at once | | | 60 to 110 MB |
| 3,000 sets of 5 chain and 5 store prices | 0.5 to 6 ms | 0.5 to 5 ms | 165 to 205 MB |
| 3,000 sets of a price for every store | 1.5 to 8 ms | 0.5 to 5 ms | 265 to 300 MB |
| 70 sets of 1,000 chain prices, and then every price three times | | | 290 to 330 MB |

The first peak is higher when a snapshot happens to come near the end of the loading. A write can wait up to half a second for a snapshot, and a few seconds for a recall of every store price. An undo takes about as long as the mistake did.

**At that size, a wholly wrong catalog can be undone within 500 MB** (`STET_MEMORY=500000000`), or the old one sent again. The undo takes 3 to 6 s, and peaks at 300 to 345 MB. Changes may use only three quarters of the limit. So if many of that size come faster than cleanup, one may get `ERR down` or have its connection reset, and can be sent again a few seconds later.

**Registers in storage can take it past 500 MB,** since their routes are always kept. When every store price changed between one such register and the next, each added about 11 MB. Under a memory limit, sets then get `ERR down`, until `FORGET` releases those registers.

**The largest chain needs up to 1.6 GB,** so give it a limit of 3 GB or none. slow/largest_chain.py, which is run in the same way, has 3,000 stores, 250,000 items and 250,000 store prices.

| Work | Time | Peak memory |
|-|-|-|
| Loading | 3 to 8 s | 200 to 280 MB |
| 5,000 sets of one line | A median of 1 to 6 ms, but up to 2 s during a snapshot or cleanup | 1 to 1.1 GB |
| The largest promotion, which changes a million prices | 7 to 20 s for its `LINKED` sets, and 3 to 8 s for its `LAST` | 1.2 to 1.4 GB |
| Its undo, which holds up other writes | 9 to 21 s | 1.3 to 1.6 GB |
| A restart after that | 2 to 7 s | Up to 1 GB |
