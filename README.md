# Register Price Catch Up
A TCP price feed for store registers. Head office appends numbered change sets, and the server builds merged sets and occasional snapshots from them. A register calls with its last committed version, and is sent the chain of those pieces that reaches the present in the fewest bytes.

## Running it
    stet build
    export OFFICE_TOKENS=pricing:example-office-token
    export STORE_TOKENS=leeds:example-leeds-token,york:example-york-token
    tmp/main --listen 127.0.0.1:9000

Each setting lists `name:token` pairs. Make real tokens from 16 random bytes. Nothing is encrypted, so use a private network or a TLS tunnel. The data is saved in the folder that `DATA` names, or else in ./data. After the first start, set `DATA_THERE=1`, so that the server won't start empty if that folder is missing.

In another bash shell, head office sends three sets, and then a register at version 1 catches up:

    call() { exec 3<>/dev/tcp/127.0.0.1/9000; printf '%s\n' "$@" >&3; timeout 1 cat <&3; }
    call 'HELLO example-office-token' 'APPEND 1 2' 'chips 200' 'milk 199' \
      'APPEND 2 1 LINKED' 'chips 250' 'APPEND 3 1 LAST' 'dip 0'
    call 'HELLO example-leeds-token' 'SYNC 1' 'ACK lane-1 3'

Sets 2 and 3 are one promotion, so the register gets them as one step:

    OK
    ROUTE 3 30
    CHANGES 1 3 2
    chips 250
    dip 0
    OK

## The protocol
Requests and replies are lines of words. A connection begins with `HELLO token`, and is closed after a minute's silence, or if one request takes over a minute to arrive. A request gets `OK` unless another reply is given below, and a write gets it only once it's on disk.

A *change* is a line `item cents`, or `item -` to take the item off the list. An item is 1 to 32 printable ASCII characters, without spaces. *Version* n is the price list after sets 1 to n, so version 0 is empty.

### For a register, with its store's token
| Request | Meaning |
|-|-|
| `SYNC version stamp` | Asks for the route from this version, which is 0 for a blank register. The reply is `ROUTE present bytes stamp`, with the present's stamp, and then exactly that many bytes of steps |
| `SYNC version` | The same, but takes the register's prices on trust. The reply is `ROUTE present bytes`, and then the steps |
| `ACK register version` | Says that this register has committed this version |

A step is one of these headings, followed by `count` changes:
- `CHANGES from to count`: apply them to version `from`. This may be one set, or many that were merged.
- `SNAPSHOT to count`: replace the whole list with them. This can be older than the register's own version, if that makes the route cheaper.

**Use stamps.** A *stamp* is one word of at most 64 printable ASCII characters, which identifies a version's price list. Commit the whole route together with its stamp, and give that next time. A register that has none sends `-`. The right stamp gets the same steps as `SYNC version`, and any other gets a blank register's route, which replaces the whole list.

Without stamps, a register may also commit a step at a time, each whole and together with its `to`. But if the server is restored from a backup, and a lost set's number is used for other changes, a register that had the lost set goes on charging wrong prices, and nobody is told.

If the connection drops, discard what isn't committed and call again. Send `ACK` after committing.

### For head office
| Request | Meaning |
|-|-|
| `APPEND number count` | Appends the `count` changes that follow as the next set, and publishes it |
| `APPEND number count LINKED` | Appends part of a promotion, and holds it back |
| `APPEND number count LAST` | Appends the last part, and publishes all the parts as one step |
| `STATUS` | Gets `OK latest present`: the last set appended, and the last one published |
| `PIECES` | Gets `OK n`, and a line `from to bytes` for each retained piece. A snapshot's `from` is 0 |
| `REGISTERS store` | Gets `OK n`, and a line `register version` for each of the store's registers |
| `FORGET store register` | Drops a retired register's acknowledgement |

A set is never divided, so a promotion that fits in one needs no mark. If a reply is lost, send the same set again: an exact repeat of the latest set gets `OK`, and changes nothing.

A promotion belongs to the name in `OFFICE_TOKENS` that sent its first set, through reconnections, restarts and a change of that name's token. Until it's finished, the next set from any other name gets `ERR open`, whatever its mark. So give each system a name of its own.

Several sets may be sent without waiting for their replies. A refused set closes the connection, and those behind it aren't saved. If several replies are lost, ask `STATUS` and resend from set `latest` on, since a repeat of an older one gets `ERR conflict`.

### Errors and limits
| `ERR` | Meaning | Closes the connection |
|-|-|-|
| `conflict`, `gap` | The set's number is already used, or skips one | yes |
| `open` | A promotion is unfinished, and this set is from another name, or is neither `LINKED` nor `LAST` | yes |
| `ahead` | The version is later than the present | no |
| `missing` | There's no such register | no |
| `full` | There would be over 250,000 items, or over 1,000 registers in the store | only for a set |
| `bad` | A line is malformed or over 512 bytes, or a set has over 10,000 changes | yes |
| `token`, `forbidden` | The token is wrong, or is for the other kind of caller | yes |
| `busy` | The server or this store has too many connections, or there have been too many wrong tokens, so try later | yes |
| `down` | The write may or may not have been saved, so send it again later | yes |

A store may have 1,000 connections signed in at once, or half of what the server can take if that's fewer, which depends on its limits on open files and memory. Its next `HELLO` gets `ERR busy`, which isn't counted as a wrong token, and its other connections carry on. However a connection ends, its place is free again. Head office has no quota.

## Restoring and upgrading
After a restore, a register that's past the present gets `ERR ahead` until head office has caught up. Lost sets that are resent unchanged get their old stamps again, so registers carry on as they were. If the prices differ, those with stamps start over, and those without have to be wiped.

Data from the release before stamps opens as it is, and its present gets a stamp. That release can't open it afterward, so take a backup first.

## What's retained
Every 8 published steps are merged, then every 8 of those, and so on. A price that ends where it began drops out of a merged set. A snapshot is taken when the sets since the last one take as many bytes as it does, or after 1,000 sets.

Cleanup keeps the cheapest route from each acknowledged position and from a blank register, and every piece that ends after the last snapshot but one. It deletes the rest. A register whose pieces are gone starts over from a snapshot.

## What's proved
These hold for any history of sets.

**What a register is sent**
- A register that reads its route as described above ends at the present, with exactly the prices that all the changes, applied in order, would give. That supposes that it had the right prices for the version that it called with.
- If the server doesn't recognize its stamp, it ends with those prices whatever it had before, supposing only that a register at version 0 is blank. If it does, the route is that of `SYNC version`.
- No step ends inside a promotion, that is, at a set marked `LINKED`.
- No other chain of the retained pieces takes fewer bytes to send, counting a register whose stamp isn't recognized as blank.
- A reply that's sent to its end is the `ROUTE` line, with the true number of bytes, and then just the route's steps.

**What's saved.** These are rules of the store (src/state.stet), so they're proved for every request and chore, including any that's added later.
- The prices and the pieces stay true to the sets, and no piece ends inside a promotion.
- Every register that isn't ahead of the server has a route to the present, even a blank one.
- Cleanup never makes the route cost more from an acknowledged position, or for a blank register.
- What's saved for a version's stamp never changes, and is kept while that version is the present or a piece starts from it.
- The present never moves back, and a set's number is never used again or skipped. These two are also checked at each save.

**Appending**
- Sets are accepted only in order, and none is applied twice. The feed refuses the next set only if it interrupts a promotion or makes too many items.
- A promotion belongs to the name whose token sent its first set. Until it's finished, no other name's set changes anything, and no request or chore changes its owner.
- A set with the latest set's number is confirmed if it's the same set, and otherwise only if the two collide in SHA-256.
- A set gets `OK` only after the feed has accepted it and the store has reported it saved.
- Once a set is refused or can't be saved, no later set on that connection is saved.

**Who may do what**
- A caller counts as head office, or as a store, only if the library's check found its token in that list.
- Only head office's requests append a set or forget a register. A store's acknowledgement changes one of its own registers and no other, and is refused only as `ahead` or `full`, unless it can't be saved.

### Where the proofs stop
- They assume that the library's store, connections, token check and SHA-256 work as documented.
- They know a promotion only by its marks and its sender's name, so a system has to finish one before it starts another.
- They're about calls that return, so they don't rule out a panic or running out of memory.
- The rules on what's saved hold of a new server, and each change keeps them. They aren't checked on data that's loaded from the disk.
- Who may do what is proved of every call of today's methods for appending, acknowledging and forgetting. A new method that did one of those jobs would need a claim of its own.

### What's only tested
- Parsing requests, handing their values and the saved feed to the proved code, and the text of the replies other than routes.
- That a version's stamp is the same just when its price list is, so that the server recognizes the right stamps and no others. It's a hash of the version and of the sum of the entries' SHA-256 hashes. Such sums don't collide by accident, though head office could make two collide on purpose.
- That an earlier release's data opens.
- Reading the tokens from the settings, and that a right token is let in.
- That a store can't use `STATUS`, `PIECES` or `REGISTERS`.
- That a store is held to its quota of connections, that their places are freed, and that other callers get in meanwhile.
- The limits on a line, on a set and on the number of items.
- When pieces are built, and that unneeded ones are deleted.
- That a refused or unfinished set leaves nothing behind, and that a confirmed write survives a crash or a power failure whole.

The tests include random histories that go through the protocol beside a model, with repeated, refused and unfinished sets, several senders, several stores, restarts and restores. test/largest.py runs the built server at its largest sizes, and test/crowded.py has one store try to fill a small one.
