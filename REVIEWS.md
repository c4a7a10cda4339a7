# Reviews
The bugs below have since been fixed, and the owner has settled the questions. README.md and NOTES.md say what holds today.

## 2027-01-08, after `UNDO` (f150b2d)
There are two bugs, and both need a chain of about 2,000 stores. No register that called with its stamp ended with a wrong price.

### Bugs
Both start from this list, which is within README.md's limits. It gives none on the number of stores.
- N stores, `s0` onward, have tokens.
- Sets 1 to 25 give the chain the 250,000 items `x000000` to `x249999`, at 199.
- More sets of 10,000 changes give each store 100 prices of its own. Store `s`*j* gets 179 for the items numbered *j*, *j* + 2,500, *j* + 5,000, and so on.

**1. An allowed promotion can never be published, and blocks every other price change.**
- *Input:* N is 2,200, so the list takes 47 sets. Pricing reprices every item to 189, in sets 48 to 71, marked `LINKED`, and set 72, marked `LAST`.
- *Right answer:* `OK`, and the present is 72, since there are just 250,000 items and 220,000 store prices. README.md says of `ERR down` to "send it again later".
- *What happened:* Sets 48 to 71 get `OK`, and set 72 gets `ERR down`. It does so again after a restart, as does an empty `LAST` set. The log says `"feed.pieces": a row can't be larger than 67108864 bytes`. `STATUS` stays at `OK 71 47`, and `UNDO 72` and a one-line set from either name get `ERR open`. Abandoning the promotion, by sending all 250,000 old prices, does free the server. The promotion works with 2,000 stores.

**2. Snapshots and cleanup stop, so memory keeps growing and sets stall.**
- *Input:* N is 2,000, with a 3 s pause after set 25. Then come 3,300 sets that each change just the price of `x000001`, with a 6 s pause after every 1,100. No register has acknowledged anything.
- *Right answer:* a snapshot after each 1,000 sets, and the older pieces deleted, as "What's retained" says. With 1,500 stores that happens: about 1,260 pieces and 290 MB remain, and a set takes about 2 ms at worst.
- *What happened:* At version 3,345, the newest snapshot in `PIECES` is still that of version 25. The pieces went from 1,307 to 2,565 to 3,822, and memory to 1.2 GB. Of the next 100 sets, 20 took between 0.2 and 1.1 s. Every request gets `OK`, and only the log tells, by repeating `can't take a snapshot`. With 2,200 stores, merging stops too.

### For the owner to decide
README.md or NOTES.md names each of these gaps. I tried them, and each can leave a wrong price on a register.
- **An open promotion keeps a mistake on sale, and then puts it out of reach.** Set 2 is `milk 19`, and marketing sends set 3, `LINKED`. Pricing's `UNDO 4`, and its set with `milk 199`, both get `ERR open`. Marketing abandons its promotion in set 4. `UNDO 5` then gets `OK`, but milk is still 19, since it took back the abandoned promotion. Should a correction be able to pass an open promotion?
- **A system that dies inside a promotion publishes that half with its next one.** Pricing sends `chips 250` as `LINKED`, and hangs up. When it later sends an unrelated promotion, registers get `chips 250` with it. Should a promotion's first set have a mark of its own?
- **A register without stamps keeps a wrong price after a restore.** It fetched set 9, `milk 5`. After a restore, set 9 was `milk 6`, and it stayed at 5, with no warning. With its stamp it got 6. Should stamps be required?

### What else was tried, and held
- About 49,000 random sets against a separate model, through the built server. They included 11,500 undos, repeats, promotions, recalls, names such as `-` and `12`, registers that move, and 145 kills just after a set was sent. Prices, `PRICES` and the routes' costs all agreed.
- Requests cut off in mid-line, odd and huge numbers, tabs, CRLF, bad UTF-8, a wrong token, and a store's `UNDO`.
- Eight callers racing `UNDO` against `APPEND` for one number, 50 times.
- One store flooding its 1,000 connections with `SYNC`. Head office and another store were answered within 0.3 s.
- Data files cut short, removed, replaced while in use or reached through a link, and a second server on the same folder. The server kept every confirmed set, or refused to start.
- The previous release's data with a promotion open, which was then finished and undone.
- Undoing 500,000 prices sent in rising, falling and random order, and undoing a repricing of 250,000 items with 200 and with 1,000 stores. Each took under 3 s.

## 2027-01-08, a second look at the same code (f2b6396)
There's one new bug, and bug 1 above needs fewer stores than was thought. No route gave a wrong price.

### Bugs
**1. At the owner's size and memory, a promotion is accepted that `UNDO` can't take back.**
- *Input:* Start the server with `STET_MEMORY=500000000`, and stores `s0` to `s199`. Items are numbers of 13 digits, padded with zeros. Sets 1 to 23 give the chain items 0 to 29,999 at 199, and store `s`*j* a price of 179 for the 1,000 whose number equals *j*, modulo 30. After 3 s, head office loads the wrong catalog as one promotion, in sets 24 to 49: it recalls every item, and sends the same list with 30,000 added to each number. After 3 s more, it sends `UNDO 50`. No register has acknowledged anything.
- *Right answer:* `OK`, and the old list. The ticket wants an undo "however many prices it takes", and the one on store prices (c2211fb) wants this size of chain to stay under 500 MB. The only exception that the owner has accepted is registers in storage.
- *What happened:* The promotion gets `OK`, with a peak of 340 MB. After 5 s, `UNDO 50` has its connection reset, with no reply, and the log says `task stopped: Memory`. It does so on each retry, and after a restart. `STATUS` stays at `OK 49 49`, and registers get the wrong catalog. Sending the old list again as a promotion is reset too. The undo also fails with a limit of 600 MB. With no limit it works, and peaks at 483 to 505 MB. Undoing just a repricing or a recall of everything works within 500 MB.

**2. The promotion that can't be published (bug 1 above) also happens with 500 stores,** where README.md warns of "about 2,000".
- *Input:* The chain has 250,000 items at 199, each with a code of 32 characters, and each with a price of 179 in one of 500 stores, taken in turn. Sets 51 to 125 are a promotion that recalls them all, and sends the same list under new codes.
- *Right answer:* `OK`, since every set is within the limits.
- *What happened:* Set 125 gets `ERR down`, `STATUS` gets `OK 124 50`, and the log has the same line about 64 MiB. So it does with 13-digit codes and 1,000 stores. With 200 stores it works, but an undo takes 20 s, and up to 31 s and 1.7 GB with shuffled items and long store names. README.md gives 11 to 18 s and 1.4 GB for the largest undo, and slow/undo.sh took 13 s on this machine.

### For the owner to decide
README.md or NOTES.md allows each of these. I tried them.
- **A recall with one stray word gets `OK`, and recalls nothing.** `milk - #listeria` is taken as dropping a price in a store of that name, and milk stays on sale. So is `milk -` followed by a space and a no-break space. Should a drop be refused if the name has neither a token nor any prices?
- **A register that commits a step at a time can pick up a mistake after it was undone.** After `milk 19` and its undo, `SYNC 1` gets `milk 19` as one step, and `milk 199` as the next. If the line drops between them, it sells at 19 until it calls again. Should a mistake and its undo be merged at once?
- **Under a memory limit, registers in storage stop price changes.** With a limit of 500 MB, the owner's size, and a register put in storage after each of 13 repricings, sets got `ERR down` until those were forgotten. README.md warns only that memory grows. Should it say this too?
- **A retired system's open promotion stops every price change.** Once pricing's token is removed, each set and `UNDO` gets `ERR open`. Should another name be able to abandon it?
- **README.md says to take a backup, but not how.** Of 40 plain copies of the folder while sets were arriving, one wouldn't open, and one opened without 8 sets that were confirmed before the copy began. Should it say to stop the server first? The toolchain's backup tool isn't on this machine, so I didn't try it.

### What else was tried, and held
- 80 random histories, 117,000 sets and undos in all, that were begun on builds of the three earlier releases and upgraded, against a separate model. Prices, stamps and repeats carried over. So did an open promotion of 500,000 changes, which was then finished and undone.
- 100,000 sets sent without waiting, at the owner's size. Cleanup kept up, in 271 MB. Also 200 stores with 1,000 registers each.
- Failing writes, with eight callers sending the same set or undo. None got `OK`. Sets went through again once there was room.
- 16,000 connections that never finish `HELLO`, and one store streaming `SYNC` or `ACK` on 1,000 connections. Others waited 1.2 s at most.
- A register that took 155 s over its route, half-closed connections, the one-minute timeouts, and odd tokens and settings.
