# Reviews

## 2027-01-08, after `UNDO` (f150b2d)
There are two bugs, and both need a chain of about 2,000 stores. No register that called with its stamp ended with a wrong price.

### Bugs
Both start from this list, which is within README.md's limits. It gives none on the number of stores.
- N stores, `s0` onward, have tokens.
- Sets 1 to 25 give the chain the 250,000 items `x000000` to `x249999`, at 199.
- More sets of 10,000 changes give each store 100 prices of its own. Store `s`*j* gets 179 for the items numbered *j*, *j* + 2,500, *j* + 5,000, and so on.

**1. An allowed promotion can never be published, and blocks every other price change.**
- *Input:* N is 2,200, so the list takes 47 sets. Pricing reprices every item to 189, in sets 48 to 71, marked `LINKED`, and set 72, marked `LAST`.
- *Right answer:* `OK`, and the present is 72, since there are just 250,000 items and 220,000 store prices. README.md says of `ERR down` to "send it again later".
- *What happened:* Sets 48 to 71 get `OK`, and set 72 gets `ERR down`. It does so again after a restart, as does an empty `LAST` set. The log says `"feed.pieces": a row can't be larger than 67108864 bytes`. `STATUS` stays at `OK 71 47`, and `UNDO 72` and a one-line set from either name get `ERR open`. Abandoning the promotion, by sending all 250,000 old prices, does free the server. The promotion works with 2,000 stores.

**2. Snapshots and cleanup stop, so memory keeps growing and sets stall.**
- *Input:* N is 2,000, with a 3 s pause after set 25. Then come 3,300 sets that each change just the price of `x000001`, with a 6 s pause after every 1,100. No register has acknowledged anything.
- *Right answer:* a snapshot after each 1,000 sets, and the older pieces deleted, as "What's retained" says. With 1,500 stores that happens: about 1,260 pieces and 290 MB remain, and a set takes about 2 ms at worst.
- *What happened:* At version 3,345, the newest snapshot in `PIECES` is still that of version 25. The pieces went from 1,307 to 2,565 to 3,822, and memory to 1.2 GB. Of the next 100 sets, 20 took between 0.2 and 1.1 s. Every request gets `OK`, and only the log tells, by repeating `can't take a snapshot`. With 2,200 stores, merging stops too.

### For the owner to decide
README.md or NOTES.md names each of these gaps. I tried them, and each can leave a wrong price on a register.
- **An open promotion keeps a mistake on sale, and then puts it out of reach.** Set 2 is `milk 19`, and marketing sends set 3, `LINKED`. Pricing's `UNDO 4`, and its set with `milk 199`, both get `ERR open`. Marketing abandons its promotion in set 4. `UNDO 5` then gets `OK`, but milk is still 19, since it took back the abandoned promotion. Should a correction be able to pass an open promotion?
- **A system that dies inside a promotion publishes that half with its next one.** Pricing sends `chips 250` as `LINKED`, and hangs up. When it later sends an unrelated promotion, registers get `chips 250` with it. Should a promotion's first set have a mark of its own?
- **A register without stamps keeps a wrong price after a restore.** It fetched set 9, `milk 5`. After a restore, set 9 was `milk 6`, and it stayed at 5, with no warning. With its stamp it got 6. Should stamps be required?

### What else was tried, and held
- About 49,000 random sets against a separate model, through the built server. They included 11,500 undos, repeats, promotions, recalls, names such as `-` and `12`, registers that move, and 145 kills just after a set was sent. Prices, `PRICES` and the routes' costs all agreed.
- Requests cut off in mid-line, odd and huge numbers, tabs, CRLF, bad UTF-8, a wrong token, and a store's `UNDO`.
- Eight callers racing `UNDO` against `APPEND` for one number, 50 times.
- One store flooding its 1,000 connections with `SYNC`. Head office and another store were answered within 0.3 s.
- Data files cut short, removed, replaced while in use or reached through a link, and a second server on the same folder. The server kept every confirmed set, or refused to start.
- The previous release's data with a promotion open, which was then finished and undone.
- Undoing 500,000 prices sent in rising, falling and random order, and undoing a repricing of 250,000 items with 200 and with 1,000 stores. Each took under 3 s.
