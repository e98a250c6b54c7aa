# Reviews

## 2027-01-09, of 41b00d0
Two small bugs. I found no wrong weight, share or plan, no lost data, and no way in for a stranger.

### Bugs
1. **A large batch is refused while someone works on an unrelated pot.**
   - Input: note a batch of 1 g of each of 100 paints in pot A. Then, 7,000 times, weigh A at a random 90.000 to 99.999 g, and squeeze in 10.000 to 15.000 g of the next paint. Its denominator is then about 49,000 bits, well within the limit. While another caller squeezes 1 g into pot B about once a second, send an empty pot C a batch with a 1 g scoop from A and 1 g of each of the 100 paints.
   - Right answer: 201. The batch is within every limit in NOTES.md, it has nothing to do with B, and sent alone it gets 201 in 2.3 s.
   - What it did: 503 "it can't be done now", after 11 to 13 s, in three tries of three. Nothing was saved, and every squeeze got 201. After 5,000 rounds, one try of three failed. Near the limit, a squeeze every 2 s was enough.
   - It takes a very large batch. A batch of 24 paints got in every time, even near the limit. Of six 100-paint batches with no scoop, sent at once beside four busy callers, two got 503.
2. **A Turkish name can be listed twice, in another case.**
   - Input: `POST /paints` with "Kırmızı" (red), and then with "KIRMIZI".
   - Right answer: 409 `name_taken`, since NOTES.md says that names can't differ only in case. "Weiß" and "WEISS" get that.
   - What it did: 201 for both. The tube is then two paints, which can't be renamed or deleted.

### For the owner to decide
README.md or NOTES.md allows each of these. I tried them, and they could hurt.
- **An ancestry can leave out most of a pot's paint.** Take a 16 g coat of 1/4 Blue and 3/4 White, empty the pot, refill it with 1 g Blue and 3 g White, and return the 16 g. The pot holds 20 g of the right color, but its ancestry lists only the 4 g of new squeezes, and not the ones that the 16 g came from.
- **A retouch picks a smear over a usable pot.** With README.md's example and a second pot that has 0.001 g of white, it offers that pot, and says to add "0.000" g. `min_grams=20` gets the jar.
- **A retry can report an entry that's gone.** Return 6 g to a pot of 30 g under a key, undo it, and retry within the day. The reply is 201 with `pot_grams` 36, though the pot holds 30 g and has no such entry.
- **An invisible character makes a second paint.** "Titanium White" is accepted again with a zero-width space in it, as a pasted name may have.
- **Old pots can't be mixed for ever.** A scoop between two pots near the denominator's limit gets 409 `fractions_too_long`, so it can't be recorded. That's far off: 28,000 entries among 60 pots reached a fifth of the limit.
- **The build from before returns can't be gone back to.** It starts on this database, and answers 500 for the entries of a pot that has a return.

### What I tried
- Odd weights, times (year 0, a leap second, nanoseconds, offsets), names, ids, keys, cursors and query strings.
- Some 8,000 requests from 16 callers at once on five pots: every kind of entry, late coats, plans sent as they came, retries and undoing. Replaying the listed entries in exact fractions gave every pot's weight and shares, and no coat got back more than it took. The ancestries of 200 mixtures gave their shares too.
- A stranger, a revoked token, two assistants with one key, undoing someone else's return, and retries after the key's day was over.
- Killing a second copy at five points in a 100-paint batch, and retrying on the first. Each batch was noted once, and whole. Also a restart with the database, and 40 callers who hung up on a retouch.
- 28,000 entries among 60 pots and 24 paints, after which a retouch or a plan took 1 s and a page of ancestry 0.2 s. With 100 pots of 100 paints near the limit, put straight in the database, a retouch took 25 s.

### What README.md calls proved
I made three slips in a scratch copy, and every claim was still proved: a scoop that takes nothing from its source, `GET /mixtures/:id` showing another mixture's shares, and assistants ranking as the painter. The program has none of them, and README.md now says that those parts aren't proved. A new route that saved a false weight was refused by the prover, as README.md says.

## 2027-01-09, of 623d356
A second look at the same code, where the review above didn't look. I found no bug of a new kind, but its first bug is easier to hit than it says.

### Bugs
1. **If the database is across a network, a batch of 24 paints is refused while someone works on an unrelated pot.** This is bug 1 above, but it needs no scoop and no history.
   - Input: a new database, reached through a proxy that holds each of the server's messages for 20 ms. Add 24 paints and two pots. While another caller squeezes 1 g into pot B, with a second's pause between squeezes, send the empty pot A a batch of 1 g of each paint.
   - Right answer: 201. The batch is within every limit in NOTES.md, it has nothing to do with B, and sent alone it gets 201 in 2.7 s.
   - What it did: 503 "it can't be done now", after 12 to 15 s, in nine tries of nine. In the six that I checked, A was still empty and every squeeze got 201.
   - It got in when the pause was 3 s. So did 12 paints at 20 ms, and 24 paints at 10 ms, though they took 4 to 8 s.

### For the owner to decide
README.md or NOTES.md allows each of these, or doesn't mention it. I tried them, and they could hurt.
- **A top-up that's noted late can leave a passage with the wrong color.** Jar has 10 g Blue and 30 g White. One assistant adds 10 g Red at 10:00, and another notes an 11:00 coat on Sky first. The squeeze then gets 409 `out_of_order`. Sent again without `at`, it gets 201, and Sky's retouch shows a color with no Red. The only way to put it right is to undo the pot's later entries and note them again.
- **An assistant can erase a passage's color, days later.** Their own coat with no weight can be undone even after its pot has been topped up. If it was the only coat, the retouch then gets 409 `not_painted`, and no list shows that there was one.
- **Nothing in a pot's list shows which entries are a batch.** Undoing what looks like the last 1 g squeeze also deletes the batch's scoop and its other squeezes, and the reply is a bare 204.
- **A retouch can ask for half a tonne, with no warning.** For a passage of 500 g White and 0.01 g Blue, with only that 40 g Jar filled, it says to add 499,970 g of White. A pot holds 100 kg.
- **A query's unknown fields are ignored, though a body's get 400.** `retouch?min_gram=50` offers a 6 g pot with nothing to add. `retouch?at=` with a time before the passage was painted gives today's color.
- **A curly apostrophe makes a second paint.** "Payne's Grey" and "Payne’s Grey", as a tablet may type it, both get 201.
- **A PAINTER_TOKEN that ends in a newline locks the painter out,** as one that was read from a file may. The server starts with no warning, and the token gets 401.

### What I tried
- Upgrading one database through 4b6eebf, 2f0e02f, c0e456c and this build, with each older build still writing beside the next. Then `pg_dump` and `pg_restore`, more entries, retries under the older builds' keys, and undoing everything, latest first. No pot or list changed across an upgrade or the restore, no retry counted twice, and every pot ended empty.
- Cutting the link to the database at each message of a scoop, a return and a batch, with a key and without. Each was saved whole or not at all, a retry under its key counted once, and a 503 with Retry-After had never been saved. Searches worked again after 50 were cut short, and after an outage.
- 1,650 retouches and plans among small pots with many ties, against a separate brute-force model. The pot, the amounts, `off_by` and `missing` all agreed, and each batch, noted as planned, gave its `makes`.
- Up to 40 callers on separate pots of a small database, with no refusal. Also 50 at once on one pot, one name and one key, 20 replacing one token, and four copies starting at once on an empty database.
- A pot that was topped up with each of 100 paints in turn, to 87,000 bits. A 100-paint batch from it took under 3 s, and a squeeze took at most 0.3 s beside 24 large reads. Also 12,000 filled pots, an ancestry 8,000 deep, and paging one at a time through tied times, back to the year -1.
- Odd idempotency keys, painter's tokens, content types and repeated fields.
