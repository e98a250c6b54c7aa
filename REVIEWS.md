# Reviews

## 2027-01-09, of 41b00d0
Two small bugs. I found no wrong weight, share or plan, no lost data, and no way in for a stranger.

### Bugs
1. **A large batch is refused while someone works on an unrelated pot.**
   - Input: note a batch of 1 g of each of 100 paints in pot A. Then, 7,000 times, weigh A at a random 90.000 to 99.999 g, and squeeze in 10.000 to 15.000 g of the next paint. Its denominator is then about 49,000 bits, well within the limit. While another caller squeezes 1 g into pot B about once a second, send an empty pot C a batch with a 1 g scoop from A and 1 g of each of the 100 paints.
   - Right answer: 201. The batch is within every limit in NOTES.md, it has nothing to do with B, and sent alone it gets 201 in 2.3 s.
   - What it did: 503 "it can't be done now", after 11 to 13 s, in three tries of three. Nothing was saved, and every squeeze got 201. After 5,000 rounds, one try of three failed. Near the limit, a squeeze every 2 s was enough.
   - It takes a very large batch. A batch of 24 paints got in every time, even near the limit. Of six 100-paint batches with no scoop, sent at once beside four busy callers, two got 503.
2. **A Turkish name can be listed twice, in another case.**
   - Input: `POST /paints` with "Kırmızı" (red), and then with "KIRMIZI".
   - Right answer: 409 `name_taken`, since NOTES.md says that names can't differ only in case. "Weiß" and "WEISS" get that.
   - What it did: 201 for both. The tube is then two paints, which can't be renamed or deleted.

### For the owner to decide
README.md or NOTES.md allows each of these. I tried them, and they could hurt.
- **An ancestry can leave out most of a pot's paint.** Take a 16 g coat of 1/4 Blue and 3/4 White, empty the pot, refill it with 1 g Blue and 3 g White, and return the 16 g. The pot holds 20 g of the right color, but its ancestry lists only the 4 g of new squeezes, and not the ones that the 16 g came from.
- **A retouch picks a smear over a usable pot.** With README.md's example and a second pot that has 0.001 g of white, it offers that pot, and says to add "0.000" g. `min_grams=20` gets the jar.
- **A retry can report an entry that's gone.** Return 6 g to a pot of 30 g under a key, undo it, and retry within the day. The reply is 201 with `pot_grams` 36, though the pot holds 30 g and has no such entry.
- **An invisible character makes a second paint.** "Titanium White" is accepted again with a zero-width space in it, as a pasted name may have.
- **Old pots can't be mixed for ever.** A scoop between two pots near the denominator's limit gets 409 `fractions_too_long`, so it can't be recorded. That's far off: 28,000 entries among 60 pots reached a fifth of the limit.
- **The build from before returns can't be gone back to.** It starts on this database, and answers 500 for the entries of a pot that has a return.

### What I tried
- Odd weights, times (year 0, a leap second, nanoseconds, offsets), names, ids, keys, cursors and query strings.
- Some 8,000 requests from 16 callers at once on five pots: every kind of entry, late coats, plans sent as they came, retries and undoing. Replaying the listed entries in exact fractions gave every pot's weight and shares, and no coat got back more than it took. The ancestries of 200 mixtures gave their shares too.
- A stranger, a revoked token, two assistants with one key, undoing someone else's return, and retries after the key's day was over.
- Killing a second copy at five points in a 100-paint batch, and retrying on the first. Each batch was noted once, and whole. Also a restart with the database, and 40 callers who hung up on a retouch.
- 28,000 entries among 60 pots and 24 paints, after which a retouch or a plan took 1 s and a page of ancestry 0.2 s. With 100 pots of 100 paints near the limit, put straight in the database, a retouch took 25 s.

### What README.md calls proved
I made three slips in a scratch copy, and every claim was still proved: a scoop that takes nothing from its source, `GET /mixtures/:id` showing another mixture's shares, and assistants ranking as the painter. The program has none of them, and README.md now says that those parts aren't proved. A new route that saved a false weight was refused by the prover, as README.md says.
