# Notes

## Open questions about the spec
- **How much is left in a pot?** Additions are weighed, but the spec doesn't say that what goes on the canvas is, and a top-up's shares depend on what it's added to. So a use may have a weight, and a pot can be weighed at any time. Without either, the pot is taken to hold what it did.
- **How much paint does a retouch need?** The spec doesn't say, so by default any amount will do, and a nearly empty pot tends to win. A caller can ask for at least some weight.
- **Which color does a passage have, if it was painted more than once?** That of its last coat. Any earlier coat's can be asked for.
- **What may be added to restore a color?** Only tube paints, and never a scoop from another pot.
- **Is there more than one painter?** No. A database is one studio, and everyone with a token sees all of it.
- **How long may an ancestry get?** Exact fractions grow with each addition, so there's a limit, below. A studio that keeps scooping among the same pots would reach it after some 25,000 to 50,000 additions, and could then only add to pots that it has emptied. A higher limit would make retouches slower.
- **Do invisible characters make a name different?** Yes, unless they're spaces. So a zero-width space can list a tube twice. Ignoring them all would also merge names that differ by a joiner, which matters in some scripts.

## Rules that must always hold
1. A mixture's shares of tube paints are exact fractions that add up to one, and they follow the weights that went in.
2. Topping up a pot never changes what was scooped from it, or painted with it, earlier.
3. I'm never offered a pot that has a paint which the old color lacks.
4. If I add the amounts that I'm given, I get exactly the old proportions, and I'm never told to take paint out.
5. No other current pot would need less added paint than the one that I'm offered.
6. No paint appears from nowhere: a pot can't give more than it holds, even to two assistants at once, and an entry that's retried under its key counts once.
7. Only the studio's own people can read or write its records.

## Other rules
- A pot's entries are in order of time, and then of arrival. One that's dated before its pot's last entry gets 409, and one in the future gets 400. The exception is a coat with no weight, which may have any past time, and takes the color that the pot had then.
- An entry with no `at` is dated now, or at its pot's last entry or its passage's last coat, if the clock is behind those.
- A weighing is of the paint alone, without the pot. One that's above the recorded weight gets 409, since the extra paint would have no ancestry.
- A pot is taken to be evenly stirred, so taking paint out never changes its color. Once it's empty, it's clean.
- An empty pot is never offered for a retouch. Of pots that need the same, the fuller is offered, and then the older.
- A plan lists only the paints that need adding, so `add` is empty if a pot is already the color. Asking for one changes nothing. A passage with no coat gets 409.
- Each copy of the server searches for two retouches at a time. Another waits its turn, and gets 503 `busy` after a minute.
- `rounded` and `percent` have three places, with a half rounded up, so a trace shows as "0.000". Adding the rounded amounts makes a slightly different color, which is recorded as it really is.
- A plan may call for more paint than a pot can hold, if the color has only a trace of something that the pot is full of.
- An entry can be undone only while neither of its pots has a later one, but a coat with no weight can be at any time. An assistant can undo their own, and the painter anyone's. An undone entry is deleted.
- An entry that's retried under its key gets the first reply for a day, and 409 `already_done` from then on, even if it has been undone. After that day, the key may be used for a different request.
- `GET /healthz` says only that the server is running. It doesn't ask the database.
- Two assistants may have the same name, so a request to add one that's retried after a day adds another.
- Names have 1 to 100 characters. Two paints, pots, canvases, or passages of one canvas can't have names that differ only in case, or in the kind or number of spaces around their words. None of those can be renamed or deleted.
- A pot holds up to 100 kg. A mixture has up to 100 paints, and its shares' common denominator up to 131,072 bits, which takes at least 4,800 additions in one ancestry to reach. An addition past any of these gets 409.
