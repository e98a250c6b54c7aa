# Notes

## Open questions about the spec
None.

## Rules that must always hold
1. A mixture's shares of tube paints are exact fractions that add up to one, and they follow the weights that went in.
2. Topping up a pot never changes what was scooped from it, or painted with it, earlier.
3. I'm never offered a pot that has a paint which the old color lacks.
4. If I add the amounts that I'm given, I get exactly the old proportions, and I'm never told to take paint out.
5. No other current pot would need less added paint than the one that I'm offered.
6. No paint appears from nowhere: a pot can't give more than it holds, even to two assistants at once, and an entry that's retried under its key counts once.
7. Only the studio's own people can read or write its records.
8. A planned batch weighs exactly what I asked, in whole steps, and every paint is less than one step from its ideal weight.
9. A planned batch's scoop never has a paint that the color lacks, and no pot could give a larger one.
10. A batch is noted or undone whole or not at all, and never changes what was scooped or painted earlier.
11. No more comes back from a coat than was taken for it.
12. Putting paint back never changes a passage's color.
13. A batch that would be accepted alone isn't refused because of entries about other pots.
14. A query field is either used or refused, and never ignored.
15. A return leaves its pot with an ancestry that has every addition behind the paint that came back.

Rules 3 to 5 are about retouches. Rule 15 doesn't cover returns that were noted before it, which stay as they are.

## Other rules
- A database is one studio, with one painter, and everyone with a token sees all of it.
- A coat may have a weight, and a pot can be weighed at any time. Without either, the pot is taken to hold what it did.
- A passage has the color of its last coat. Any earlier coat's can be asked for.
- A pot's entries are in order of time, and then of arrival. One that's dated before its pot's last entry gets 409, and one in the future gets 400. The exception is a coat with no weight, which may have any past time, and takes the color that the pot had then.
- Entries, batches and undos that share a pot take turns, and so do a passage's coats. One waits for its turn, and isn't refused for that unless its request has taken two minutes in all.
- An entry with no `at` is dated now, or at its pot's last entry or its passage's last coat, if the clock is behind those.
- A weighing is of the paint alone, without the pot. One that's above the recorded weight gets 409, since the extra paint would have no ancestry.
- A pot is taken to be evenly stirred, so taking paint out never changes its color. Once it's empty, it's clean.
- A retouch adds only tube paints, and never a scoop from another pot. Any amount of the color will do unless the caller asks for a least weight, so a nearly empty pot tends to win.
- An empty pot is never offered for a retouch. Of pots that need the same, the fuller is offered, and then the older.
- A retouch or a batch's plan lists only the paints that need adding, so `add` is empty if a pot already gives the color. Asking for one changes nothing. A passage with no coat gets 409.
- Each copy of the server searches for two retouches or batches at a time, in all. Another waits its turn, and gets 503 `busy` after a minute.
- `rounded` and `percent` have three places, with a half rounded up, so a trace shows as "0.000". Adding the rounded amounts makes a slightly different color, which is recorded as it really is.
- A retouch may call for more paint than a pot can hold, if the color has only a trace of something that the pot is full of.
- A batch's `grams` and `step` are weights as a squeeze's is, and `grams` has to be a multiple of `step`. A paint's *ideal* weight is its share of the color times `grams`.
- A batch's plan has at most one scoop. It's the largest multiple of `step` that any current pot can give without taking a paint above its ideal weight. Of pots that tie, the fuller wins, and then the older. If none can give one step, everything comes from tubes.
- What each paint then lacks is rounded down to a multiple of `step`. The steps left over go one each to the paints that lost most by that, with ties to the lower paint id.
- A batch is noted as an ordinary scoop, and then squeezes in the order given, all at one time. Its weights needn't match any plan, and its names are ignored. A plan's other fields, such as `makes`, get 400, as any unknown field does. Whatever would refuse one of its entries refuses it in the same way.
- A batch gets 400 if it has no scoop and nothing to add, lists a paint twice or lists over 100. It gets 409 `pot_not_empty` unless its pot is empty, and 409 `pot_changed` if its scoop's source is empty or no longer has that mixture.
- A batch that's refused for several reasons gets the first of these: a bad request, including a scoop from its own pot; no such pot; `pot_not_empty`; no such source; `pot_changed`; its time; and then whatever refuses its entries, in their order.
- A return puts some of a weighed coat's paint back into the pot that it came from, whatever has happened to the pot since. A coat may have several. Its weight, its time, retries, undoing and a pot's limits work as for a squeeze.
- What comes back has the coat's color. A pot that has the very mixture that the coat took keeps it. An empty pot gets that mixture, so a batch that was planned before the coat emptied the pot can still be noted. In a pot with any other mixture, even one of the same shares, it's stirred in as a scoop would be, which makes a new mixture.
- A coat keeps the weight that it was noted with, and stays in its passage's list, even if everything comes back.
- A return that's refused gets the first of these: a bad request; no such entry; 409 `not_a_coat`; 409 `not_weighed`; 409 `not_enough_paint` if the coat's returns would add up to more than its weight, not counting undone ones; and then whatever would refuse a squeeze, including the 400 for a time in the future. A late retry gets `already_done` before its coat is looked at.
- An entry can be undone only while neither of its pots has a later one, but a coat with no weight can be at any time. An assistant can undo their own, and the painter anyone's. An undone entry is deleted.
- Undoing any of a batch's entries undoes them all, on the same conditions. Only entries outside the batch count as later.
- An entry or a batch that's retried under its key gets the first reply for a day, and 409 `already_done` from then on, even if it has been undone. After that day, the key may be used for a different request.
- A query field that its route doesn't take gets 400 `unknown_name`, with the first such name as `field`. That comes after a 401, or a 403 on one of the painter's routes, and before anything about the path's id or the body. A field that's sent twice gets 400 too.
- `GET /healthz` says only that the server is running. It doesn't ask the database, or look at its query.
- Two assistants may have the same name, so a request to add one that's retried after a day adds another.
- Names have 1 to 100 characters, and are shown as they were typed. Two paints, pots, canvases, or passages of one canvas can't have the same name, and the second gets 409 `name_taken`. None of those can be renamed or deleted.
- Names are the same if they differ only in case, or in the kind or number of spaces around their words. ‘ and ’ count as ', and “ and ” as ". The letters i, I, ı and İ count as one, under any accent. U+00AD, U+200B to U+200D, U+2060 and U+FEFF are ignored, and a name that's blank without them gets 400.
- Names that were saved under an older rule count too, and two that now clash both stay usable.
- A pot holds up to 100 kg. A mixture has up to 100 paints, and its shares' common denominator up to 131,072 bits, which takes at least 4,800 additions in one ancestry to reach. An addition past any of these gets 409. A studio that keeps scooping among the same pots reaches the last after some 25,000 to 50,000 additions, and can then only add to pots that it has emptied.
