# Notes

## Rules that must always hold
1. A mixture's shares of tube paints are exact fractions that add up to one, and they follow the weights that went in.
2. Topping up a pot, noting or undoing a batch, or putting paint back never changes what was scooped or painted earlier, so none of them changes a passage's color.
3. A pot that has a paint which the old color lacks is never offered, for a retouch or for a batch's scoop.
4. Adding a retouch's amounts gives exactly the old proportions, and they never call for taking paint out.
5. No other current pot would need less added paint than the one that a retouch offers, or could give a larger scoop than the one in a batch's plan.
6. A planned batch weighs exactly what was asked, in whole steps, and every paint is less than one step from its ideal weight.
7. No paint appears from nowhere. A pot can't give more than it holds, even to two assistants at once, no more comes back from a coat than was taken for it, and an entry that's retried under its key counts once.
8. A batch is noted or undone whole or not at all.
9. A batch that would be accepted alone isn't refused because of entries about other pots.
10. Noting a return leaves its pot with an ancestry that has every addition behind the paint that came back.
11. Only the studio's own people can read or write its records.
12. A query field is either used or refused, and never ignored.

## Other rules

### Pots and entries
- A pot is taken to be evenly stirred, so taking paint out never changes its color. Once it's empty, it's clean. A coat with no weight leaves it holding what it did.
- A weighing is of the paint alone, without the pot. One that's above the recorded weight gets 409, since the extra paint would have no ancestry.
- A pot holds up to 100 kg. A mixture has up to 100 paints, and its shares' common denominator up to 131,072 bits, which takes at least 4,800 additions in one ancestry to reach. An addition past any of these gets 409. A studio that keeps scooping among the same pots reaches the last after some 25,000 to 50,000 additions, and can then only add to pots that it has emptied.
- A pot's entries are in order of time, and then of arrival. One that's dated before its pot's last entry gets 409, and one in the future gets 400. A coat with no weight may have any past time, and takes the color that the pot had then. An entry with no `at` is dated now, or at its pot's last entry or its passage's last coat, if the clock is behind those.
- Entries, batches and undos that share a pot take turns, and so do a passage's coats. One isn't refused for having to wait, unless its request has taken two minutes in all.
- An entry can be undone only while neither of its pots has a later one, but a coat with no weight can be at any time. A batch is undone on the same conditions, with only entries outside it counting as later. An assistant can undo their own, and the painter anyone's. What's undone is deleted.

### Returns
- What comes back from a weighed coat has that coat's color, and goes into its pot whatever has happened there since. A coat may have several returns. It keeps the weight that it was noted with, and stays in its passage's list, even if everything comes back.
- A pot that has the very mixture that the coat took keeps it. An empty pot gets that mixture, so a batch that was planned before the coat emptied the pot can still be noted. In a pot with any other mixture, even one of the same shares, a return is stirred in as a scoop would be, which makes a new mixture.
- A return's weight, its time, retries, undoing and a pot's limits work as for a squeeze. One that's refused gets the first of these: a bad request; `already_done`; no such entry; 409 `not_a_coat`; 409 `not_weighed`; 409 `not_enough_paint` if the coat's returns would add up to more than its weight, not counting undone ones; and then whatever would refuse a squeeze, including the 400 for a time in the future.

### Retouches and batches
- A retouch or a batch's plan lists only the paints that need adding, so `add` is empty if a pot already gives the color. Asking for one changes nothing. A passage with no coat gets 409.
- Neither offers an empty pot. Of pots that would do equally well, the fuller is offered, and then the older.
- Each copy of the server searches for two retouches or plans at a time, in all. Another waits its turn, and gets 503 `busy` after a minute.
- A retouch adds only tube paints, and never a scoop from another pot. It may call for more paint than a pot can hold, if the color has only a trace of something that the pot is full of.
- `rounded` and `percent` have three places, with a half rounded up, so a trace shows as "0.000". Adding the rounded amounts makes a slightly different color, which is recorded as it really is.
- A plan's `grams` and `step` are weights as a squeeze's is, and `grams` has to be a multiple of `step`. It has at most one scoop, which is the largest multiple of `step` that any current pot can give without taking a paint above its ideal weight. What each paint then lacks is rounded down to a multiple of `step`. The steps left over go one each to the paints that lost most by that, with ties to the lower paint id.
- A batch is noted as an ordinary scoop, and then squeezes in the order given, all at one time. Its weights needn't match any plan, and its names are ignored.
- A batch that's refused gets the first of these: 400 if it has no scoop and nothing to add, lists a paint twice, lists over 100, scoops from its own pot or is otherwise a bad request, as with a plan's `makes` left in; no such pot; 409 `pot_not_empty`; no such source; 409 `pot_changed` if its scoop's source is empty or no longer has that mixture; whatever refuses its time; and then whatever would refuse each of its entries, in their order.

### Names
- A name has 1 to 100 characters, and is shown as it was typed. Two paints, pots, canvases, or passages of one canvas can't have the same name, and the second gets 409 `name_taken`. None of those can be renamed or deleted. Two assistants may share a name, so a request to add one that's retried after a day adds another.
- Names are the same if they differ only in case, or in the kind or number of spaces around their words. ‘ and ’ count as ', and “ and ” as ". The letters i, I, ı and İ count as one, under any accent. U+00AD, U+200B to U+200D, U+2060 and U+FEFF are ignored, and a name that's blank without them gets 400. That goes for every saved name, though two that an older build let in both stay usable. Other look-alikes are different, such as a Cyrillic "о" for an "o", ′ or ʼ for an apostrophe, or any other invisible character, so those can list one tube twice.

### Requests
- An entry or a batch that's retried under its key gets the first reply for a day, and 409 `already_done` from then on, even if it has been undone. A different request under that key gets 409 `key_reused` until the day is over.
- A query field that its route doesn't take gets 400 `unknown_name`, with the first such name as `field`. That comes after a 401, or a 403 on one of the painter's routes, and before anything about the path's id or the body. A field that's sent twice gets 400 too.
- `GET /healthz` says only that the server is running. It doesn't ask the database, or look at its query.
