# Pots Mixed From Pots

An HTTP service on Postgres that traces a painter's mixtures through every scoop and top-up, and works out what to add to a pot to recover an earlier color.

## Running it
Build it with `stet build`, which writes tmp/main. It needs Postgres 14 or later, and makes its own tables. It listens on 127.0.0.1:8080, unless HOST or PORT says otherwise, and several copies can share a database.

    export PAINTER_TOKEN=$(openssl rand -hex 16)
    DATABASE_URL=postgres://localhost/pots tmp/main &

Mix a sky blue, paint with it, make the pot paler, and ask how to get the sky back:

    api() { curl -s "127.0.0.1:8080$1" -H "Authorization: Bearer $PAINTER_TOKEN" ${2:+--json} ${2:+"$2"}; echo; }
    api /paints '{"name": "Ultramarine"}'
    api /paints '{"name": "Titanium White"}'
    api /pots '{"name": "Jam jar"}'
    api /pots/1/squeezes '{"paint_id": 1, "grams": 10}'
    api /pots/1/squeezes '{"paint_id": 2, "grams": 30}'
    api /canvases '{"name": "Harbor"}'
    api /canvases/1/passages '{"name": "Sky"}'
    api /passages/1/coats '{"pot_id": 1, "grams": 16}'
    api /pots/1/squeezes '{"paint_id": 2, "grams": 5}'
    api /passages/1/retouch

The sky was a quarter ultramarine, so the last reply says to add 5/3 g of that to the jar:

    {"mixture_id": 2,
     "shares": [{"paint_id": 1, "paint": "Ultramarine", "share": "1/4", "percent": "25.000"},
                {"paint_id": 2, "paint": "Titanium White", "share": "3/4", "percent": "75.000"}],
     "plan": {"pot": {"id": 1, "name": "Jam jar", "grams": 29.000, "mixture_id": 3},
              "add": [{"paint_id": 1, "paint": "Ultramarine", "grams": {"exact": "5/3", "rounded": "1.667"}}],
              "total_grams": {"exact": "5/3", "rounded": "1.667"}}}

Or ask for just 20 g of it, on a scale that shows tenths of a gram, and note that in an empty pot:

    api '/passages/1/batch?grams=20&step=0.1'
    api /pots '{"name": "Cup"}'
    api /pots/2/batches '{"scoop": {"pot_id": 1, "mixture_id": 3, "grams": 18.9}, "add": [{"paint_id": 1, "grams": 1.1}]}'

The plan has `mixture_id` and `shares` as above, and then the amounts, with the color that they really make:

     "scoop": {"pot_id": 1, "pot": "Jam jar", "mixture_id": 3, "grams": 18.900},
     "add": [{"paint_id": 1, "paint": "Ultramarine", "grams": 1.100}],
     "makes": [{"paint_id": 1, "paint": "Ultramarine", "share": "1453/5800", "percent": "25.052"},
               {"paint_id": 2, "paint": "Titanium White", "share": "4347/5800", "percent": "74.948"}],
     "off_by": {"share": "3/5800", "percent": "0.052"},
     "missing": []

## Routes
Each squeeze or scoop into a pot makes a new *mixture*, which never changes. A *passage* is a part of a canvas, and a *coat* is one use of a pot on it. A *return* puts a coat's unused paint back, and makes a new mixture only if the pot now holds another one than the coat took, even of the same shares. Squeezes, scoops, weighings, coats and returns are *entries*. A *batch* is a scoop and squeezes that go into an empty pot together.

| Route | What it does |
|-|-|
| `POST`, `GET` `/paints`, `/pots`, `/canvases`, `/canvases/:id/passages` | Adds one, from `{name}`, or lists them |
| `POST /pots/:id/squeezes` | Adds tube paint: `{paint_id, grams}` |
| `POST /pots/:id/scoops` | Adds paint from another pot: `{from_pot_id, grams}` |
| `POST /pots/:id/weighings` | Notes how much paint is left: `{grams}`. Zero empties the pot |
| `POST /passages/:id/coats` | Notes which pot was used: `{pot_id}`, with `grams` if they're known |
| `POST /entries/:id/returns` | Puts `{grams}` from that coat back in the pot that it came from |
| `POST /pots/:id/batches` | Notes a batch, as it was really weighed: `{scoop, add}`, or just one of those. The reply is its last entry's, plus `entry_ids` |
| `DELETE /entries/:id` | Undoes a mistaken entry, or the whole batch that it's in |
| `GET /pots/:id` | The pot's weight and shares. With `?at=TIME`, here or on `/pots`, as it stood then |
| `GET /pots/:id/entries`, `/passages/:id/coats` | Entries, latest first. A scoop's, a coat's or a return's color is its `taken_mixture_id`, and a return has its `coat_id`. A batch's entries share a `batch_id`, here and in an ancestry, and others have none |
| `GET /mixtures/:id` | Its shares of tube paints |
| `GET /mixtures/:id/ancestry` | Every addition that went into it, back to the tubes. A return is listed only if it made a mixture |
| `GET /passages/:id/retouch`, `/mixtures/:id/retouch` | The pot to start from, and what to add. `?min_grams=50` asks for at least that much of the color. `plan` is null if no pot will do |
| `GET /passages/:id/batch`, `/mixtures/:id/batch` | How to mix `?grams=` of the color, in multiples of `&step=`. `scoop` is null if no pot will do. `off_by` is the largest error in a paint's share, and `missing` lists the paints that round to nothing |
| `POST`, `GET` `/assistants`, and `POST`, `DELETE` `/assistants/:id/token` | The painter adds assistants, from `{name}`, and gives or revokes their tokens |

Every route but `GET /healthz` needs a bearer token. Grams have up to three decimal places. An entry or a batch that's noted late may have an `at`, such as `"2027-01-05T10:00:00Z"`. A list has up to 100 `items`, and its `next` goes in `?after=`. `?limit=` asks for fewer. A field that a route doesn't take gets 400, in a query as in a body. Send a write with an `Idempotency-Key` header to make it safe to retry for a day, or at any time if it's an entry or a batch. A retried request for a token gets a new one. NOTES.md has the finer rules and the limits.

A name can't be listed again in another case, or with other spaces, curly quotes, a Turkish i or one of the six invisible characters that NOTES.md lists. Other look-alikes stay different, such as a Cyrillic "о" for an "o", ′ or ʼ for an apostrophe, or any other invisible character, so those can still list one tube twice.

## What's proved
These hold for numbers of any size, whenever a request is accepted. That a fair request is accepted is only tested. A proof can't see what a SQL statement does, so each starts from the rows that were read, and stops at the values that are sent to be saved. Finding the right rows is only tested, and so is undoing.

Of the arithmetic:
- A mixture's shares add up to exactly one. When two are stirred together, the result has exactly the weight of each paint that went in (src/mixture.stet).
- A list of shares has each of the mixture's paints once, and the text of each `share` is exactly its fraction (src/colors.stet, src/fraction.stet). That `GET /pots/:id` and `GET /mixtures/:id` list the right mixture is only tested.

Of entries (src/main.stet, src/proofs/journal.stet, src/batches.stet, src/returns.stet):
- The routes for a squeeze, a scoop, a weighing, a coat and a return each note one entry, just as it was sent.
- A batch that's accepted notes the scoop that was sent, of the mixture that it named, and then each squeeze in order, and nothing else. Its entries all have one time, and go into a pot that was found empty.
- A coat that's sent with no time is never dated before the last one that was found for its passage.

Of what an entry saves, from any route that uses the journal's functions, even one that's added later:
- A new mixture is exactly what its pot held, stirred with what was squeezed, scooped or returned into it.
- A scoop or a coat names the color that its pot had then.
- A pot's saved weight is its last one plus or minus what moved, or what was weighed. Only a squeeze, a scoop or a return raises it or gives it another color.
- Each of a batch's entries builds on what the one before left in the pot.
- An entry is never dated before the last one that was found for its pots. A coat with no weight is exempt.
- A return is from a weighed coat, has that coat's color and goes into that coat's pot. With the other returns that were found for the coat, it's no more than the coat's weight.
- After a return, a pot that was empty or had the coat's very mixture has that mixture. Any other gets a new one, which is made from both. That its ancestry then lists all of the coat's is only tested.
- Only a coat names a passage, so a return is never taken for a passage's last coat.

Each pot that an entry builds on was read after asking for its lock, and so were a passage's last coat and, in the route for returns, the coat. That a lock keeps others out is only tested, and so is that an undo takes one. It isn't proved that an entry updates each of its pots, such as the one that a scoop came from. The database checks that. Only the functions that src/main.stet lists can write, but which tables they write isn't proved.

Of a retouch (src/retouch.stet, src/search.stet, src/recipe.stet):
- Every filled pot that was read is considered, with its own weight and color, for the color and `min_grams` that were asked for.
- The reply never offers a pot that has a paint which the color lacks. If any pot is free of such paint, one is offered, and no other could make at least `min_grams` of the color with less tube paint added.
- The `exact` grams in the reply give that pot exactly the old proportions, add up to the total that's stated, and never call for taking paint out. Each `rounded` is within half a milligram of its `exact`.

Of a batch's plan (src/planning.stet, src/scoops.stet, src/rounding.stet):
- Every filled pot that was read is considered, with its own weight and color, for the color, `grams` and `step` that were asked for.
- The scoop never has a paint that the color lacks, is no more than its pot holds, and takes no paint above its *ideal weight*, which is its share of `grams`. No pot could give more whole steps, and there's a scoop whenever any could give a step.
- The weights in the reply are whole steps, and add up to exactly `grams`. With them, every paint is less than one step from its ideal weight.
- `makes` has exactly the shares that those weights give.

Of callers (src/main.stet, src/assistants.stet):
- Every route but `GET /healthz` asks for a token, and those that manage assistants ask for the painter's. Telling the painter's token from an assistant's or a stranger's is only tested.

## What's checked as it runs
The database refuses these from any route or program that hasn't turned its rules off. They add about 1.5 ms to an entry. They apply to writes, so rows that were saved before they came haven't been checked.
- Updating an entry, a mixture or a pot's past state.
- Adding a paint to a mixture that a pot has held, deleting one from it, or deleting a mixture that was scooped, painted with or topped up.
- Adding or deleting a pot's state before a later one, unless it changes nothing or the later ones are the rest of its batch, or deleting a state without its entry. With the two above, that keeps a top-up from changing what was scooped earlier.
- A state whose weight is negative, or doesn't follow from the one before and its entry.
- A scoop or a coat whose color isn't the one that its pot had then, and a change of color with no squeeze, scoop or return.
- An entry that lacks a state for one of its pots, or a squeeze or a scoop that lacks a mixture of its own.
- Saving or deleting only part of a batch, or adding an entry to one later.
- A batch that isn't one person's additions to one empty pot at one time, or has a scoop anywhere but first.
- Returns that add up to more than their coat's weight, and deleting a coat that has one.
- A return that names a passage, isn't of its coat's color, or doesn't follow its coat in the same pot.
- A return that leaves any mixture but a new one of its own or, in a pot that had no other, the coat's.

It doesn't check a new mixture's shares, or which mixture it names as its base. Those are proved, above.

The server checks that reducing a fraction leaves no remainder, and that a pot which it looks up has the id that it asked for.

## What's only tested
- The statements that save and load a mixture's paints, read every filled pot, find a pot as it stood at a time, find a passage's last coat, and find a coat and total its returns. Also the ancestry, and undoing. test/model.py compares them with a plain model over 900 random entries, with a batch planned, noted and undone after every third and a return after every tenth, and test/largest.py finds the best pot at several places among 2,000.
- That each fair entry, batch and undo is accepted, and the others are refused, a return for the first reason that applies. test/late.py tries 1,400, with late and tied times, and checks that no coat's color has changed, and that an undo takes just the entries that are listed with one `batch_id`.
- That the database's rules refuse bad writes (src/database.tests).
- That fractions are in lowest terms, and the rest of a reply: names, `percent`, what an entry left in its pot, and the JSON itself. Also which pot wins a tie.
- A plan's `off_by` and `missing`, the order of its lists, and which paints get the steps that are left over.
- That an entry with no time comes last, however the clock moves.
- That no paint is gained or lost when assistants work at once (test/race.py), or when a request is retried, at once or days later. Also that nobody sees half a batch.
- That work on other pots doesn't set a batch back, and that any two changes to one pot at once end as if one had come first (src/turns.tests, and slow/topped_up.py, which is run by hand).
- That no route ignores a query field (src/queries.tests).
- Signing in, who may undo an entry, and that a stranger's replies don't depend on what the studio has recorded.
- That a name can't be listed twice, even one that was saved under an older rule, and that a crowd of reads doesn't keep an entry waiting for a connection.
- The largest mixtures, batches and returns (test/largest.py).

No test checks how long a retouch takes. Timed by hand on `stet build`'s program, among ten pots, it's 8 to 14 s at the limits, and about 0.1 s after 10,000 additions. At the limits, a batch takes about 3 s to plan, and as long to note, and a return takes under a second.

A build from before batches still runs on this database, and shows their entries, but the database won't let it undo a batch. A build from before returns runs too, but answers 500 for a list of entries or an ancestry that has one. One from before NOTES.md's rule 15 answers 500 for a return into another mixture of the same shares, and the names that it adds may later be listed twice.

Builds from before rule 13 don't lock pots, so stop them before you start this one. Side by side, the database's rules still hold, but writes to one pot from both can get 500 or 503.
