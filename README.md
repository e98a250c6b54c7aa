# Pots Mixed From Pots

A painter mixes new colors from the remains of old ones, and tops up the same pots for months. By the time that part of a canvas needs retouching, the color that it was painted with is often gone.

This program gets that color back. Assistants weigh what goes into each pot, and note which pot was used where. From that, it knows each pot's exact shares of tube paints on any day. For a retouch, it picks the pot that needs the least added paint, and says how much of each tube to add. It's an HTTP service that keeps its data in Postgres.

## The words that it uses
- A *paint* is a color as it comes from the tube. A *squeeze* puts some in a pot, a *scoop* moves paint from one pot to another, and a *weighing* says how much a pot has left.
- A *mixture* is a set of shares of paints. Each squeeze or scoop into a pot makes a new one, which never changes.
- A *passage* is a named part of a canvas, such as its sky. A *coat* is one use of a pot on a passage, and a passage has the color of its last coat. A *return* puts a coat's unused paint back in its pot.
- Squeezes, scoops, weighings, coats and returns are all *entries*.
- A *retouch* says what to add to a pot to give it an earlier color.
- A *batch* is a chosen weight of a color, which is mixed in an empty pot from a scoop and squeezes. Its *plan* gives those in whole *steps* of the scale. A paint's *ideal weight* is its share of the color times the batch's weight.

## Running it
You need Stet, and Postgres 14 or later. `stet build` writes the server to tmp/main, which reads these settings from its environment.

| Setting | What it is |
|-|-|
| `PAINTER_TOKEN` | This is the painter's secret. It has to be at least 16 bytes long, or the server won't start |
| `DATABASE_URL` | This names the database, as in `postgres://user:password@localhost/pots`. The database has to exist, so make it first with `createdb pots`. The server makes its own tables |
| `HOST`, `PORT` | These say where it listens, which is 127.0.0.1:8080 unless you set them |

One database is one studio, with one painter, and everyone who has a token sees all of it. Several copies of the server can share a database. To upgrade, stop every copy of the old build, and then start the new one, which brings the database up to date. Don't go back to the old build afterward.

### An example
Paste this into a shell in the project's folder. It needs an empty database, so kit/bin/with-database starts a temporary one, unless you've set `DATABASE_URL`.

    stet build
    export PAINTER_TOKEN=$(openssl rand -hex 16)
    DATA=$(mktemp -d) kit/bin/with-database tmp/main > tmp/server.log 2>&1 &
    server=$!
    curl -s -o /dev/null --retry 60 --retry-delay 1 --retry-connrefused 127.0.0.1:8080/healthz || cat tmp/server.log

That waits for the server to start, and shows its log if it doesn't. Now mix a sky blue, paint the sky with it, make the pot paler, and ask how to get the sky's color back:

    api() { curl -sS "127.0.0.1:8080$1" -H "Authorization: Bearer $PAINTER_TOKEN" -H "Content-Type: application/json" ${2:+-d} ${2:+"$2"}; echo; }
    api /paints '{"name": "Ultramarine"}'
    api /paints '{"name": "Titanium White"}'
    api /pots '{"name": "Jam jar"}'
    api /pots/1/squeezes '{"paint_id": 1, "grams": 10}'
    api /pots/1/squeezes '{"paint_id": 2, "grams": 30}'
    api /canvases '{"name": "Harbor"}'
    api /canvases/1/passages '{"name": "Sky"}'
    api /passages/1/coats '{"pot_id": 1, "grams": 16}'
    api /pots/1/squeezes '{"paint_id": 2, "grams": 5}'
    api /passages/1/retouch

The sky was a quarter ultramarine, so the last reply says to add 5/3 g of that to the jar:

    {"mixture_id": 2,
     "shares": [{"paint_id": 1, "paint": "Ultramarine", "share": "1/4", "percent": "25.000"},
                {"paint_id": 2, "paint": "Titanium White", "share": "3/4", "percent": "75.000"}],
     "plan": {"pot": {"id": 1, "name": "Jam jar", "grams": 29.000, "mixture_id": 3},
              "add": [{"paint_id": 1, "paint": "Ultramarine", "grams": {"exact": "5/3", "rounded": "1.667"}}],
              "total_grams": {"exact": "5/3", "rounded": "1.667"}}}

Or ask for the plan of a 20 g batch, on a scale that shows tenths of a gram, and note that you've mixed it in an empty pot:

    api '/passages/1/batch?grams=20&step=0.1'
    api /pots '{"name": "Cup"}'
    api /pots/2/batches '{"scoop": {"pot_id": 1, "mixture_id": 3, "grams": 18.9}, "add": [{"paint_id": 1, "grams": 1.1}]}'

The plan has `mixture_id` and `shares` as above, and then the amounts, with the color that they really make:

     "scoop": {"pot_id": 1, "pot": "Jam jar", "mixture_id": 3, "grams": 18.900},
     "add": [{"paint_id": 1, "paint": "Ultramarine", "grams": 1.100}],
     "makes": [{"paint_id": 1, "paint": "Ultramarine", "share": "1453/5800", "percent": "25.052"},
               {"paint_id": 2, "paint": "Titanium White", "share": "4347/5800", "percent": "74.948"}],
     "off_by": {"share": "3/5800", "percent": "0.052"},
     "missing": []

When you've finished, stop the server:

    kill $server

## Putting right a top-up that's noted late
Say that Red went into a jar at 10:00, but an 11:00 coat on the sky from that jar was noted first. The squeeze, with 10:00 as its `at`, then gets 409 `out_of_order`. Don't send it again with no `at`. It would be accepted as happening now, and the sky would be left with a color that has no Red. Do this instead:

1. Find the entries that came after 10:00 with `GET /pots/:id/entries`, and keep a copy of them.
2. Undo each with `DELETE /entries/:id`, latest first. If one is a scoop, its other pot's later entries have to be undone before it. Only the painter can undo someone else's.
3. Send the squeeze again, with 10:00 as its `at`.
4. Send the undone entries again, oldest first, each with its own `at`. Don't reuse their `Idempotency-Key`, or they'll be taken for retries and not noted.

The coat then has the color that the jar really had at 11:00.

## Routes
| Route | What it does |
|-|-|
| `POST`, `GET` `/paints`, `/pots`, `/canvases`, `/canvases/:id/passages` | Adds one, from `{name}`, or lists them |
| `POST /pots/:id/squeezes` | Adds tube paint: `{paint_id, grams}` |
| `POST /pots/:id/scoops` | Adds paint from another pot: `{from_pot_id, grams}` |
| `POST /pots/:id/weighings` | Notes how much paint is left: `{grams}`. Zero empties the pot |
| `POST /passages/:id/coats` | Notes which pot was used: `{pot_id}`, with `grams` if they're known |
| `POST /entries/:id/returns` | Puts `{grams}` from that coat back in the pot that it came from |
| `POST /pots/:id/batches` | Notes a batch, as it was really weighed: `{scoop, add}`, or just one of those. The reply is its last entry's, plus `entry_ids` |
| `DELETE /entries/:id` | Undoes a mistaken entry, or the whole batch that it's in |
| `GET /pots/:id` | The pot's weight and shares. With `?at=TIME`, here or on `/pots`, as it stood then |
| `GET /pots/:id/entries`, `/passages/:id/coats` | Entries, latest first. A scoop's, a coat's or a return's color is its `taken_mixture_id`, and a return has its `coat_id`. A batch's entries share a `batch_id`, here and in an ancestry, and others have none |
| `GET /mixtures/:id` | Its shares of tube paints |
| `GET /mixtures/:id/ancestry` | Every addition that went into it, back to the tubes. A return is listed only if it made a mixture |
| `GET /passages/:id/retouch`, `/mixtures/:id/retouch` | The pot to start from, and what to add. Any amount of the color will do, so a nearly empty pot tends to win, unless `?min_grams=` asks for a least weight. `plan` is null if no pot will do |
| `GET /passages/:id/batch`, `/mixtures/:id/batch` | How to mix `?grams=` of the color, in multiples of `&step=`. `scoop` is null, and everything comes from tubes, if no pot can give a step. `off_by` is the largest error in a paint's share, and `missing` lists the paints that round to nothing |
| `POST`, `GET` `/assistants`, and `POST`, `DELETE` `/assistants/:id/token` | The painter adds assistants, from `{name}`, and gives or revokes their tokens |

Every route but `GET /healthz` needs a bearer token. Grams have up to three decimal places. An entry or a batch that's noted late may have an `at`, such as `"2027-01-05T10:00:00Z"`. To get back an earlier coat's color, ask by its mixture. A list has up to 100 `items`, and its `next` goes in `?after=`. `?limit=` asks for fewer. A field that a route doesn't take gets 400. Send a write with an `Idempotency-Key` header to make it safe to retry for a day, or at any time if it's an entry or a batch. A retried request for a token gets a new one. NOTES.md has the finer rules and the limits.

## How it's checked
`stet prove --thorough` runs the proofs, and `stet test --thorough --scripts` runs the tests. A proof can't see what a SQL statement does, so each starts from the rows that were read, and stops at the values that are sent to be saved. Finding the right rows is only tested. These are the rules that must always hold, as NOTES.md numbers them.

| Rule | How it's checked |
|-|-|
| 1. Shares are exact, and follow the weights | The arithmetic is proved. Saving and loading a mixture are only tested |
| 2. Nothing changes what was scooped or painted earlier | The database refuses to update a record, or to slip a change in before a later one, and the rule is tested. Only parts of it are proved, such as that no top-up is dated before the last entry that was found for its pot |
| 3. No pot with a foreign paint is offered | This is proved |
| 4. A retouch gives exactly the old proportions | This is proved of the `exact` amounts |
| 5. No other pot would do better | This is proved of the pots that were read. That every filled pot is read is only tested |
| 6. A planned batch has its weight, with each paint near its ideal | This is proved |
| 7. No paint appears from nowhere | It's proved that a pot's new weight follows from its last, and that a return fits in what was found to be left of its coat. The database checks both too. Assistants working at once, and retries, are only tested |
| 8. A batch is whole or not there at all | It's proved that an accepted batch notes all of its entries, and the database refuses part of one. Undoing is only tested |
| 9. Other pots don't get a batch refused | This is only tested |
| 10. A return keeps its paint's ancestry | It's proved that the pot gets the coat's mixture, or one that's made from it. Listing the ancestry is only tested |
| 11. Only the studio's people get in | It's proved that every route but the health check asks for a token. Checking the token is only tested |
| 12. No query field is ignored | This is only tested |

### What's proved
These hold for numbers of any size, whenever a request is accepted. That a fair request is accepted is only tested.

Of the arithmetic:
- A mixture's shares add up to exactly one. When two are stirred together, the result has exactly the weight of each paint that went in (src/mixture.stet).
- A list of shares has each of the mixture's paints once, and the text of each `share` is exactly its fraction (src/colors.stet, src/fraction.stet). That `GET /pots/:id` and `GET /mixtures/:id` list the right mixture is only tested.

Of entries (src/main.stet, src/proofs/journal.stet and each kind's own file):
- The routes for a squeeze, a scoop, a weighing, a coat and a return each note one entry, just as it was sent.
- A batch that's accepted notes the scoop that was sent, of the mixture that it named, and then each squeeze in order, and nothing else. Its entries all have one time, and go into a pot that was found empty.
- A coat that's sent with no time is never dated before the last one that was found for its passage.

Of what an entry saves, from any route that uses the journal's functions, even one that's added later:
- A new mixture is exactly what its pot held, stirred with what was squeezed, scooped or returned into it.
- A scoop or a coat names the color that its pot had then.
- A pot's saved weight is its last one plus or minus what moved, or what was weighed. Only a squeeze, a scoop or a return raises it or gives it another color.
- Each of a batch's entries builds on what the one before left in the pot.
- An entry is never dated before the last one that was found for its pots. A coat with no weight is exempt.
- A return is from a weighed coat, has that coat's color and goes into that coat's pot. With the other returns that were found for the coat, it's no more than the coat's weight.
- After a return, a pot that was empty or had the coat's very mixture has that mixture. Any other gets a new one, which is made from both. That its ancestry then lists all of the coat's is only tested.
- Only a coat names a passage, so a return is never taken for a passage's last coat.

Each pot that an entry builds on was read after asking for its lock, and so were a passage's last coat and a return's coat. That a lock keeps others out is only tested, and so is that an undo takes one. It isn't proved that an entry updates each of its pots, such as the one that a scoop came from. The database checks that. Only the functions that src/main.stet lists can write, but which tables they write isn't proved.

Of a retouch (src/search.stet, src/retouch.stet, src/retouch_search.stet, src/recipe.stet):
- Every filled pot that was read is considered, with its own weight and color, for the color and `min_grams` that were asked for.
- The reply never offers a pot that has a paint which the color lacks. If any pot is free of such paint, one is offered, and no other could make at least `min_grams` of the color with less tube paint added.
- The `exact` grams in the reply give that pot exactly the old proportions, add up to the total that's stated, and never call for taking paint out. Each `rounded` is within half a milligram of its `exact`.

Of a batch's plan (src/search.stet, src/planning.stet, src/batch_search.stet, src/rounding.stet):
- Every filled pot that was read is considered, with its own weight and color, for the color, `grams` and `step` that were asked for.
- The scoop never has a paint that the color lacks, is no more than its pot holds, and takes no paint above its ideal weight. No pot could give more whole steps, and there's a scoop whenever any could give a step.
- The weights in the reply are whole steps, and add up to exactly `grams`. With them, every paint is less than one step from its ideal weight.
- `makes` has exactly the shares that those weights give.

Of callers (src/main.stet, src/assistants.stet):
- Every route but `GET /healthz` asks for a token, and those that manage assistants ask for the painter's. Telling the painter's token from an assistant's or a stranger's is only tested.

### What's checked as it runs
The database refuses a write that would rewrite the past, leave a pot with a weight or a color that doesn't follow from its entries, save part of a scoop or a batch, or return more than a coat took. That goes for any route or program that hasn't turned its rules off. src/database/rules.stet has each rule, and they add about 1.5 ms to an entry. They apply to writes, so rows that were saved before they came haven't been checked. They don't check a new mixture's shares, or which mixture it names as its base. Those are proved, above.

The server checks that reducing a fraction leaves no remainder, and that a pot which it looks up has the id that it asked for.

### What's only tested
The tests check the following, and no proof does.
- Mixtures are saved and loaded correctly, and the right rows are found for the filled pots, a pot at a time, a passage's last coat, a coat's returns, an ancestry and an undo. test/model.py compares those with a plain model over 900 random entries, with a batch planned, noted and undone after every third and a return after every tenth, and test/largest.py finds the best pot at several places among 2,000.
- Each fair entry, batch and undo is accepted, and the others are refused, a return for the first reason that applies. test/late.py tries 1,400, with late and tied times, and checks that no coat's color has changed, and that an undo takes just the entries that are listed with one `batch_id`.
- The database's rules refuse bad writes (src/database.tests).
- Fractions are in lowest terms, the right pot wins a tie, and the rest of a reply is right: its names, `percent`, what an entry left in its pot, and the JSON itself.
- A plan has the right `off_by` and `missing`, its lists are in order, and the right paints get the steps that are left over.
- An entry with no time comes last, however the clock moves.
- No paint is gained or lost when assistants work at once (test/race.py), or when a request is retried, at once or days later. Nobody sees half a batch.
- Work on other pots doesn't set a batch back, and any two changes to one pot at once end as if one had come first (src/turns.tests, and slow/topped_up.py, which is run by hand).
- No route ignores a query field (src/queries.tests).
- Only a valid token signs in, only the painter undoes someone else's entry, and a stranger's replies don't depend on what the studio has recorded.
- A name can't be listed twice, even one that was saved under an older rule.
- A crowd of reads doesn't keep an entry waiting for a connection.
- The largest mixtures, batches and returns work (test/largest.py).

No test checks how long a retouch takes. Timed by hand on `stet build`'s program, among ten pots, it's 8 to 14 s at the limits, and about 0.1 s after 10,000 additions. At the limits, a batch takes about 3 s to plan, and as long to note, and a return takes under a second.
