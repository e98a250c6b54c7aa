# Pots Mixed From Pots

An HTTP service on Postgres that traces a painter's mixtures through every scoop and top-up, and works out what to add to a pot to recover an earlier color.

## Running it
Build it with `stet build`, which writes tmp/main. It needs Postgres 14 or later, and makes its own tables. It listens on 127.0.0.1:8080, unless HOST or PORT says otherwise, and several copies can share a database.

    export PAINTER_TOKEN=$(openssl rand -hex 16)
    DATABASE_URL=postgres://localhost/pots tmp/main &

Mix a sky blue, paint with it, make the pot paler, and ask how to get the sky back:

    api() { curl -s "127.0.0.1:8080$1" -H "Authorization: Bearer $PAINTER_TOKEN" ${2:+--json} ${2:+"$2"}; echo; }
    api /paints '{"name": "Ultramarine"}'
    api /paints '{"name": "Titanium White"}'
    api /pots '{"name": "Jam jar"}'
    api /pots/1/squeezes '{"paint_id": 1, "grams": 10}'
    api /pots/1/squeezes '{"paint_id": 2, "grams": 30}'
    api /canvases '{"name": "Harbor"}'
    api /canvases/1/passages '{"name": "Sky"}'
    api /passages/1/coats '{"pot_id": 1, "grams": 16}'
    api /pots/1/squeezes '{"paint_id": 2, "grams": 5}'
    api /passages/1/retouch

The sky was a quarter ultramarine, so the last reply says to add 5/3 g of that to the jar:

    {"mixture_id": 2,
     "shares": [{"paint_id": 1, "paint": "Ultramarine", "share": "1/4", "percent": "25.000"},
                {"paint_id": 2, "paint": "Titanium White", "share": "3/4", "percent": "75.000"}],
     "plan": {"pot": {"id": 1, "name": "Jam jar", "grams": 29.000, "mixture_id": 3},
              "add": [{"paint_id": 1, "paint": "Ultramarine", "grams": {"exact": "5/3", "rounded": "1.667"}}],
              "total_grams": {"exact": "5/3", "rounded": "1.667"}}}

## Routes
Each addition to a pot makes a new *mixture*, which never changes. A *passage* is a part of a canvas, and a *coat* is one use of a pot on it. Squeezes, scoops, weighings and coats are *entries*.

| Route | What it does |
|-|-|
| `POST`, `GET` `/paints`, `/pots`, `/canvases`, `/canvases/:id/passages` | Adds one, from `{name}`, or lists them |
| `POST /pots/:id/squeezes` | Adds tube paint: `{paint_id, grams}` |
| `POST /pots/:id/scoops` | Adds paint from another pot: `{from_pot_id, grams}` |
| `POST /pots/:id/weighings` | Notes how much paint is left: `{grams}`. Zero empties the pot |
| `POST /passages/:id/coats` | Notes which pot was used: `{pot_id}`, with `grams` if they're known |
| `DELETE /entries/:id` | Undoes a mistaken entry |
| `GET /pots/:id` | The pot's weight and shares. With `?at=TIME`, here or on `/pots`, as it stood then |
| `GET /pots/:id/entries`, `/passages/:id/coats` | Entries, latest first. A scoop's or a coat's color is its `taken_mixture_id` |
| `GET /mixtures/:id` | Its shares of tube paints |
| `GET /mixtures/:id/ancestry` | Every addition that went into it, back to the tubes |
| `GET /passages/:id/retouch`, `/mixtures/:id/retouch` | The pot to start from, and what to add. `?min_grams=50` asks for at least that much of the color. `plan` is null if no pot will do |
| `POST`, `GET` `/assistants`, and `POST`, `DELETE` `/assistants/:id/token` | The painter adds assistants, from `{name}`, and gives or revokes their tokens |

Every route but `GET /healthz` needs a bearer token. Grams have up to three decimal places. An entry that's noted late may have an `at`, such as `"2027-01-05T10:00:00Z"`. A list has up to 100 `items`, and its `next` goes in `?after=`. Send a write with an `Idempotency-Key` header to make it safe to retry. NOTES.md has the finer rules and the limits.

## What's proved
These hold of the arithmetic, for numbers of any size, whenever it returns an answer:
- A mixture's shares add up to exactly one. When two are stirred together, the result has exactly the weight of each paint that went in (src/mixture.stet).
- Of the pots that the search is shown, it never offers one that has a paint which the color lacks. It offers one whenever any is free of such paint, and none could make the color with less added (src/search.stet).
- The amounts give exactly the old proportions, add up to the total that's stated, and never call for taking paint out (src/recipe.stet).
- An entry's time is never put before the last one that was found for its pots (src/journal.stet). Finding that one is only tested, and a coat with no weight is exempt.

## What's checked as it runs
- The database refuses any update of an entry, a mixture or a pot's past state, and refuses to delete a mixture that was scooped, painted with or topped up. That's what keeps a top-up from changing what was scooped earlier. It also refuses a negative weight.
- When a fraction is reduced, the division is checked to leave no remainder.

## What's only tested
- Saving and loading mixtures, showing the search every current pot, finding a pot as it stood at a time, the ancestry, and undoing. test/model.py compares them all with a plain model, over 900 random entries.
- Turning the answers into text: grams, lowest terms and rounding. Also which pot wins a tie.
- That no paint is gained or lost when assistants work at once (test/race.py), or when a request is retried, and who may call each route.
- The largest mixtures (test/largest.py). A retouch takes about 8 s at the limits, and under 0.1 s after 10,000 additions among ten pots.
