# Notes

## Open questions about the spec
- **How much is left in a pot?** Additions are weighed, but the spec doesn't say that what goes on the canvas is, and a top-up's shares depend on what it's added to. So a use may have a weight, and a pot can be weighed at any time. Without either, the pot is taken to hold what it did.
- **How much paint does a retouch need?** The spec doesn't say, so by default any amount will do, and a nearly empty pot tends to win. A caller can ask for at least some weight.
- **Which color does a passage have, if it was painted more than once?** That of its last coat. Any earlier coat's can be asked for.
- **What may be added to restore a color?** Only tube paints, and never a scoop from another pot.
- **Is there more than one painter?** No. A database is one studio, and everyone with a token sees all of it.

## Rules that must always hold
1. A mixture's shares of tube paints are exact fractions that add up to one, and they follow the weights that went in.
2. Topping up a pot never changes what was scooped from it, or painted with it, earlier.
3. I'm never offered a pot that has a paint which the old color lacks.
4. If I add the amounts that I'm given, I get exactly the old proportions, and I'm never told to take paint out.
5. No other current pot would need less added paint than the one that I'm offered.
6. No paint appears from nowhere: a pot can't give more than it holds, even to two assistants at once, and an entry that's retried under its key counts once.
7. Only the studio's own people can read or write its records.
