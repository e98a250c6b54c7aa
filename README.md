# Pots Mixed From Pots

An HTTP service on Postgres that traces a painter's mixtures through every scoop and top-up, and works out what to add to a pot to recover an earlier color.
