# purgepath
Chooses the cheapest way to purge a paint line from one color to the next.
