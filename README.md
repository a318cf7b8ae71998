# roommates

Pairs the members of one group by their rankings of one another, using Irving's algorithm.
