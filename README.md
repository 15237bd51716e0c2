# hailstorm
A counter-based random generator, for simulations that have to give the same answer on any number of
cores.
