// 1 <- 2 <- 3 and 1 <- 4. Post 5 stands alone, and 6 answers it.
const parents: Parents = [none, 1, 2, 1, none, 5]

expect dependent_counts(parents) == [3, 1, 0, 0, 1, 0]
expect dependent_counts([]) == []
expect waiting_on(parents, [false, true, true, true, true, false]) == [none, 1, 1, 1, none, none]
expect waiting_on(parents, [false, false, true, true, true, true]) == [none, 1, 2, 1, none, none]
