// Counts ranked ballots for several board seats, and returns a record that any member can check.
