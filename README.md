# Co-op board election count

A library that counts ranked ballots for several board seats, for a voting service in Go.
