# Hidden Hill

A surveying game for a classroom or a party, played with a plain line client.
