# targetlock

A Stet package that chooses which nearby thing a player means to face or use.
