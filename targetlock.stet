// Chooses which nearby thing a player means to face or use.

pub module
