// Byte-range locks on shared files that a stray close can't drop.

pub module
