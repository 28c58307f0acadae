
3663578594 9223 6 3 8624
8
