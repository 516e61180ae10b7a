# Two Dumpling Queues

A card game for two to five players, served over TCP to any line-by-line client.
