
3161000199 2418 11 2 1549
