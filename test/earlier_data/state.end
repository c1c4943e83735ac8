
1739298511 9393 13 2 2468
