
2222459345 14706 21 2 2832
