
3055035576 5461 24 2 2229
