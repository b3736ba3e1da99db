
3290465123 3600 12 2 1972
