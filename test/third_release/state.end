
1934141532 44546 49 2 5569
