
3218357831 2418 8 2 1883
