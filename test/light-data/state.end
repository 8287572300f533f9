
1003506472 1992 9 2 1525
