
3835974507 4052 11 2 1525
