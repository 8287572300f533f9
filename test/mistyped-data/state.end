
3344409794 2937 12 2 2061
