
3986881645 2693 10 2 2062
