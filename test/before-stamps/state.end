
3952207058 3128 8 2 2336
