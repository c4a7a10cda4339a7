
2182220373 3151 8 2 2633
