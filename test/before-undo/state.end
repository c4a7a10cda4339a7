
3402474654 3877 7 2 3184
