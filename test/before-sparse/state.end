
547983746 5156 9 2 3334
