
2875524230 4788 8 2 3494
