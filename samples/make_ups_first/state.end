
1613341357 47868 64 2 5283
