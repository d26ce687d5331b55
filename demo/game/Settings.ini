season = summer
wolves = 2
