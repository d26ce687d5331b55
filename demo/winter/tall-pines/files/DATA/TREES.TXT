tall pines under snow
