trees under snow
