date
durian
