HDR20270105
450T3001     P55       20270105000000006000
TRL1
