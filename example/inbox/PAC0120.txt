HDR20270120
205T3001     P55       20270120000000006000
450T3002     P56       20270120000000001999
TRL2
