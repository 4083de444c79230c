@ 08:00
# Breakfast
Porridge with honey  £4.50
Eggs on sourdough toast with chilli jam  £6.80
Bacon bap  £4.80

# Cakes
Brownie  £3.20
Lemon drizzle  £3.90
|
# To drink
Flat white  £3.40
Latte  £3.20
Pot of Earl Grey  £2.80
Hot chocolate with whipped cream  £3.90
Fresh orange juice  £3.90

@ 12:00
# Lunch
Roast tomato soup with sourdough bread  £6.20
Poached eggs on sourdough toast with chilli jam  £7.20
Leek and cheddar tart  £7.90
|
# To drink
Flat white  £3.40
Latte  £2.50
Hot chocolate with whipped cream  £3.90

# Cakes
Lemon drizzle  £3.90
