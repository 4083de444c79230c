@ 07:30
# Morning specials
Porridge with honey  £4.50
Eggs on sourdough toast  £6.80
Almond croissant  £3.20
Crème brûlée bun  £3.60

# To drink
Flat white  £3.40
Fresh orange juice  £3.90

@ 09:45
# Morning specials
Porridge with honey  £4.50
Eggs on sourdough toast  £6.80
Crème brûlée bun  £3.60

# To drink
Flat white  £3.40
Fresh orange juice  £3.50

@ 12:00
# Lunch specials
Tomato soup & bread  £6.20
Leek and cheddar tart  £7.90
Poached eggs on sourdough toast  £7.20
Crème brûlée bun  £3.60

# To drink
Fresh orange juice  £3.50
Flat white  £3.40

@ 15:00
# Afternoon specials
Crème brûlée bun  £2.50
Almond croissant  £3.20
Lentil soup & bread  £6.20
Scones, jam & cream  £4.80
Lemon drizzle cake  £3.90

# To drink
Pot of Earl Grey  £2.80
Fresh orange juice  £3.50
Flat white  £3.40
