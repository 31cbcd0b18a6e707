name,aisle,size,container,counted_by,piece_size,nicknames
Yellow onions,Produce,2 lb,bag,pieces,8 oz,onions
Red onions,Produce,1 ct,,pieces,9 oz,
Russet potatoes,Produce,5 lb,bag,pieces,,"potatoes, russets"
Carrots,Produce,1 lb,bag,pieces,,
Roma tomatoes,Produce,1 ct,,pieces,4 oz,"tomatoes, romas"
Garlic,Produce,1 ct,head,packages,,
Baby spinach,Produce,5 oz,bag,packages,,spinach
Romaine lettuce,Produce,1 ct,head,packages,,"lettuce, romaine"
Broccoli,Produce,1 ct,head,packages,,
Cilantro,Produce,1 ct,bunch,packages,,
Avocados,Produce,1 ct,,pieces,,"avos, 🥑"
Bananas,Produce,1 ct,,pieces,4 oz,🍌
Honeycrisp apples,Produce,1 ct,,pieces,7 oz,"apples, honeycrisps"
Peaches,Produce,1 ct,,pieces,,
Lemons,Produce,1 ct,,pieces,,🍋
Limes,Produce,1 ct,,pieces,,
Strawberries,Produce,1 lb,box,packages,,
Sourdough bread,Bakery,1 ct,loaf,packages,,sourdough
Whole wheat bread,Bakery,1 ct,loaf,packages,,"wheat bread, sandwich bread"
Plain bagels,Bakery,6 ct,bag,pieces,,bagels
Flour tortillas,Bakery,10 ct,pack,pieces,,tortillas
Chicken thighs,Meat & fish,1.5 lb,pack,pieces,,
Chicken breasts,Meat & fish,2 lb,pack,pieces,,
Ground beef,Meat & fish,1 lb,pack,packages,,"beef, hamburger meat"
Bacon,Meat & fish,12 oz,pack,packages,,
Salmon fillets,Meat & fish,1 ct,,pieces,6 oz,salmon
Spaghetti,Aisle 3 · Pantry,1 lb,box,packages,,pasta
Jasmine rice,Aisle 3 · Pantry,2 lb,bag,packages,,rice
Black beans,Aisle 3 · Pantry,15 oz,can,packages,,beans
Diced tomatoes,Aisle 3 · Pantry,14.5 oz,can,packages,,canned tomatoes
Chicken broth,Aisle 3 · Pantry,1 qt,carton,packages,,"broth, chicken stock"
Olive oil,Aisle 3 · Pantry,500 ml,bottle,packages,,
Mac and cheese,Aisle 3 · Pantry,7.25 oz,box,packages,,
All-purpose flour,Aisle 5 · Baking,5 lb,bag,packages,,flour
Granulated sugar,Aisle 5 · Baking,4 lb,bag,packages,,sugar
Peanut butter,Aisle 6 · Breakfast,16 oz,jar,packages,,pb
Rolled oats,Aisle 6 · Breakfast,18 oz,tub,packages,,"oats, oatmeal"
Ground coffee,Aisle 6 · Breakfast,12 oz,bag,packages,,coffee
Sparkling water,Aisle 8 · Drinks,12 ct,case,packages,12 fl oz,seltzer
Paper towels,Aisle 11 · Household,6 ct,pack,packages,,
Dish soap,Aisle 11 · Household,18 fl oz,bottle,packages,,
Whole milk,Dairy,1/2 gal,jug,packages,,"milk, regular milk"
2% milk,Dairy,1 gal,jug,packages,,
Oat milk,Dairy,1/2 gal,carton,packages,,
Half and half,Dairy,1 pint,carton,packages,,
Large eggs,Dairy,12 ct,carton,pieces,,eggs
Butter,Dairy,4 ct,box,packages,4 oz,
Greek yogurt,Dairy,32 oz,tub,packages,,yogurt
Cheddar cheese,Dairy,8 oz,block,packages,,cheddar
Mozzarella cheese,Dairy,8 oz,bag,packages,,mozzarella
Orange juice,Dairy,52 fl oz,bottle,packages,,oj
Frozen peas,Frozen,12 oz,bag,packages,,peas
Vanilla ice cream,Frozen,1.5 qt,tub,packages,,ice cream
