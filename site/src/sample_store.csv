name,aisle,size,container,counted_by,piece_size,nicknames,price,priced_by,taxed
Yellow onions,Produce,2 lb,bag,pieces,8 oz,onions,2.99,package,no
Red onions,Produce,1 ct,,pieces,9 oz,,1.29,pound,no
Russet potatoes,Produce,5 lb,bag,pieces,,"potatoes, russets",4.49,package,no
Carrots,Produce,1 lb,bag,pieces,,,1.29,package,no
Roma tomatoes,Produce,1 ct,,pieces,4 oz,"tomatoes, romas",1.69,pound,no
Garlic,Produce,1 ct,head,packages,,,0.69,package,no
Baby spinach,Produce,5 oz,bag,packages,,spinach,3.29,package,no
Romaine lettuce,Produce,1 ct,head,packages,,"lettuce, romaine",2.29,package,no
Broccoli,Produce,1 ct,head,packages,,,2.49,package,no
Cilantro,Produce,1 ct,bunch,packages,,,0.99,package,no
Avocados,Produce,1 ct,,pieces,,"avos, 🥑",1.25,package,no
Bananas,Produce,1 ct,,pieces,4 oz,🍌,0.59,pound,no
Honeycrisp apples,Produce,1 ct,,pieces,7 oz,"apples, honeycrisps",2.49,pound,no
Peaches,Produce,1 ct,,pieces,,,2.99,pound,no
Lemons,Produce,1 ct,,pieces,,🍋,,package,no
Limes,Produce,1 ct,,pieces,,,0.35,package,no
Strawberries,Produce,1 lb,box,packages,,,3.99,package,no
Sourdough bread,Bakery,1 ct,loaf,packages,,sourdough,4.99,package,no
Whole wheat bread,Bakery,1 ct,loaf,packages,,"wheat bread, sandwich bread",3.49,package,no
Plain bagels,Bakery,6 ct,bag,pieces,,bagels,3.99,package,no
Flour tortillas,Bakery,10 ct,pack,pieces,,tortillas,2.99,package,no
Chicken thighs,Meat & fish,1.5 lb,pack,pieces,,,5.99,package,no
Chicken breasts,Meat & fish,2 lb,pack,pieces,,,7.49,package,no
Ground beef,Meat & fish,1 lb,pack,packages,,"beef, hamburger meat",5.49,package,no
Bacon,Meat & fish,12 oz,pack,packages,,,5.99,package,no
Salmon fillets,Meat & fish,1 ct,,pieces,6 oz,salmon,11.99,pound,no
Spaghetti,Aisle 3 · Pantry,1 lb,box,packages,,pasta,1.49,package,no
Jasmine rice,Aisle 3 · Pantry,2 lb,bag,packages,,rice,3.79,package,no
Black beans,Aisle 3 · Pantry,15 oz,can,packages,,beans,1.09,package,no
Diced tomatoes,Aisle 3 · Pantry,14.5 oz,can,packages,,canned tomatoes,1.29,package,no
Chicken broth,Aisle 3 · Pantry,1 qt,carton,packages,,"broth, chicken stock",2.79,package,no
Olive oil,Aisle 3 · Pantry,500 ml,bottle,packages,,,8.49,package,no
Mac and cheese,Aisle 3 · Pantry,7.25 oz,box,packages,,,1.19,package,no
All-purpose flour,Aisle 5 · Baking,5 lb,bag,packages,,flour,3.69,package,no
Granulated sugar,Aisle 5 · Baking,4 lb,bag,packages,,sugar,3.59,package,no
Peanut butter,Aisle 6 · Breakfast,16 oz,jar,packages,,pb,3.29,package,no
Rolled oats,Aisle 6 · Breakfast,18 oz,tub,packages,,"oats, oatmeal",3.19,package,no
Ground coffee,Aisle 6 · Breakfast,12 oz,bag,packages,,coffee,8.99,package,no
Sparkling water,Aisle 8 · Drinks,12 ct,case,packages,12 fl oz,seltzer,5.49,package,no
Paper towels,Aisle 11 · Household,6 ct,pack,packages,,,8.99,package,yes
Dish soap,Aisle 11 · Household,18 fl oz,bottle,packages,,,3.49,package,yes
Whole milk,Dairy,1/2 gal,jug,packages,,"milk, regular milk",2.69,package,no
2% milk,Dairy,1 gal,jug,packages,,,3.89,package,no
Oat milk,Dairy,1/2 gal,carton,packages,,,4.29,package,no
Half and half,Dairy,1 pint,carton,packages,,,2.39,package,no
Large eggs,Dairy,12 ct,carton,pieces,,eggs,3.49,package,no
Butter,Dairy,4 ct,box,packages,4 oz,,4.79,package,no
Greek yogurt,Dairy,32 oz,tub,packages,,yogurt,5.29,package,no
Cheddar cheese,Dairy,8 oz,block,packages,,cheddar,2.99,package,no
Mozzarella cheese,Dairy,8 oz,bag,packages,,mozzarella,2.99,package,no
Orange juice,Dairy,52 fl oz,bottle,packages,,oj,4.19,package,no
Frozen peas,Frozen,12 oz,bag,packages,,peas,1.79,package,no
Vanilla ice cream,Frozen,1.5 qt,tub,packages,,ice cream,4.99,package,no
