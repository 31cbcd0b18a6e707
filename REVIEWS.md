# Reviews

## 2027-01-08, at 845c61e

I ran about 270 conversations through the rules, and repeated those below on the page, in Chromium. On the page I also tried coupons (ties, the limit, odd amounts, Undo, paid bills, a removed customer), odd and cut-short sheets, full storage, a damaged save, and a store of 1,000 products with eight orders of 40 lines. I exported and imported odd names, sizes and prices through the rules. I found no wrong sum, no panic and no broken claim, and no bug in the coupon or the exported prices. I didn't try printing, or two tabs at once.

### Bugs

Each uses the sample store and one customer, with no tax or fee. A bar separates two messages. **In every case the page asks no question, and shows the bill as final.**

1. **Correcting an addition gives the wrong amount.** SPEC.md says that a correction replaces the earlier amount, and that packages cover what's requested. Here both additions are bought, or else the first order is lost.

   | Messages | Right | The page buys |
   |-|-|-|
   | 6 limes \| 2 more limes, no wait, 3 more | 9 limes | 11 |
   | 2 lb ground beef \| 1 more lb \| sorry, I meant 2 more lb | 4 packs, $21.96 | 5, $27.45 |
   | 6 limes \| 3 more \| I meant 2 more, not 3 | 8 limes | 2 |
   | 6 limes \| 2 more limes \| change that to 3 more | 9 limes | 3 |

2. **A swap turns a count of pieces into that many packages.** Nobody asked for these amounts, so the page should ask how many. It does ask after "a dozen eggs | bacon instead of eggs".
   - "18 eggs | bacon instead of eggs" buys 18 packs of bacon for $107.82, in place of two cartons of eggs.
   - "6 bagels | swap the bagels for sourdough" buys 6 loaves for $29.94, in place of one bag.
   - So does "6 bagels", if the shopper marks them sold out and picks Sourdough bread under "Another product".

3. **Saying which flavor to avoid takes another item off.** Both items should be bought, or there should be a question. README.md says that an item comes off unasked only if the customer said so outright.
   - "3 limes, a case of seltzer (not lime)" buys no limes.
   - "1 lb strawberries, 2 tubs of yogurt, not strawberry" buys no strawberries.
   - "2 lb onions, 6 bagels (no onion)" buys no onions, and "2 heads of garlic, 1 loaf sourdough (no garlic)" no garlic.

4. **Words that ask for an item, or for less of it, take all of it off.** That breaks the same rule. After "6 limes", each of these leaves the bag empty:
   - "I don't need all those limes". README.md says that words about part of an item change nothing and get a question.
   - "we don't really have any limes" and "we don't actually have any limes". The 6 should stay, as they do after "I don't have any limes".
   - "don't you forget the limes". The 6 should stay, as they do after "do not forget the limes".

5. **A "one" that isn't an amount changes the last item.** The amount should stay, or be asked about.
   - "3 jars of peanut butter | actually the big one" buys 1 jar, which is short of the 3. So does "make it the big one".
   - "2 lb ground beef | oh wait, one more: a dozen eggs" buys the eggs, and 3 lb of beef.

### For the owner to decide

README.md names these gaps. I tried each, and each could hurt someone.

- **The coupon's shares are fixed when it's entered, even if a bill has no price yet.** Al has 20 lemons with no price, and Bo has 20 limes ($7). A $5 coupon all goes to Bo. Once lemons are $0.35, both have $7 of goods, and their final bills are $7 and $2. The receipt panel does offer "Share it again", but the bills say nothing. If Bo has paid by then, sharing again leaves him owing $2.50.
- **A removed customer's share comes off nothing,** though the store still takes off the whole coupon. With Bo removed after that, the register's figure is $4.50 and the true receipt of $2 is "$2.50 under". A notice explains it.
- **Taking a paid tick back forgets earlier payments too.** Pay $3.50, add 2 limes, tick the new $4.20 by mistake and untick it: the $3.50 is gone, short of Undo.
- **"Remember what it means" answers for everyone.** Choosing sourdough for Al's "1 loaf of bread" closes Bo's question about "2 loaves of bread", and bills him a final $9.98.
- **These give a wrong bag with no question:**
  - "6 apples, 3 limes | never mind | skip the apples" takes the limes off too.
  - "2 lb onions, 1 lb ground beef | make it 5 lb for the onoins" buys 5 lb of beef.
  - "hi mangoes please, 3 limes" drops the mangoes, and "3 limes. For the party mangoes" doesn't order them.
  - "2 milk chocolate" buys chocolate milk, if the store has only that.
  - "a few lemons, 3 limes | scratch that | 5" buys 5 lemons and no limes.
- **"Skip the onions"**, with two kinds ordered, leaves the other kind on a final bill once it's answered.
- **"It's just a note"** on "2 mangoes" can't be taken back after a reload, except by rewording the message.

README.md doesn't name these, but an owner might accept them.

- **A sheet's misspelled column is ignored.** With the header `name,aisle,size,Price`, the page says "The products were imported", and bills go on at the old prices. The same goes for `Taxed` and `priced by`.
- **Two rows of a sheet with one name** become one product, the later, with no warning.
- **Emptying the store and importing it again** in the middle of a trip forgets the substitutes, weights and sold-out marks. A bill for chicken breasts went back to the sold-out thighs. Importing without emptying keeps them.
- **A tick on the walk remembers the count, and not the size.** One 2 lb bag of onions stays ticked after the product becomes a 5 lb bag.
- **An unstocked item with the customer's name is dropped.** Ginger's "3 limes, ginger, a dozen eggs" gets no question about ginger.
- **Typing a coupon and then clicking "Paid in full"**, with no Enter between, misses the box, which moves as the Coupon line appears.

## 2027-01-08, second review, at 1e13943

The code hasn't changed, so the bugs above still stand. I looked elsewhere: ways of writing amounts and lists, pasted chats, the same words sent twice, and replies to the page's questions. I ran about 500 conversations through the rules, and repeated each one below on the page, in Chromium.

I also printed a 30-line bill, the Bills screen, the walk and the bags to PDF, some in dark mode. I saw nothing cut off, and no bill showed on another's printout. In two tabs I mixed edits, weights, a coupon, a payment, Undo and a new trip, and found only the two small things at the end. A message of 200 lines took under a second. I saw no panic and no wrong sum.

### Bugs

Each uses the sample store and one customer, with no tax or fee. A bar separates two messages, and ⏎ is a new line. **Except in bug 4, the page asks no question, and shows the bill as final.**

1. **Repeating or correcting a swap adds its amount again,** if the new item was ordered anyway. SPEC.md says that a correction replaces the earlier amount, and README.md that nothing is bought twice.
   - "1 pack of bacon, 3 packs of beef | bacon instead of beef" rightly buys 4 packs. A further "yes, bacon instead of beef please" should change nothing, but buys 7, for $41.93.
   - "3 avocados, 2 limes | swap the avocados for 4 limes" rightly buys 6 limes. Pasting the swap again buys 10. Following it with "sorry, swap the avocados for 5 limes" buys 11, where 7 is the most that was asked for.

2. **A number that isn't an amount becomes the count.** Each of these items should be one package, or the amount that's written beside it, or else be asked about.

   | Message | The page buys |
   |-|-|
   | ground beef 80/20 | 4 packs, $21.96 |
   | 90/10 ground beef | 9 packs, $49.41 |
   | coffee (8.99) | 9 bags, $80.91 |
   | 1. bacon 2. coffee 3. 6 limes | 2 bacon, 3 coffee and the limes |
   | 1 - 2 lb beef ⏎ 2 - 1 bag of coffee ⏎ 3 - 1 box of butter | the beef, 2 coffee and 3 butter |
   | #1 bacon ⏎ #2 coffee ⏎ #3 butter | 1 bacon, 2 coffee and 3 butter |
   | 2 % milk | 2 jugs of whole milk, and no 2% |

3. **Correcting the size or the unit loses the count, and "half" is taken for ½.** SPEC.md says that packages always cover the amount requested, and most of these come out short. A question would do in place of the right amount.

   | Messages | Right | The page buys |
   |-|-|-|
   | 3 cartons of eggs \| I mean the 12 packs | 3 cartons | 12, $41.88 |
   | 3 bags of carrots \| make them 1 lb bags | 3 bags | 1 |
   | 3 cans of beans, only the 15 oz ones | 3 cans | 1 |
   | 3 kg beef \| sorry, I meant lb not kg | 3 packs | 1 |
   | 3 lb beef \| I meant kg not lb | 7 packs | 3 |
   | 3 eggs \| I meant dozen | 3 cartons | 1 |
   | 6 limes \| actually just half of that | 3 limes | 1 |

4. **A pasted reply to the page's own question changes another item.** The limes should stay at 6, or be asked about. The first question stays open, but nothing asks about the limes, so the bill is final once she answers it.
   - "some milk, 6 limes" asks whether one jug is enough. The reply "no, 2 please" cuts the limes to 2.
   - After "2 bacon, 6 limes", mark the bacon sold out, and the page asks whether something else would do. The reply "no, just skip it" takes off the limes. With the bacon then left off, the bag is empty.

5. **A note about delivery takes off the last item.** "3 limes, 2 avocados | drop by when you can" buys no avocados. It should be a note, since README.md says that an item comes off unasked only if the customer said so outright.

6. **Things that the customer doesn't want are bought.** Each should be off the list, or be asked about.
   - After "3 limes, 2 avocados", both "avocados: 0" and "avocados - none" leave the 2 avocados, though "0 avocados" takes them off. "As for the limes, skip them" leaves the limes.
   - "3 limes | I still have a dozen eggs" buys a carton of eggs.
   - "3 milks | change one to oat milk" buys 3 oat milks and no whole milk. README.md says that swapping part of an item gets a question.

### For the owner to decide

- **Everyone in a pasted chat is taken for the customer.** The page drops the sender's name from each line. So the shopper's own "[10:33] Me: do you want 2 avocados too?" orders them, even after "no thanks". In Ana's messages, "[10:33] Ben: skip the limes" takes off Ana's limes.
- **The copied walk doesn't say that anything is held back.** For "3 limes, 2 lb peaches, a loaf of bread" it has only the limes. The screen does say that questions could still change the list.
- **A bag can be stamped "Ready" with a question open,** as it is after "3 limes | make the limes 5 if they are on sale".
- **A large bare number is that many packages,** for a product that's counted that way. "12 seltzers" buys 12 cases ($65.88), and "10 strawberries" 10 boxes, with no question.
- **An amount after its item can go to the next one.** "limes x6 and 1/2 lb beef" buys 7 packs of beef, and asks only how many limes.
- **"Found it" leaves a substitute in place.** The customer is still billed for chicken breasts once the thighs turn up, with no reminder.
- **A product's form that's left open undoes another tab's change.** With Limes open in one tab, import a price of $0.50 in the other. Saving a nickname in the first puts every bill back to $0.35.
- **An unsent draft can turn up under another customer.** Add Di, type a draft and Undo, and then add Ed in another tab. The first tab has Di's draft in Ed's box.
