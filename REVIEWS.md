# Reviews

## 2027-01-08, at 845c61e

I ran about 270 conversations through the rules, and repeated those below on the page, in Chromium. On the page I also tried coupons (ties, the limit, odd amounts, Undo, paid bills, a removed customer), odd and cut-short sheets, full storage, a damaged save, and a store of 1,000 products with eight orders of 40 lines. I exported and imported odd names, sizes and prices through the rules. I found no wrong sum, no panic and no broken claim, and no bug in the coupon or the exported prices. I didn't try printing, or two tabs at once.

### Bugs

Each uses the sample store and one customer, with no tax or fee. A bar separates two messages. **In every case the page asks no question, and shows the bill as final.**

1. **Correcting an addition gives the wrong amount.** SPEC.md says that a correction replaces the earlier amount, and that packages cover what's requested. Here both additions are bought, or else the first order is lost.

   | Messages | Right | The page buys |
   |-|-|-|
   | 6 limes \| 2 more limes, no wait, 3 more | 9 limes | 11 |
   | 2 lb ground beef \| 1 more lb \| sorry, I meant 2 more lb | 4 packs, $21.96 | 5, $27.45 |
   | 6 limes \| 3 more \| I meant 2 more, not 3 | 8 limes | 2 |
   | 6 limes \| 2 more limes \| change that to 3 more | 9 limes | 3 |

2. **A swap turns a count of pieces into that many packages.** Nobody asked for these amounts, so the page should ask how many. It does ask after "a dozen eggs | bacon instead of eggs".
   - "18 eggs | bacon instead of eggs" buys 18 packs of bacon for $107.82, in place of two cartons of eggs.
   - "6 bagels | swap the bagels for sourdough" buys 6 loaves for $29.94, in place of one bag.
   - So does "6 bagels", if the shopper marks them sold out and picks Sourdough bread under "Another product".

3. **Saying which flavor to avoid takes another item off.** Both items should be bought, or there should be a question. README.md says that an item comes off unasked only if the customer said so outright.
   - "3 limes, a case of seltzer (not lime)" buys no limes.
   - "1 lb strawberries, 2 tubs of yogurt, not strawberry" buys no strawberries.
   - "2 lb onions, 6 bagels (no onion)" buys no onions, and "2 heads of garlic, 1 loaf sourdough (no garlic)" no garlic.

4. **Words that ask for an item, or for less of it, take all of it off.** That breaks the same rule. After "6 limes", each of these leaves the bag empty:
   - "I don't need all those limes". README.md says that words about part of an item change nothing and get a question.
   - "we don't really have any limes" and "we don't actually have any limes". The 6 should stay, as they do after "I don't have any limes".
   - "don't you forget the limes". The 6 should stay, as they do after "do not forget the limes".

5. **A "one" that isn't an amount changes the last item.** The amount should stay, or be asked about.
   - "3 jars of peanut butter | actually the big one" buys 1 jar, which is short of the 3. So does "make it the big one".
   - "2 lb ground beef | oh wait, one more: a dozen eggs" buys the eggs, and 3 lb of beef.

### For the owner to decide

README.md names these gaps. I tried each, and each could hurt someone.

- **The coupon's shares are fixed when it's entered, even if a bill has no price yet.** Al has 20 lemons with no price, and Bo has 20 limes ($7). A $5 coupon all goes to Bo. Once lemons are $0.35, both have $7 of goods, and their final bills are $7 and $2. The receipt panel does offer "Share it again", but the bills say nothing. If Bo has paid by then, sharing again leaves him owing $2.50.
- **A removed customer's share comes off nothing,** though the store still takes off the whole coupon. With Bo removed after that, the register's figure is $4.50 and the true receipt of $2 is "$2.50 under". A notice explains it.
- **Taking a paid tick back forgets earlier payments too.** Pay $3.50, add 2 limes, tick the new $4.20 by mistake and untick it: the $3.50 is gone, short of Undo.
- **"Remember what it means" answers for everyone.** Choosing sourdough for Al's "1 loaf of bread" closes Bo's question about "2 loaves of bread", and bills him a final $9.98.
- **These give a wrong bag with no question:**
  - "6 apples, 3 limes | never mind | skip the apples" takes the limes off too.
  - "2 lb onions, 1 lb ground beef | make it 5 lb for the onoins" buys 5 lb of beef.
  - "hi mangoes please, 3 limes" drops the mangoes, and "3 limes. For the party mangoes" doesn't order them.
  - "2 milk chocolate" buys chocolate milk, if the store has only that.
  - "a few lemons, 3 limes | scratch that | 5" buys 5 lemons and no limes.
- **"Skip the onions"**, with two kinds ordered, leaves the other kind on a final bill once it's answered.
- **"It's just a note"** on "2 mangoes" can't be taken back after a reload, except by rewording the message.

README.md doesn't name these, but an owner might accept them.

- **A sheet's misspelled column is ignored.** With the header `name,aisle,size,Price`, the page says "The products were imported", and bills go on at the old prices. The same goes for `Taxed` and `priced by`.
- **Two rows of a sheet with one name** become one product, the later, with no warning.
- **Emptying the store and importing it again** in the middle of a trip forgets the substitutes, weights and sold-out marks. A bill for chicken breasts went back to the sold-out thighs. Importing without emptying keeps them.
- **A tick on the walk remembers the count, and not the size.** One 2 lb bag of onions stays ticked after the product becomes a 5 lb bag.
- **An unstocked item with the customer's name is dropped.** Ginger's "3 limes, ginger, a dozen eggs" gets no question about ginger.
- **Typing a coupon and then clicking "Paid in full"**, with no Enter between, misses the box, which moves as the Coupon line appears.
