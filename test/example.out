WORKING ORDER

1. pepper paste: 3 batches, making 1.5 kg
   (2 jars for the shelf, 600 g for walnut filling, 6 tbsp for spiced labneh balls; 150 g in stock)
   red peppers  9 kg
   coarse salt  90 g
   olive oil    6 tbsp
   > Grind the peppers, and dry them in the sun until thick.

2. walnut filling: 5 batches, making 2 kg
   (1.8 kg for makdous)
   walnuts       1.25 kg
   pepper paste  600 g
   garlic        2 1/2 heads
   > Chop the walnuts and garlic, and work in the paste.

3. makdous: 3 batches, making 12 jars
   (12 jars for the shelf; 1 jar in stock)
   baby eggplants  12 kg
   coarse salt     1 cup
   walnut filling  1.8 kg
   olive oil       3 l
   > Blanch the eggplants, salt them and press them for two days.
   > Stuff them, pack them tightly and cover with oil.

4. labneh: 3 batches, making 2.25 kg
   (2 kg for spiced labneh balls)
   goat yogurt  6 kg
   coarse salt  3 tbsp
   > Hang in a cloth for three days.

5. spiced labneh balls: 2 batches, making 6 jars
   (6 jars for the shelf)
   labneh        2 kg
   pepper paste  6 tbsp
   olive oil     1.5 l
   > Knead in the paste, roll into balls and cover with oil.

SHOPPING LIST

baby eggplants  12 kg
garlic          2 1/2 heads
goat yogurt     6 kg
olive oil       1.59 l       (4.59 l needed, 3 l in stock)
red peppers     9 kg
walnuts         1.25 kg

LEFTOVERS

coarse salt     577.5 g
garlic          4 cloves
labneh          250 g
makdous         1 jar
pepper paste    348 g
walnut filling  200 g

NOTES

- Some garlic in stock (4 cloves) couldn't be counted. Add `garlic: 1 head = ? cloves` under `conversions`.
