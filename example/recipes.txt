# The family's recipes. The amounts are for trying the program, not for cooking from.

recipe makdous
  makes 4 jars
  baby eggplants: 4 kg
  coarse salt: 1/3 cup
  walnut filling: 600 g
    makes 400 g
    walnuts: 250 g
    pepper paste: 120 g
    garlic: 1/2 head
    > Chop the walnuts and garlic, and work in the paste.
  olive oil: 1 l
  > Blanch the eggplants, salt them and press them for two days.
  > Stuff them, pack them tightly and cover with oil.

recipe pepper paste
  makes 500 g
  red peppers: 3 kg
  coarse salt: 30 g
  olive oil: 2 tbsp
  > Grind the peppers, and dry them in the sun until thick.

recipe spiced labneh balls
  makes 3 jars
  labneh: 1 kg
    makes 750 g
    goat yogurt: 2 kg
    coarse salt: 1 tbsp
    > Hang in a cloth for three days.
  pepper paste: 3 tbsp
  olive oil: 750 ml
  > Knead in the paste, roll into balls and cover with oil.

conversions
  pepper paste: 1 jar = 300 g
  pepper paste: 1 tbsp = 17 g
  coarse salt: 1 cup = 280 g
