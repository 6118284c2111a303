# mouneh

This command plans a family's mouneh, the store of preserves that's put up each fall. Such recipes
nest: stuffed eggplants call for a filling, which calls for pepper paste, which also goes into other
jars. You write down your recipes, the jars that you want and the stock that you have. The command
prints the scaled recipes in the order to make them, a shopping list and the leftovers.

All the demand for a shared preparation is added up before it's rounded to whole batches. If you say
how things are sold, the list is in whole packets. If you give a calendar, the page also says what
to buy and start on each day.

## Planning a season

Save this as `fall.txt`:

```text
recipe makdous
  makes 4 jars
  baby eggplants: 4 kg
  walnut filling: 600 g    # With lines under it, an ingredient is a recipe too.
    makes 400 g
    walnuts: 250 g
    pepper paste: 100 g    # So is one that has a recipe anywhere else.
  > Stuff the eggplants, and pack them tightly.

recipe pepper paste
  makes 500 g
  takes 7 days             # This only matters on a calendar.
  red peppers: 3 kg

conversions
  pepper paste: 1 jar = 300 g

want
  makdous: 7 jars
  pepper paste: 2 jars

stock
  walnuts: 500 g
```

Then, in this project's folder, build the command and run it:

    stet build
    tmp/main fall.txt

It prints this page:

```text
WORKING ORDER

1. pepper paste: 2 batches, making 1 kg
   (2 jars for the shelf, 300 g for walnut filling)
   red peppers  6 kg

2. walnut filling: 3 batches, making 1.2 kg
   (1.2 kg for makdous)
   walnuts       750 g
   pepper paste  300 g

3. makdous: 2 batches, making 8 jars
   (7 jars for the shelf)
   baby eggplants  8 kg
   walnut filling  1.2 kg
   > Stuff the eggplants, and pack them tightly.

SHOPPING LIST

baby eggplants  8 kg
red peppers     6 kg
walnuts         250 g  (750 g needed, 500 g in stock)

LEFTOVERS

makdous       1 jar
pepper paste  100 g
```

An amount says "about" if it was rounded. The shopping list is rounded up, the leftovers down, and
the recipes to the nearest. `tmp/main --exact fall.txt` prints fractions, and rounds nothing. If the
page ends with notes, read them before you shop, since they often point to a misspelled name.

You can keep the recipes in one file and each year's jars in another, as this larger example does:

    tmp/main example/recipes.txt example/this-fall.txt

## Writing the files

Files are UTF-8 text, and the command never changes them. Each section has a heading at the margin,
with its lines indented under it. Sections may come in any order, in one file or several.

- **A recipe** gives the amounts for one batch, and `makes` says what that batch yields. Lines that
  begin with `>` are the method, and aren't scaled. Whatever has no recipe is bought.
- **`want`** lists what you want on the shelf, and **`stock`** lists what you already have.
- **Numbers** look like `3`, `1.5`, `1/3`, `1 1/2`, `1½` or `١٢`. Write all of a number in figures,
  as in `1 1/2 kg`, and not as `1 and a half kg`.
- **Units** of weight are g, kg, oz and lb. Those of volume are ml, l, tsp (5 ml), tbsp (15 ml) and
  cup (240 ml). They can be spelled out. Other words, such as `jars`, `ratl` or `heaped tsp`, are a
  unit of their own, and a bare number is a count.
- **Conversions** are for one ingredient, work both ways, and chain. Without one, weight, volume,
  counts and other units stay apart. Something that's bought then gets a line for each, and a
  preparation that doesn't convert to its yield is a mistake.
- **Names** may be in any script. Case and extra spaces don't matter, but the spelling has to match:
  `rose water` isn't `rosewater`, and accents, vowel marks and apostrophes count.
- **Comments** run from a `#` that begins a word to the end of the line, except in the method. To
  comment out a section or a nested preparation, put a `#` on each of its lines.

## Buying whole packets

To say how things are sold, save this as `packets.txt`:

```text
packets
  baby eggplants: 5 kg
  walnuts: 200 g
```

The page from `tmp/main fall.txt packets.txt` then ends like this:

```text
SHOPPING LIST

baby eggplants  10 kg  (2 x 5 kg, 8 kg needed)
red peppers     6 kg
walnuts         400 g  (2 x 200 g, 750 g needed, 500 g in stock)

LEFTOVERS

baby eggplants  2 kg
makdous         1 jar
pepper paste    100 g
walnuts         150 g
```

- **A name with a packet** is bought in the fewest whole packets that cover what's lacking, or not
  at all if the stock is enough. Its totals are in the packet's unit, whatever its stock is in.
- **A packet counts for** whatever converts to its unit. A line that doesn't convert is bought as if
  there were no packet, and its name gets a note.

## Putting it on a calendar

To say when you work and when things are at market, save this as `calendar.txt`:

```text
calendar
  from 2027-09-04    # The first day.
  on Sat Sun         # The working days. Without this line, it's every day.

market
  baby eggplants: 2027-09-20 to 2027-10-31    # Both ends are included.
```

The page from `tmp/main fall.txt calendar.txt` then has this after the leftovers, and before any
notes:

```text
CALENDAR

Sat 2027-09-18
   buy red peppers: 6 kg
   start pepper paste (step 1), ready Sat 2027-09-25

Sat 2027-09-25
   buy baby eggplants: 8 kg
   buy walnuts: 250 g
   make walnut filling (step 2)
   make makdous (step 3)
```

- **`takes`** is in whole days, and is 0 if it's left out. However many batches there are, a step is
  ready that many days after it starts, working days or not, and can be used that day.
- **A step's earliest day** is the first working day when every preparation that it calls for can be
  ready, and everything that it calls for has come to market. Only preparations made this year
  count, and only the market dates of names on the shopping list. Those bind every step that calls
  for them, whatever is in stock.
- **A step starts** on its earliest day if it goes into no other. Otherwise it starts on the last
  working day, within its own market dates, that has it ready for every step that calls for it, even
  if some is also wanted for the shelf.
- **Purchases** follow the stock, which goes to the earliest days first. A name with market dates is
  bought day by day, just what that day's steps lack. Anything else is bought all at once, on the
  first day that lacks some. Each line of the shopping list is treated separately, in its own unit,
  and each purchase is rounded up unless `--exact` is given.
- **Packets** are whole on each day too. What one day's packets have to spare goes to later days, so
  a name with market dates is only bought again when that runs out.
- **Without a `calendar`,** there are no dates on the page and no notes on them, but badly written
  `takes` and `market` lines are still mistakes.

## Notes on the page

A note never changes the plan. There's one for each of these:

- **Stock would have helped,** but doesn't convert to what's needed.
- **A preparation needn't be made,** because the stock covers it.
- **No recipe mentions a name** that has stock, a conversion, market dates or a packet. Recipes that
  aren't made this year count too.
- **A line on the shopping list doesn't convert** to its name's packet.
- **A name on the shopping list nearly matches a recipe's.** A misspelled preparation has no recipe,
  so it lands on the list in place of its ingredients. Each name there is compared with every
  recipe's, made or not, by its letters and digits alone, ignoring case, accents and vowel marks.
  They nearly match if they're then the same. If the recipe's name has five or more letters and
  digits, they also do if one is added, dropped or changed, or two neighbors are swapped. A name
  gets one note, for the recipe that sorts first.

## Mistakes

A mistake in a file stops the plan. The command names its line, and exits with 1. It exits with 2
for a wrong command line or a file that can't be read, and with 3 if the output couldn't be written.
Besides a line that can't be understood, the mistakes include these:

- **An amount is partly in words,** so only its figures would be scaled. It's found by one of these
  joining words as a whole word of the unit, in any case, stretched or not, and with or without
  Arabic vowel marks: `and`, `plus`, `minus`, `or`, `et`, `و`, `ونص`, `ونصف`, `وربع`, `وثلث`. Names
  and methods may have them.
- **A packet** is zero, is a name's second, or is for something with a recipe.
- **A step can't be put on the calendar,** because its earliest day is after one of its markets
  ends, or it would be ready after 9999-12-31.
- **The dates don't make sense.** A calendar has one `from`, and one `on` at most. A recipe can't
  have a second `takes`, nor a name a second market line, nor something with a recipe any market
  dates.
- **A digit comes straight after a comment's `#`,** in any script. Write a grade with no space
  before it, as in `bulgur#2`, and a comment with a space after it, as in `# 2 jars`.
- **A heading is commented out, and its lines aren't,** so they'd join the section above. That's a
  comment at the margin which, without its leading `#` signs and spaces, would be a `want`, `stock`,
  `conversions`, `packets`, `calendar` or `market` heading, when the next line that's neither blank
  nor a comment is indented.
- **A nested preparation's first line is commented out,** so its recipe would go to the ingredient
  above. A line with only a comment, between an ingredient and the first line under it, has to be
  indented further than that ingredient. Any other comment is allowed, such as one ingredient
  commented out at the margin.

## Limits

In these cases the page may not be what you meant, and it often gives no warning.

### Amounts and units

- A point is always a decimal point, so `1.500 g` is 1.5 g.
- Wording that has none of the joining words is taken for a unit. Twice `1 kg less a spoon` is
  `2 kg less a spoon`, and `1 كيلو إلا ربع` and `1 كيلو وثلثين` go wrong likewise.
- Arabic names of units, such as `كيلو`, are units of their own. They need a conversion for each
  ingredient, such as `sugar: 1 كيلو = 1 kg`.
- Without a packet, a total can take its stock's unit. If 2 cups of sugar are needed and 1 tsp is in
  stock, the list says 95 tsp.

### Files

- A copy of a stock file counts again. Only the same file named twice is refused.
- A file that's cut short in an amount is still read. `sugar: 700 g` cut to `sugar: 70` is a count.
- The rule on headings that are commented out misses a heading that's deleted, one with a space
  before its `#`, one with more words, as in `# packets for later`, and `# recipe NAME`. The lines
  under it are then read as part of the section above.
- The rule on nested preparations misses a first line that's deleted, or whose `#` is typed further
  in. Nor does it apply if the ingredient above has lines of its own. The stray lines are then
  refused for bringing a second `makes`, but if that's commented out too, they join the recipe
  above.

### Misspellings

- Two slips in a preparation's name (`peper past`), or one in a short name (`jem` for `jam`), get no
  note. A different thing (`brine 3` beside `brine 1`) may get one.
- A recipe that isn't made can hide a misspelling from the notes on markets and packets. If this
  year's recipe says `fig` and another says `figs`, then market dates and a packet for `figs` do
  nothing, and get no note.

### Packets and dates

- A packet of `1 kg bag` is in a unit of its own, so it doesn't count for sugar by weight. Nor does
  a packet of `1 can` count for a recipe in `cans`. Both get a note.
- The rest of a packet is taken to keep, even if it's fresh, and no note says so. If figs come in
  5 kg, and 1 kg is needed on 4 September and 2 kg on 30 October, they're all bought on 4 September.
  For something that would spoil, give market dates and no packet.
- A step waits for a preparation that's made this year, even if the stock covers that step. If one
  of its markets ends meanwhile, the season is refused.

## What's proved, and what's tested

The proofs start from the recipes, conversions, wanted jars, stock and packets as they were read,
and end at the plan, in exact amounts, that's handed over for printing. These hold for every such
plan (src/plan_rules.stet has their exact terms):

- Each step is one of the family's recipes, made in one or more whole batches. Its yield and each of
  its lines are exactly the batches times the recipe's amount.
- No recipe has two steps, and a preparation's step comes before every step that calls for it.
- Every line of stock, of jars wanted and of a step is counted once, and for its own thing. A
  thing's need is what's wanted plus what the steps call for.
- Stock, batches and purchases cover that need, and the difference is exactly the leftover.
- No batch could be left out, whatever the packets, and nothing with a recipe is bought.
- Whatever converts to its packet's unit is totaled in that unit, and bought in the fewest whole
  packets that are enough. The count times the packet is exactly what's bought.
- Of anything else, no more is bought than is lacking.
- An ingredient crosses between two measures, such as weight and volume, just when a chain of its
  own conversions links them. Each of those conversions holds exactly as it was given, and units of
  one measure keep their sizes.

If a name has a packet, and some of it is bought other than in those packets, the notes that are
handed over for printing include the one that says so (src/notes.stet). That note's place, its
spelling of the name, and that it's given just once and for no other name, are only tested.

These hold for every calendar that's handed over for printing (src/schedule_rules.stet):

- Each step starts on a working day, no earlier than `from`, and is ready just as many days later as
  its recipe takes. Which weekday a date falls on is only tested.
- No step starts before a step that it calls for is ready.
- No step starts outside the market dates of a name on the shopping list that it calls for.

The calendar's purchases are only partly proved. These hold for one thing, given its stock, its
needs by day and any packet (src/lots.stet):

- No day is left short.
- Without a packet, just what the stock doesn't cover is bought. With one, each purchase is whole
  packets, and in all they're the fewest that are enough.
- If it's bought day by day, nothing is bought before it's needed, except the rest of a packet.
- If it's bought all at once, that's on the first day that lacks some, even the packets for later
  days.

Finding each thing's needs and its packet, and passing its purchases on to be rounded up to that
packet, are only tested. Every run checks that a thing's purchases, before they're rounded for
printing, add up to exactly its amount on the list.

It's also proved that multiplying and dividing fractions is exact, and that rounding one up, down or
to the nearest gives the right neighbor. The proofs rely on the claims of Stet's libraries for big
numbers and graphs.

It isn't proved that good files always get a plan or a calendar. The program also checks some of its
own arithmetic on every run, such as that a thing's amounts convert to each other, and would stop
with no plan if a check failed.

These are only tested:

- **Reading the files.** That covers their lines, numbers and dates, which recipe a line belongs to,
  which names match, and each unit's spellings, measure and size.
- **What's refused.** Good files get a plan, and a mistake is reported at its line. That includes
  amounts that are partly in words, and first lines that are commented out.
- **That comments change nothing on the page** of a file that's accepted.
- **Which of its possible days a step gets,** the earliest or the latest, and whether a name is
  bought day by day or all at once.
- **That packets leave the working order and the steps' days as they were,** and that a page without
  any shows no sign of them.
- **Printing.** That covers which unit a total without a packet is in, which way each figure is
  rounded, what's in parentheses, the calendar's lines and the other notes.

Generated seasons, with names in mixed case and often with packets, are compared with a separate
model, and are "cooked" from the page that `--exact` prints to see that nothing runs short. The
notes on near matches and on packets that don't convert, and the comments that are refused, are
compared with plain readings of their rules. Books are planned with and without the recipes that
aren't made, to see that those change nothing that's bought or left over. A script runs 100,000
recipes, each with its own purchase.

Generated calendars are compared with a model that tries every day, and are cooked from day by day.
Their pages are also compared with those for no dates, to see that nothing else changes. Another
script puts 100,000 recipes on a calendar, and a third gives them packets. A fourth runs the
examples on this page.
