# Reviews

## 2027-01-07, after packets (be84a28)

**No bug was found.**

### Tried
- 20,000 random books against a separate model, with and without `--exact`. They mixed conversions,
  zero lines, stock, packets, waits, working days and markets. Every batch count, list line,
  leftover, start day and day's purchase agreed, as did the 1,740 refusals for a missed market.
  Taking out the packets never changed the working order.
- About 110 odd numbers, units, packets, dates and names, in several scripts. Also a byte order
  mark, CR LF, headings as ingredients and in the method, and steps past 9999-12-31.
- Files that were empty, cut short, copied, linked or in UTF-16, a folder, the page piped back in,
  and a full disk.
- Books of 100,000 recipes, ingredients or stock lines, a loop of 100,000 recipes, nesting 3,000
  deep, and amounts that double 2,000 times. None took over 3 s or 900 MB.

### For the owner to decide
Each of these follows the written rules, but could hurt, and the page gives no warning. The worst
come first. Unless it says otherwise, the book needs 2.1 kg of sugar.

1. **Commenting out a heading hands its lines to the section above.** With `stock` / `sugar: 100 g`
   and then `# packets` / `sugar: 5 kg`, the packet counts as stock. The list says "Nothing to
   buy", and the family is 2 kg short. Should lines under a commented-out heading be refused?
2. **A fresh thing's packet is taken to keep for ever** (the open question in NOTES.md). Figs with
   market dates and a 5 kg packet are needed on 4 September (1 kg) and 30 October (2 kg). They're
   all bought on 4 September, so the second step gets figs that are eight weeks old.
3. **A packet that converts to none of its name's lines does nothing.** The ticket's third case asks
   for that, but it also catches the natural `sugar: 1 kg bag` and `sugar: 25 kg sack`, since
   `kg bag` is read as a unit of its own. The list says 2.1 kg. Should it get a note?
4. **A recipe that isn't made can hide a misspelling.** This year's recipe says `fig`, an unmade one
   says `figs`, and the market dates (1 to 2 October) and the packet are for `figs`. There's no
   note, and the calendar buys `fig` loose on 4 September.
5. **Two slips in a preparation's name get no note.** `peper past` is bought, and the peppers for
   `pepper paste` are left off the list.
6. **A copy of a file counts again.** A file that's named twice or through a link is refused, but
   1 kg of sugar in a stock file and in its copy is 2 kg, so the list says 100 g and not 1.1 kg.
7. **A file that's cut short in an amount is still read.** `sugar: 700 g` cut to `sugar: 70` is a
   count, so three batches buy `sugar  210`.

## 2027-01-07, a second look (a54b487)

**Two bugs were found,** both in how a unit is read.

### Bugs
1. **An amount that's partly in words is scaled wrongly, and the family runs short.**

       recipe fig jam
         makes 3 jars
         sugar: 1 and a half kg
       want
         fig jam: 12 jars

   - **Right:** 6 kg of sugar for the 4 batches, as `1 1/2 kg` gives, or else a mistake at line 3,
     as `1 and 1/2 kg` gives. By NOTES.md, we never run short (rule 1), and a line that can't be
     understood stops the plan (rule 7). README.md lets any other word be a unit, but no cook would
     read the answer below as four of a unit called "and a half kg".
   - **Seen:** exit 0 and no note. The step, the shopping list and any calendar all say
     `4 and a half kg`, with or without `--exact`. That looks like a right answer, and is 1.5 kg short.
   - **Likewise,** for 4 batches: `1 kg and a half` gives `4 kg and a half`, `١ كيلو ونص` gives
     `4 كيلو ونص`, and `1 kilo et demi` gives `4 kilo et demi`, each where 6 kg is needed.
     `2 and a quarter cups` gives `8 and a quarter cups` for 9 cups, and `1 cup plus a tablespoon`
     gives `4 cup plus a tablespoon`. Units such as `large jars` and `heaped tsp` are meant to work.
2. **`kilogramme` and `kilogrammes` aren't read as kg** (minor).

       recipe fig jam
         makes 3 jars
         sugar: 700 g
       want
         fig jam: 9 jars
       packets
         sugar: 1 kilogramme

   - **Right:** `sugar  3 kg  (3 x 1 kg, 2.1 kg needed)` and 900 g left over, as `1 kilogram` and
     `1000 grammes` both give. README.md says that the units can be spelled out.
   - **Seen:** `sugar  2.1 kg`, nothing left over, and no note. With `sugar: 1 kilogramme` in the
     recipe and 5 kg in stock, it buys `3 kilogramme`, and a note asks how many kg that is.

### Tried, with nothing found
- 4,000 random books, written flat and then nested, shuffled and split over two files, with mixed
  indents and comments. The amounts, days and notes were the same.
- 3,000 books of near matches in six scripts, against a separate model. `й` counts as a letter of
  its own, which is fair. In 2,000 more, adding the conversion that a note advises always worked.
- 30,000 books with damaged lines or characters. Each got a plan or a mistake with its line, and
  none panicked. In 2,000 graphs of recipes, just the loops were refused, each with a true chain.
- Control characters, Latin-1 text, pipes, hard links, odd file names and a closed output.
- 20,000 market days for one packet, 600 recipes that each call for all the earlier ones, 3,000
  conversions or denominators for one name, a 10 MB method and 5,000 files. None took over 2 s.

### For the owner to decide
These follow the written rules, but could hurt. The seven above are still open.

1. **Commenting out a nested preparation's first line gives its recipe to the ingredient above.**
   With `baby eggplants: 4 kg`, then `# walnut filling: 600 g`, and `makes 400 g` and
   `walnuts: 250 g` still indented under that, the plan makes eggplants out of 2.5 kg of walnuts.
   No eggplants are on the list, and there's no note. This is a close relative of the first above.
2. **A packet in the singular misses recipes in the plural,** outside the 13 known words.
   `tomatoes: 1 can` does nothing for `1 1/2 cans`, so three batches buy `4 1/2 cans`, with no note.
   A note for a packet that converts to nothing (the third above) would catch it.
3. **A point between thousands is read as a decimal point.** `sugar: 1.500 g` buys 1.5 g, though
   `1,500 g` is refused because it could mean two things.
4. **A step waits for a preparation even when the stock covers that step.** Makdous needs 100 g of
   paste, and 500 g is in stock. Wanting 1 kg of paste for the shelf, which takes 14 days, holds the
   makdous back too. If the eggplants' market ends meanwhile, a workable season is refused.
