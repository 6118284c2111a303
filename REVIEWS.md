# Reviews

## 2027-01-07, after packets (be84a28)

**No bug was found.**

### Tried
- 20,000 random books against a separate model, with and without `--exact`. They mixed conversions,
  zero lines, stock, packets, waits, working days and markets. Every batch count, list line,
  leftover, start day and day's purchase agreed, as did the 1,740 refusals for a missed market.
  Taking out the packets never changed the working order.
- About 110 odd numbers, units, packets, dates and names, in several scripts. Also a byte order
  mark, CR LF, headings as ingredients and in the method, and steps past 9999-12-31.
- Files that were empty, cut short, copied, linked or in UTF-16, a folder, the page piped back in,
  and a full disk.
- Books of 100,000 recipes, ingredients or stock lines, a loop of 100,000 recipes, nesting 3,000
  deep, and amounts that double 2,000 times. None took over 3 s or 900 MB.

### For the owner to decide
Each of these follows the written rules, but could hurt, and the page gives no warning. The worst
come first. Unless it says otherwise, the book needs 2.1 kg of sugar.

1. **Commenting out a heading hands its lines to the section above.** With `stock` / `sugar: 100 g`
   and then `# packets` / `sugar: 5 kg`, the packet counts as stock. The list says "Nothing to
   buy", and the family is 2 kg short. Should lines under a commented-out heading be refused?
2. **A fresh thing's packet is taken to keep for ever** (the open question in NOTES.md). Figs with
   market dates and a 5 kg packet are needed on 4 September (1 kg) and 30 October (2 kg). They're
   all bought on 4 September, so the second step gets figs that are eight weeks old.
3. **A packet that converts to none of its name's lines does nothing.** The ticket's third case asks
   for that, but it also catches the natural `sugar: 1 kg bag` and `sugar: 25 kg sack`, since
   `kg bag` is read as a unit of its own. The list says 2.1 kg. Should it get a note?
4. **A recipe that isn't made can hide a misspelling.** This year's recipe says `fig`, an unmade one
   says `figs`, and the market dates (1 to 2 October) and the packet are for `figs`. There's no
   note, and the calendar buys `fig` loose on 4 September.
5. **Two slips in a preparation's name get no note.** `peper past` is bought, and the peppers for
   `pepper paste` are left off the list.
6. **A copy of a file counts again.** A file that's named twice or through a link is refused, but
   1 kg of sugar in a stock file and in its copy is 2 kg, so the list says 100 g and not 1.1 kg.
7. **A file that's cut short in an amount is still read.** `sugar: 700 g` cut to `sugar: 70` is a
   count, so three batches buy `sugar  210`.
