# Notes

## Open questions
None.

## Rules that must always hold
1. We never run short: what's in stock, made and bought covers every recipe and every jar wanted, and
   on a calendar, it's there on the day that it's needed.
2. We never make a batch that we could do without. All the demand for a preparation is added up,
   and its stock is taken off, before it's rounded to whole batches.
3. Nothing goes missing or is counted twice: stock + made + bought = needed + left over. Before
   rounding, the days' purchases add up to exactly the shopping list.
4. Amounts are exact until they're printed, and the shopping list is never rounded down.
5. Weight never becomes volume, or volume weight, unless we gave that ingredient's conversion.
6. A preparation comes before everything that it goes into. No step starts before its preparations
   are ready, on a day that we don't work, or outside its market dates.
7. Whatever converts to its packet is bought in whole packets, on the list and on each day. If a name
   with a packet is bought any other way, a note says so.
8. Notes and dates never change how much is made, bought or left over, and packets never change
   what's made.
9. A recipe that isn't made this year changes no amount or unit in the plan, except that its own
   stock is shown in its yield's unit.
10. A line that can't be understood stops the plan, and we're told where it is. So does an amount
    whose unit has one of README.md's joining words, such as `and`, wherever it's written.
11. In a file that's accepted, comments change nothing on the page. These are never accepted:
    - a comment with a digit straight after its `#`
    - a heading other than a recipe's that's commented out at the margin while its lines stay
    - a comment between an ingredient and the first line under it that's indented no further than
      the ingredient

## Other rules

### Files and lines
- Lines end with LF or CR LF. Any other line break inside a line, such as a lone CR, is a mistake.
- Invisible characters, such as the direction marks that editors put around Arabic, are ignored.
- Only the first mistake that's found is reported. Of the comments that are mistakes, that's the
  first, and a file's comments and indentation are checked before what its lines say.
- A comment is only indented further than an ingredient if it begins with that ingredient's own
  indentation, so a tab is never further in than spaces.
- A heading with a comment after it, as in `# packets  # from the mill`, counts as commented out.
- A `#` inside a name is refused unless a digit follows it, since it may be a comment.

### Recipes, jars and stock
- Every recipe is made in whole batches, shared or not. For half a batch, write it at half its size.
- Every recipe is checked, even one that isn't needed this year.
- A recipe can't lead back to itself, even with some in stock. A starter needs a name of its own.
- A name has one recipe at most, and only something with a recipe can be wanted.
- A recipe's line whose first word is `makes` or `takes` is never an ingredient. `takes` needs the
  word `day` or `days`, and either goes with any number.
- Repeated lines under `want`, `stock` or a recipe add up. Zero is allowed there, but not in a yield
  or a conversion.
- Jars in stock count toward those wanted, so wanting 12 jars with 2 in stock calls for 10 more.
- Leftovers include stock that wasn't touched, and jars beyond those wanted.
- A recipe that isn't made can change the order of the steps and of one name's lines, and whether
  the list says `Salt` or `salt`.

### Amounts and units
- A comma in a number is refused, since `1,500` could mean two things.
- A family whose cup isn't 240 ml can give it another name, such as `glass`, and a conversion.
- A conversion that disagrees with earlier ones, or with the units' sizes, is a mistake.
- Singular and plural are one unit for bag, bottle, box, bunch, clove, crate, glass, handful, head,
  jar, pinch, sack and tin. Any other unit of the family's has to be spelled alike, case included.
- Totals are in the unit of the yield or the packet, even if none is made or bought, or no recipe
  mentions the name. So with `makes 1 kg`, 2 lb of jam in stock is left over as about 907 g. With
  neither, they're in the unit of the first stock line, or else of the largest use in one batch of a
  recipe that's made this year. A tie goes to the use that would come first in the working order if
  the book had only those recipes.
- Metric amounts move between g and kg, or ml and l, to suit their size. A packet is written like
  any amount to buy, so `1/2 kg` is 500 g, and `1/3 kg` is about 334 g.
- Without a packet, a purchase isn't rounded to whole things, so the list may say 2 1/2 heads.

### Notes on the page
- The notes on stock come first, then those on near matches, conversions, market dates, packets that
  no recipe mentions and lines that don't convert to their packet. Each kind is sorted by name, as
  the shopping list is. Notes don't change the exit code.
- A name gets one note at most for a near match, one for unused conversions and one for lines that
  don't convert to its packet. It's spelled as in its first line on the shopping list, or in the
  first of those conversions. Only lines on the list count as not converting.
- In a near match, `٢` is the same digit as `2`, a stretched Arabic word is the same as a plain one,
  and `œ` and `ß` count as two letters.

### The calendar
- Dates are written as `2027-09-04`, in digits of any script. Weekdays have three letters and spaces
  between them, so `Saturday`, `Sat, Sun`, `Mon to Fri` and an `on` with no days are mistakes.
- All the `calendar` sections are one calendar, so `from` and `on` may be in different files.
- A name's second market line, and market dates for something with a recipe, are mistakes even
  without a `calendar`.
- Any line that calls for a name ties its step's dates, in any measure and even with a zero amount,
  such as `pepper paste: 0 g`. The step waits for that preparation if it's made, and keeps to that
  market if any of the name's lines is on the shopping list. Nothing is bought for a zero amount.
- If several of a step's markets end too soon, the mistake names the one that ends first. A step
  that would be ready after 9999-12-31 is reported at its recipe, with its `takes` line if it has one.
- Each day's figure is rounded up by itself, so as printed they may come to more than the list.
