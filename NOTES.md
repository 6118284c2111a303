# Notes

## Open questions
- **Do jars in stock count toward the jars wanted?** Taken as yes: `want` is what should be on the
  shelf at the end, so wanting 12 jars with 2 in stock calls for 10 more.
- **Is every recipe made in whole batches, or only a shared one?** Taken as every recipe. A family
  that's happy to make half a batch can write the recipe at half its size.
- **How large is a cup?** Taken as 240 ml, with a 15 ml tablespoon and a 5 ml teaspoon. A family
  whose cup differs can give it another name, such as `glass`, and supply its conversion.

## Rules that must always hold
1. We never run short: what's in stock, made and bought covers every recipe and every jar wanted.
2. We never make a batch that we could do without. All the demand for a preparation is added up,
   and its stock is taken off, before it's rounded to whole batches.
3. Nothing goes missing or is counted twice: stock + made + bought = needed + left over.
4. Amounts are exact until they're printed, and the shopping list is never rounded down.
5. Weight never becomes volume, or volume weight, unless we gave that ingredient's conversion.
6. A preparation comes before everything that it goes into.
7. A line that can't be understood stops the plan, and we're told where it is.
