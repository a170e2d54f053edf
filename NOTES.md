# Notes

## Open questions about the spec
- **What does the input look like?** The spec doesn't say. Here it's one basket to a line, with
  commas between the products, and a quantity is a name that's repeated. An export with a row for
  each order line has to be grouped first.
- **What does "sells alone" mean?** It's taken as the number of baskets that have the product, with
  or without others, and not as the baskets that have nothing else. So strength is the usual *lift*.

## Rules that must always hold
1. A pair counts once for each basket that has both products, however many of either it has.
2. Every pair that reaches the minimum count is found with its exact total, and no other is listed.
3. Moving the boundary between dense and spilled counting never changes the report. Nor does the
   amount of memory, the number of cores or the order of the baskets.
4. No companion is left out for a weaker one, or listed below a weaker one.
5. Counting pairs stays within the memory that I gave it, however many pairs there are.
6. If my input can't be read or the disk fails, I'm told, and never get a wrong report as if it were
   right. No temporary file is left behind.
