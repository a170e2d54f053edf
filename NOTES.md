# Notes

## Open questions about the spec
- Can rule 6 allow two more ways to leave an empty temporary file? Stet can only make one with a name,
  which is then removed. So it stays if the system refuses that twice, which gets exit code 3, or if
  another core runs out of memory in that moment, which ends the program as a kill does.

## Rules that must always hold
1. A pair counts once for each basket that has both products, however many of either it has.
2. Every pair that reaches the minimum count is found with its exact total, and no other is listed.
3. Moving the boundary between dense and spilled counting never changes the report. Nor does the
   amount of memory, the number of cores or the order of the baskets.
4. No companion is left out for a weaker one, or listed below a weaker one.
5. Counting pairs takes about the memory that I gave it, even when they'd need far more. "About" is
   what README.md says under "Time and memory".
6. If my input can't be read or the disk fails, I'm told, and never get a wrong report as if it were
   right. No failure leaves a temporary file behind, at any limit on open files. The one exception is
   the empty one that a kill or Ctrl-C leaves in the moment that it's made.
7. Input with a misplaced CR never gets a report, wherever the CR is, from a file or a pipe. One or
   more CRs may stand only just before an LF, or at the very end of the input.
8. A report with no pairs always comes with its true reason, whatever the boundary, the memory or the
   number of cores.
9. Exports give exactly the report that their orders would give as one basket to a line, however the
   rows are ordered or shared among files, and whatever the boundary, the memory or the number of cores.
10. Grouping takes about the memory that I gave it, however many orders there are, and however far
    apart an order's rows lie.
11. An export with a bad row or a second header never gets a report.
12. With `--max-basket N`, the report is exactly that of just the baskets with at most N different
    products, whatever the boundary, the memory or the number of cores.
13. Giving an export again never changes the report.

## Other rules
- The default input is one basket to a line, and a quantity is a name that's repeated. With
  `--order-column` and `--product-column`, it's exports with a row for each order line.
- How often a product "sells alone" is the number of baskets that have it, with or without others.
- Pairs may go to disk before they're combined.
- Names are compared byte for byte, so case matters, and they're printed as they came. Blanks around
  a name are ignored, even inside quotes, and so are empty names. So is a byte-order mark before any
  name, so files with one basket to a line can be joined with `cat`, if each ends its last line.
- With one basket to a line, there's no header, a name can't span lines, and only one file is taken.
- A line with no names isn't a basket. One with a single product is, and counts toward lift.
- A quoted name that isn't closed, or has text after it, stops the run and gives its line number.
- So does a zero byte, which is how UTF-16 and compressed files are told from text. Other bytes that
  aren't UTF-8 are accepted.
- The message is for the first bad line, counting LFs. If that line has several problems, it names a
  zero byte before a misplaced CR, since UTF-16 has both, and a misplaced CR before broken quotes.
- A file whose size or time of change differs once it's been read stops the run, with exit code 2,
  even if lines were only added, it was empty at first, or a line or a row looked bad. One that's
  replaced by renaming is read as it was. A change isn't noticed if it keeps both, if the input is a
  pipe, or if standard input is open for writing too or another program has read part of it first.
- Companions are ordered by exact lift, and not the rounded one. A tie goes to the better seller,
  and then to the name that's first in byte order. Products that sell equally are in that order too.
- A lift below 1 is still listed. A product with no qualifying pair has no line.
- The report has commas, whatever `--separator` is.
- The reason for an empty report comes after the header and after `--stats`, and never has the phrase
  or the option of another reason. A run that fails gives none. If standard error can't be written,
  the reason is lost and the exit code is still 0.
- A `--dense` above the number of products that were kept means all of them. One whose counters need
  more than half of `--memory` is refused, after the input has been read.
- Product numbers have 32 bits, so more than 4,294,967,294 different names are refused.
- A run that can't open two more files for each core stops with exit code 3 before it opens the input.
- It uses up to four cores, or one for each 4M of `--memory` if that's more, and never over 64.
- A temporary file that doesn't read back as it was written stops the run, with exit code 3.
- The report is read from temporary files as it's printed. If one fails then, part of the report has
  been printed, and there's a message and exit code 3.
- A link in /tmp or `$TMPDIR` that leads out of that folder isn't followed, whether it's the input or
  `$TMPDIR` itself, since anyone could have put it there. The run stops with a message.

### Exports
- A column's NAME is trimmed as a field is, so one of only blanks is empty, and ` a` is the same as `a`.
- Line breaks inside quotes are blanks, so a field of nothing else is empty. It still spans lines.
- A named column's heading can't span lines. A row with no product still fails if its order or quantity
  spans lines, unless all of its fields are empty.
- `-` is standard input. If that's redirected from a file, it's the same export as that file, even if
  another program has read part of it.
- Two names are the same export if they have one device and inode when the run begins. If a file is
  missing then, they're all compared again when its turn comes.
- A file is only opened once those before it have been read, so a bad row comes before a later file
  that's missing.
- Each file is an input of its own for rule 7, and a quote can't be closed in the next file.
- If a row has several problems, the message is for its first line with a zero byte, a misplaced CR or
  broken quotes. Then come a second header, the number of fields, a field that spans lines, the order
  and the quantity. A header is checked for the order's column, then the product's and then the
  quantity's.
- `--stats` counts only the products that are left in some basket.

### `--max-basket`
- For rule 8, a basket that's left out is still part of the input. So if any was left out and none that
  stays has a pair, the reason names `--max-basket`, and doesn't blame the input, the separator or the
  order's column. If one that stays has a pair, the reason is the minimum count.
- A bad line or row stops the run even if its basket would have been left out.
- N is read like the other options' numbers, so one of 2^63 or more is refused as out of range.
