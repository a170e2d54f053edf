# Notes

## Rules that must always hold
1. A pair counts once for each basket that has both products, however many of either it has.
2. Every pair that reaches the minimum count is found with its exact total, and no other is listed.
3. No companion is left out for a weaker one, or listed below a weaker one.
4. A report with no pairs always comes with its true reason.
5. Exports give exactly the report that their orders would give as one basket to a line. Giving an
   export again never changes it.
6. With `--max-basket N`, the report is exactly that of just the baskets with at most N different
   products.
7. Neither the report nor the reason that it's empty depends on the boundary between dense and spilled
   counting, the amount of memory or the number of cores. Nor do they depend on the order of the baskets,
   or on how an export's rows are ordered or shared among files.
8. Grouping orders and counting pairs take about the memory that I gave them, however many orders and
   pairs there are, and however far apart an order's rows lie. "About" is what README.md says under "Time
   and memory".
9. Input with a misplaced CR, a bad row or a second header never gets a report, wherever that is, from a
   file or a pipe. One or more CRs may stand only just before an LF, or at the very end of a file or a pipe.
10. If my input can't be read or the disk fails, I'm told, and never get a wrong report as if it were
    right.
11. No failure leaves a temporary file behind, at any limit on open files. The exception is an empty one,
    which may stay if the system refuses twice to remove it, or if the program is killed, gets Ctrl-C or
    runs out of memory in the moment that it's made.

## Other rules
- Names are compared byte for byte, so case matters. Blanks around a name are ignored, even inside quotes,
  and so are empty names. So is a byte-order mark before any name. Bytes that aren't UTF-8 are accepted.
- With one basket to a line, there's no header, a name can't span lines, and only one file is taken.
- A line with no names isn't a basket. One with a single product is, and counts toward lift.
- A line is bad if it has a zero byte, a misplaced CR, or a quoted name that isn't closed or has text after
  it. The message gives the number of the first bad line, counting LFs, and the first of those problems that
  it has.
- A file has changed if its size or its time of change differs once it's been read, even if lines were only
  added or it was empty at first. One that's replaced by renaming is read as it was. A change isn't noticed
  if the input is a pipe, or if standard input is open for writing too or another program has read part of
  it first.
- Companions are ordered by exact lift, and not the rounded one. A tie goes to the better seller,
  and then to the name that's first in byte order. Products that sell equally are in that order too.
- A lift below 1 is still listed. A product with no qualifying pair has no line.
- The report has commas, whatever `--separator` is.
- The reason for an empty report comes after the header and after `--stats`, and never has the phrase
  or the option of another reason. A run that fails gives none. If standard error can't be written,
  the reason is lost and the exit code is still 0.
- A basket that `--max-basket` leaves out is still part of the input. So it counts for the first two reasons
  for an empty report, and a bad line or row in it stops the run.
- A `--dense` above the number of products that were kept means all of them. One whose counters need
  more than half of `--memory` is refused, after the input has been read.
- Product numbers have 32 bits, so more than 4,294,967,294 different names are refused.
- A run that can't open two more files for each core stops with exit code 3 before it opens the input.
- It uses up to four cores, or one for each 4M of `--memory` if that's more, and never over 64.
- The report is read from temporary files as it's printed. If one fails or is damaged then, part of the
  report has been printed, and there's a message and exit code 3.
- A link in /tmp or `$TMPDIR` that leads out of that folder isn't followed, whether it's the input or
  `$TMPDIR` itself, since anyone could have put it there. The run stops with a message.

### Exports
- A column's NAME is trimmed as a field is, so one of only blanks is empty, and ` a` is the same as `a`.
- Line breaks inside quotes are blanks, so a field of nothing else is empty. It still spans lines.
- A named column's heading can't span lines. A row with no product still fails if its order or quantity
  spans lines, unless all of its fields are empty.
- `-` is standard input. If that's redirected from a file, it's the same export as that file, even if
  another program has read part of it.
- Two names are the same export if they have one device and inode when the run begins. If a file is
  missing then, they're all compared again when its turn comes.
- A file is only opened once those before it have been read, so a bad row comes before a later file
  that's missing.
- A quote can't be closed in the next file.
- If a row has several problems, the message is for its first line with a zero byte, a misplaced CR or
  broken quotes. Then come a second header, the number of fields, a field that spans lines, the order
  and the quantity. A header is checked for the order's column, then the product's and then the
  quantity's.
- `--stats` counts only the products that are left in some basket.
