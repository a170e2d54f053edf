# together

Finds the products that sell together, across millions of baskets, when the table of all pairs won't
fit in memory. Every count is exact.

Build it with `stet build -o tmp/together`. Give it a file, or standard input, with one basket to a
line:

    $ printf 'Rose,Oud,Rose\nRose,Oud,Iris\nRose,Musk\nIris,Amber\nIris,Amber,Rose\nRose\n' > tmp/baskets
    $ tmp/together --min-count 2 tmp/baskets
    product,companion,together,product_baskets,companion_baskets,lift
    Rose,Oud,2,5,2,1.200
    Rose,Iris,2,5,3,0.800
    Iris,Amber,2,3,2,2.000
    Iris,Rose,2,3,5,0.800
    Amber,Iris,2,2,3,2.000
    Oud,Rose,2,2,5,1.200

`together` is the number of baskets that have both products. `lift` is how many times more that is
than chance would give: together × all baskets ÷ (product_baskets × companion_baskets). Products are
listed from the best seller down, and their companions from the highest lift down.

| Option | Default | |
|-|-|-|
| `-m`, `--min-count N` | 5 | Leaves out pairs that are in fewer baskets |
| `-t`, `--top N` | 5 | How many companions to list for each product |
| `--all` | | Lists every companion, whatever `--top` says |
| `-s`, `--separator NAME` | comma | Or semicolon, tab or space. A name that holds it goes in double quotes, as in CSV |
| `--memory SIZE` | 256M | Roughly how much to use for counting pairs, from 1M up |
| `--dense N` | automatic | Moves the boundary: pairs among the N best sellers are dense, and the rest are spilled |
| `--stats` | | Says on standard error how the counting was divided |

It exits with 1 for bad input, 2 for a bad option or input that can't be read, and 3 if a temporary
file or the output fails.

## How it works
1. It reads the input once, counts single products and saves the baskets as numbers (src/survey.stet).
2. It discards the products that are below the minimum count, and ranks the rest (src/catalog.stet).
3. It cuts the triangle of pairs into bands of rows, which cores count independently (src/plan.stet).
   Popular bands are dense tiles of 16-bit counters, with carries (src/tile.stet). The others are
   buffered, radix sorted, combined, spilled and merged (src/spill.stet).
4. It keeps only each product's strongest companions as the totals come out (src/companions.stet).

Ten million baskets (1.7 GB, with 200,000 products) take 5 to 6 seconds and 270 MB on four cores.
The product names, the longest line, the report and an index of the temporary files are held on top
of `--memory`. Those files go in `$TMPDIR` or /tmp, which should be on a disk. They take 4 bytes for
each product in a basket, and a few for each pair that's spilled.

## What's proved, and what's tested
These parts are proved, for every call that doesn't panic:
- A product is discarded exactly when its count is below the minimum, and the others keep their
  counts when they're renumbered.
- Wherever the boundary is, the planned bands cover each row exactly once.
- The formula for a dense counter's position never lets two rows overlap. A spilled pair's key gives
  that pair back, and fits in the bits that are sorted.
- The automatic boundary's counters take at most half of `--memory`.
- Strength puts companions in one consistent order, where selling more with the product, or less
  overall, never counts against one. Lift is rounded to the nearest thousandth.

That the whole report is right, and is the same wherever the boundary is, is only tested. So are the
parsing, counting, sorting, merging and choosing of the top few. The tests compare the report with a
plain model's, at every boundary of a small catalog and with tiny buffers, and on full and failing
disks. test/large.sh checks two million baskets at several boundaries, compares some products with
awk's counts, and measures the memory that one basket with 50 million pairs takes.
