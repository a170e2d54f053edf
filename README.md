# together

Finds the products that sell together, across millions of baskets, when the table of all pairs won't
fit in memory. Every count is exact.

Build it with `stet build -o tmp/together`. Give it a file, or standard input, with one basket to a
line:

    $ printf 'Rose,Oud,Rose\nRose,Oud,Iris\nRose,Musk\nIris,Amber\nIris,Amber,Rose\nRose\n' > tmp/baskets
    $ tmp/together --min-count 2 tmp/baskets
    product,companion,together,product_baskets,companion_baskets,lift
    Rose,Oud,2,5,2,1.200
    Rose,Iris,2,5,3,0.800
    Iris,Amber,2,3,2,2.000
    Iris,Rose,2,3,5,0.800
    Amber,Iris,2,2,3,2.000
    Oud,Rose,2,2,5,1.200

`together` is the number of baskets that have both products. `lift` is how many times more that is
than chance would give: together × all baskets ÷ (product_baskets × companion_baskets). Products are
listed from the best seller down, and their companions from the highest lift down.

| Option | Default | |
|-|-|-|
| `-m`, `--min-count N` | 5 | Leaves out pairs that are in fewer baskets |
| `-t`, `--top N` | 5 | How many companions to list for each product |
| `--all` | | Lists every companion, whatever `--top` says |
| `-s`, `--separator NAME` | comma | Or semicolon, tab or space. A name that holds it goes in double quotes, as in CSV |
| `--memory SIZE` | 256M | Roughly how much to use for counting pairs, from 1M up |
| `--dense N` | automatic | Moves the boundary: pairs among the N best sellers are dense, and the rest are spilled |
| `--stats` | | Says on standard error how the counting was divided |

It exits with 1 for bad input, 2 for a bad option or input that can't be read, and 3 if a temporary
file or the output fails.

## How it works
Each step runs on all cores.
1. It reads the input once, counts single products and saves the baskets as numbers (src/survey.stet).
2. It discards the products that are below the minimum count, and ranks the rest (src/catalog.stet).
3. It cuts the triangle of pairs into bands of rows (src/plan.stet), and buffers each band's pairs
   (src/strips.stet). Popular bands are dense tiles of 16-bit counters, with carries (src/tile.stet).
4. The other pairs are radix sorted from the highest digit down: spilled by band, sorted by row and
   combined by column (src/radix.stet). A band that outgrows its buffer is spilled as sorted runs,
   which are merged (src/spill.stet).
5. It spills the totals that may be listed, and sorts them a section of the report at a time
   (src/picks.stet).

## Time and memory
`bench/load.sh > tmp/baskets` makes ten million baskets (1.8 GB, with 200,000 products). On four
cores, with that file in the system's cache and the report going to a file, they take about:

| Options | Time | Memory | Report |
|-|-|-|-|
| none | 0.7 s | 41 MB | 76 MB |
| `--all` | 1.2 s | 45 MB | 951 MB |
| `--min-count 2 --top 20` | 0.8 s | 43 MB | 321 MB |
| `--memory 16M` | 0.9 s | 44 MB | 76 MB |

A busy machine can take half as long again. A pipe has to be read in order, and takes 1.7 s.

These are held on top of `--memory`: the product names (64 bytes or more each), a few numbers for each
product on each core, the longest line and the report's largest sections. The runtime also keeps some
of what each step frees. Temporary files go in `$TMPDIR` or /tmp, which should be on a disk. They take
about 3 bytes for each product in a basket, 2 to 4 for each pair that's spilled and 8 for each
companion that may be listed. That's about 470 MB for the first run above, though not all at once.

## What's proved, and what's tested
These parts are proved, for every call that doesn't panic:
- A product whose count is below the minimum is discarded. That the others are kept, with their
  counts, is only tested.
- Wherever the boundary is, the planned bands cover each row exactly once. The report's sections do
  the same for the products.
- The formula for a dense counter's position never lets two rows overlap. A pair's key in a sorted
  run gives that pair back.
- The automatic boundary's counters take at most half of `--memory`.
- Strength puts companions in one consistent order, where selling more with the product, or less
  overall, never counts against one. Lift is rounded to the nearest thousandth.

That the whole report is right, and is the same wherever the boundary is, is only tested. So are the
parsing, buffering, counting, sorting, merging, choosing of the top few and printing. The tests compare
the parser and the report with plain models, at every boundary of a small catalog and with tiny
buffers, and on full and failing disks. test/retail.sh compares every pair of 80,000 baskets with
awk's counts. test/large.sh checks two million baskets at several boundaries, compares some products
with awk's counts, and measures the memory that one basket with 50 million pairs takes.
