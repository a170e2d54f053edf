# together

This command tells a shop which of its products sell together. You give it your sales, and it lists each
product's strongest companions, as CSV that a spreadsheet can open. It counts every pair and takes no
samples, even across millions of baskets, when a table of all the pairs wouldn't fit in memory.

A *basket* is the products that were bought in one purchase. The program reads a file with one basket to a
line, or [a shop's exports](#a-shops-exports) as they come, with a row for each order line. Before you act on
a report, see [what you can rely on](#what-you-can-rely-on) and the [limits to watch for](#limits-to-watch-for).

## Your first report
Run `stet build -o tmp/together` in this folder to build the program. The examples on this page then run
in order from the same folder, in bash or zsh. This one writes six baskets to a file, and lists the pairs
that are in at least two of them:

    $ printf 'Rose,Oud,Rose\nRose,Oud,Iris\nRose,Musk\nIris,Amber\nIris,Amber,Rose\nRose\n' > tmp/baskets
    $ tmp/together --min-count 2 tmp/baskets
    product,companion,together,product_baskets,companion_baskets,lift
    Rose,Oud,2,5,2,1.200
    Rose,Iris,2,5,3,0.800
    Iris,Amber,2,3,2,2.000
    Iris,Rose,2,3,5,0.800
    Amber,Iris,2,2,3,2.000
    Oud,Rose,2,2,5,1.200

The first line under the header says that Rose and Oud were `together` in 2 baskets, while Rose was in 5
baskets in all, with or without other products, and Oud was in 2. A product counts once in a basket, however
often it's named there.

The `lift` compares that count with what chance would give, so a pair above 1 sells together more often than
you'd expect. It's together × all baskets ÷ (product_baskets × companion_baskets). Products are listed from
the best seller down, and their companions from the highest lift down.

If you name no file, the program reads standard input. To save the report, add `> report.csv`.

| Option | Default | What it does |
|-|-|-|
| `-m`, `--min-count N` | 5 | It leaves out the pairs that are in fewer than N baskets. |
| `-t`, `--top N` | 5 | It lists at most N companions for each product. |
| `--all` | | It lists every companion, whatever `--top` says. |
| `--max-basket N` | no limit | It leaves out baskets with more than N different products, such as [trade orders](#trade-orders). N must be at least 2. |
| `-s`, `--separator NAME` | comma | It says what's between the names: comma, semicolon, tab or space. A name that holds the separator goes in double quotes, as in CSV. |
| `--order-column NAME`, `--product-column NAME` | | They say that the files are exports, whose rows have an order and a product in these columns. |
| `--quantity-column NAME` | | It adds up that column of the exports too, so that returns cancel sales. |
| `--memory SIZE` | 256M | It says roughly how much memory to use for grouping orders and for counting pairs, from 1M up. |
| `--dense N` | automatic | It moves the *boundary*. Pairs among the N best sellers are counted in memory ("dense"), and the rest by way of temporary files ("spilled"). |
| `--stats` | | It says on standard error how many baskets and products there were, and how the counting was divided. |

## When something is wrong
The program exits with 1 for bad input, such as UTF-16 or a compressed file, 2 for a bad option or input that
can't be read, and 3 if a temporary file or the output fails. A file that changes while it's read gets
2 as well, even if a line looked bad. To count one that's still growing, use `cat FILE | tmp/together`.

Lines must end with LF or CR LF. CRs may also end the input, but one anywhere else is bad input, even
inside quotes. A spreadsheet's "CSV (Macintosh)" ends its lines with a lone CR, so convert it first:

    $ printf 'Rose,Oud\rRose,Oud\r' > tmp/macintosh.csv
    $ LC_ALL=C tr '\r' '\n' < tmp/macintosh.csv | tmp/together --min-count 2
    product,companion,together,product_baskets,companion_baskets,lift
    Oud,Rose,2,2,2,1.000
    Rose,Oud,2,2,2,1.000

A run that lists no pair still prints the header and exits with 0. It says why in one line on standard
error, with the first of these that applies:
1. The input has no baskets.
2. No basket has two different products, rare ones included. Check `--separator`, or for exports
   `--order-column`.
3. Every basket that has a pair was left out. Try a higher `--max-basket`.
4. No pair reaches the minimum count, in the baskets that stay. Try a lower `--min-count`.

A run that lists a pair says nothing there, apart from `--stats`. The separator is never guessed, and a
wrong one can go unnoticed if the names hold the one that was used. With commas, `Oud, Intense;Rose` is
read as `Oud` and `Intense;Rose`.

## A shop's exports
An export has a header, and then a row for each order line. Name its columns, and give any number of
files, or standard input. Here the first file has three orders, and the second returns one of
A's two Roses and swaps B's Iris for an Oud:

    $ printf '%s\n' order,product,qty,note 'A,Rose,2,"Wrap it,' 'please"' A,Oud,1, \
        B,Rose,1, B,Iris,1, B,,,shipping C,Iris,1, > tmp/01.csv
    $ printf '%s\n' qty,product,order -1,Rose,A -1,Iris,B 1,Oud,B > tmp/02.csv
    $ tmp/together --order-column order --product-column product --quantity-column qty \
        --min-count 2 tmp/01.csv tmp/02.csv
    product,companion,together,product_baskets,companion_baskets,lift
    Oud,Rose,2,2,2,1.500
    Rose,Oud,2,2,2,1.500

- All rows with the same order make one basket, in whichever files they are. Column names, orders and
  products are compared byte for byte after trimming, so `007` isn't `7`.
- Each file has its own header. Other columns are ignored, and their quoted fields may span lines.
- An export that's given more than once is read only where it first comes, with no message. That's so
  by the same path, by another, through a link or as standard input. A copy is a different file, and
  counts again. So does one that's made by a pipe, as in `cat 01.csv |`.
- A row with no product adds nothing, and one whose fields are all empty is skipped.
- With `--quantity-column`, a product is in a basket if its quantities in that order add up to more
  than 0. Without it, each row with a product is a sale. An order with nothing left isn't a basket.

These get no report, exit code 1, and a message with the file and the line where the row begins:
- a header that lacks a named column, or has it twice
- a second header, which is a later row with the order column's name in one field and the product
  column's in another, in any columns. A true sale that has both names is refused too. One name alone is
  ordinary data.
- a row with more or fewer fields than its header
- a field in a named column that spans lines
- a product with an empty order, or with a quantity that isn't one to nine digits after an optional `-`
- broken quotes, a zero byte or a misplaced CR, in any column

So exports can't be joined with `cat` or `zcat`, though files with one basket to a line can. If they're
compressed, unpack them first, or give each a pipe of its own:

    $ for month in 01 02; do gzip < tmp/$month.csv > tmp/$month.csv.gz; done
    $ tmp/together --order-column order --product-column product --quantity-column qty \
        --min-count 2 <(gzip -dc tmp/01.csv.gz) <(gzip -dc tmp/02.csv.gz)
    product,companion,together,product_baskets,companion_baskets,lift
    Oud,Rose,2,2,2,1.500
    Rose,Oud,2,2,2,1.500

A pipe looks finished even if gzip failed, so check the files with `gzip -t` first.

## Trade orders
Salons and resellers order dozens of products at once, which says nothing about what a shopper likes
together. A basket of 100 products has 4,950 pairs, so a few of them can fill the report with chance
companions. If your input has such orders, give a limit that's above what a shopper would buy, such as
`--max-basket 40`. Here it's 2, for the six baskets at the top:

    $ tmp/together --max-basket 2 --min-count 1 --top 1 tmp/baskets
    product,companion,together,product_baskets,companion_baskets,lift
    Rose,Musk,1,3,1,1.333
    Amber,Iris,1,1,1,4.000
    Iris,Amber,1,1,1,4.000
    Musk,Rose,1,1,3,1.333
    Oud,Rose,1,1,3,1.333

- A basket with more than N different products is left out whole, and one with exactly N stays. Rare
  products count toward that size, and quantities don't. For exports, it's the size after any returns.
- The report is exactly that of the baskets that stay. The others add nothing to any pair, to any
  product's baskets or to the number of baskets behind lift.
- `--stats` says how many were left out, as `too large: K` just after `baskets:`. Its other lines
  describe only the baskets that stay.

## What you can rely on
Something is *proved* here if the compiler has checked it for every possible input. It's *tested* if it has
been tried on many inputs, which could still miss a mistake.

**That the whole report is right is tested, and not proved.** The tests compare it with a slow, simple count
of the same baskets, and with a separate program's counts for some products in two million baskets. They also
check that exports give the same report as their baskets, and that the memory, the boundary and the number of
cores make no difference to it.

These single steps are proved, each supposing that the steps before it gave it the right data:
- A product counts once for each basket that has it, however many were bought.
- With `--quantity-column`, a return is taken off its own order and product, and never off another.
- With `--max-basket`, a basket that's over the limit is left out whole, and any other is left as it was.
- A product is only set aside as too rare if it's in fewer baskets than `--min-count`.
- The step that tallies a batch of pairs gets each total exactly. Getting every pair to that step once is only
  tested.
- Sorting a product's companions puts the strongest first. Gathering those companions is only tested.
- Lift is worked out from its counts to the nearest thousandth.

It's also proved that once a row of an export has been refused, no report is printed, and that a report
which couldn't be written out never passes for a success. That the program notices bad input, a full disk or
a file that changes is only tested as a whole, and so is keeping to about the memory that you allow.
[The last section](#the-proofs-and-tests-in-detail) goes through each step.

## Limits to watch for
The program can't protect you from these.
- **Two stray quotes in notes hide the rows between them.** If one note is `"Happy birthday` and a later
  one is `ribbon 12"`, the rows in between are taken for part of one long note. Have your shop's system
  quote its notes, or leave that column out of the export.
- **A last line that was cut short is taken as it is,** so a file that ends at `2,Ou` sells a product
  called `Ou`. Check that each file was copied in full, and that it ends its last line before you join it
  to another.
- **Without the column options, an export is read as baskets,** and its orders and quantities are listed as
  products. **Without `--quantity-column`, returns count as sales.** Name all three columns if you have them.
- **A no-break space or another encoding makes another product.** `Léa` in Latin-1 isn't `Léa` in UTF-8,
  so its sales are split. Save all of your files in one encoding, and replace any no-break spaces.
- **A name such as `=1+1` is printed as it came,** and a spreadsheet may take it for a formula. Import the
  report's first two columns as text.
- **A catch-all order such as `guest` becomes one huge basket,** which can take many GB of temporary space.
  `--max-basket 1000` avoids that.
- **A file with lone CRs is held whole in memory before it's refused,** whatever `--memory` says. Convert it
  first with `tr`, as shown above.
- **A change that keeps a file's size and time isn't noticed,** so the report may mix two versions. If
  something may write to the file during a run, count a finished copy of it.

## How it works
This section is for programmers. Each step runs on all cores. src/main.stet starts the first, and
src/job.stet joins the rest.
1. It reads the input once (src/basket_files.stet), and counts single products and saves the baskets as
   numbers (src/survey.stet and src/tally.stet). Any that are over `--max-basket` are left out before that
   (src/trade.stet). A very long line loses its repeats as it's read (src/sieve.stet).
2. It discards the products that are below the minimum count, and ranks the rest (src/catalog.stet).
3. It cuts the triangle of pairs into bands of rows (src/plan.stet), and buffers each band's pairs
   (src/strips.stet). Popular bands are dense tiles of 16-bit counters, with carries (src/tile.stet).
4. The other pairs are radix sorted from the highest digit down: spilled by band, sorted by row and
   combined by column (src/radix.stet). A band that outgrows its buffer is spilled as sorted runs,
   which are merged (src/spill.stet).
5. It spills the totals that may be listed, and sorts them a section of the report at a time
   (src/picks.stet). A section that's too long for memory is split first.

Exports take the place of step 1's reading (src/exports.stet). A quoted field may span lines, so one core
at a time splits them into rows (src/fields.stet and src/rows.stet), while another spills each row to a
shelf that's chosen by its order (src/orders.stet). All cores then add up a shelf each (src/ledger.stet).
A shelf that's too large for memory is split first.

## Time and memory
`bench/load.sh > tmp/baskets` makes ten million baskets (1.8 GB, with 200,000 products). On four
cores, with that file in the system's cache and the report going to a file, they take about:

| Options | Time | Memory | Report |
|-|-|-|-|
| none | 0.7 s | 41 MB | 76 MB |
| `--all` | 1.2 s | 55 MB | 951 MB |
| `--min-count 2 --top 20` | 0.8 s | 41 MB | 321 MB |
| `--memory 16M` | 0.9 s | 44 MB | 76 MB |

A busy machine can take half as long again. A pipe has to be read in order, and takes 1.7 s.
With `--max-basket 40`, the first run takes about the same time and memory. Names are held even if
they're only in baskets that were left out.

These are held on top of `--memory`: the product names (64 bytes or more each), a few numbers for each
product on each core, up to 5 MB for each GB of input, and up to ten times the longest line on each
core, however short its names are. Printing holds up to 8,000 lines for each core, which matters only if
names are very long. The runtime also keeps some of what each step frees, so counting can take about twice
`--memory`. With `--memory 1M`, each GB of input can take 7 MB.

Temporary files go in `$TMPDIR` or /tmp, which should be on a disk. They take about 3 bytes for each
product in a basket, 2 to 4 for each pair that's spilled and 8 for each companion that may be
listed. That's about 470 MB for the first run above, though not all at once. None is left behind,
except that an empty one may stay if the system refuses twice to remove it, or if the program is killed,
gets Ctrl-C or runs out of memory in the moment that it's made.

A run needs up to about 16 open files, and 6 more for each core, so `ulimit -n 40` is enough on four
cores. More exports need no more. With too few it exits with 3, or with 2 if it's the input that can't be
opened.

### For exports
`bench/load.sh | bench/exports.sh tmp/year` writes those ten million baskets as orders, in twelve files
with 54 million rows (3.5 GB), including returns. These times are from a slower machine with four cores,
where the first run above takes 1.5 s:

| Options, besides the three columns | Time | Memory | Temporary space |
|-|-|-|-|
| none | 13 to 17 s | 70 to 110 MB | 860 MB |
| `--memory 16M` | 16 to 20 s | 46 MB | 870 MB |
| `--memory 1M` | 30 to 35 s | 44 MB | 900 MB |

Most of the last two's memory is the 200,000 product names. Temporary files take about 5 bytes for each
row that has a product, plus the length of its order. A shelf that's split is held again each time, so
if one order has most of the rows, they can take several times that.

Grouping keeps to about `--memory`, however many orders there are and however many lines a note has. But
one order is never divided, so each core may hold about 128 bytes for each different product in the
largest. The name of a product that's always returned is held like any other.

## The proofs and tests in detail
`stet prove` checks the proofs, and `stet test --scripts` runs the tests.

Each proof covers one step, and says nothing about a run that crashes in that step. Many also suppose that the
step before did its job: that a basket's products arrive side by side, say, or that pairs arrive intact and
where they belong. **That the steps fit together into the right report, wherever the boundary is, is only
tested.** That includes handing each step's results to the next.

| Step | This is proved | This is only tested |
|-|-|-|
| Reading the input | However a file is divided among the cores, each line is read once, and whole, if the file doesn't change meanwhile. Text with a zero byte or a misplaced CR is refused, and a CR is only blamed if one is misplaced. Input that was found to be a file isn't accepted, or blamed for a bad line or row, without a check for changes. Dropping a long line's repeated names leaves one of each product. | A file is told from a pipe, and a pipe is read properly. The check for changes comes last, and notices them. Lines are split into the right names, and different names are told apart. Repeated names are dropped from the right line, and the right line is blamed. |
| Reading an export's rows | Text with a zero byte or a misplaced CR is refused, and so is a header in which a named column wasn't found exactly once. A quantity is accepted just if it's one to nine digits after an optional minus sign, and gets that value. Going by the fields that were found, a row is refused just if it breaks a rule, and otherwise it counts just if it has a product. No report is printed if a row was refused. | A row's fields are found, counted and matched to their columns. Broken quotes, a second header, a blank row and a field that spans lines are noticed. A good header is accepted, the right line is blamed, and a file that's given again is read once. |
| Adding up each order | A row reads back from the form in which it's stored. Adding a row changes its own order's total for its product by exactly its quantity, and no other total. Just the totals above 0 are kept, and they come out an order at a time. | Each row is added once, and with the rest of its order. |
| Leaving out trade orders | A basket with at most N different products stays just as it was, and nothing is left of a larger one. Each that's left out is counted once. | The limit is applied to each basket before it's counted, and `too large` is the sum of the cores' counts. |
| Counting single products | A product counts once for each basket that has it. It's stored once for each too, in a form that reads back. | The stored baskets are put together in files properly. The cores' counts are added up, and lift is given the right number of baskets. |
| Ranking the products | Just the products that reach the minimum count are kept, with their counts. Each has its own place, in order of sales and then of name. | A product's number leads back to its name. |
| Reading the baskets back | A stored basket comes out sorted, and loses only the products that are too rare. | It arrives whole, with no product repeated. |
| Dividing the work | Wherever the boundary is, the plan gives each product's pairs with better sellers to exactly one part of the counting. It gives each product's lines to exactly one part of the report. | A part of the report that's too long is split properly. |
| Listing a basket's pairs | Pairs read back from the short form in which they wait to be counted. | Each of a basket's pairs is listed exactly once, and reaches its part of the counting intact. That includes a large basket's pairs, which share one copy of the basket. |
| Counting pairs in memory | A pair's total rises by one each time that the pair arrives, however large the total gets. Just the pairs that reach the minimum count are read back, with their exact totals. | The cores share the counters without disturbing each other. |
| Counting the other pairs | Sorting one batch gives the exact totals of just its pairs that reach the minimum count. A pair and its total read back from the form in which they're stored. The step that adds up several batches' totals adds exactly what it's given. | Whole batches are written, read back and given to that step properly. |
| Choosing companions | Companions are compared in one consistent order. Sorting them loses none, and puts none of the top few ahead of a stronger one. The shortcut that drops weak ones early only does so if it keeps `--top` others that are at least as strong. | Each product gets its own companions and its own shortcut, and its sorted list is cut down to `--top`. |
| Printing | Lift is worked out from the counts that it's given, to the nearest thousandth. Without `--stats`, a run that succeeds prints one message if the report was found to be empty, and otherwise none. | Each line has the right text. An empty report is noticed, and the message gives the true reason. |
| Keeping to the memory | The automatic boundary's counters take at most half of `--memory`. The planned shares add up to at most `--memory` while orders are added up or pairs are listed, and twice that while pairs are totaled. The copies of large baskets keep to their share, and so does the number of batches that are added up at once. | The program really takes about that much. |
| Failing | Once the options are accepted, a run that fails never exits with 0. A failure to print the report fails the run. The program asks to create no files but temporary ones, and asks to remove each one's name before it's used. | Each failure gets the right exit code. A bad option, input that can't be read or a failing temporary file fails the run. No temporary file is left behind, with the exception under [Time and memory](#time-and-memory). |

**One thing is checked on every run.** Each piece of a temporary file has a checksum (CRC-32C), which is
checked before the piece is used. Damage gets past that about once in four billion times.

**The tests** compare the program with a slow, simple one (src/model.tests) on generated input. They compare
the names and rows that it reads, what it refuses, its baskets, its report and its reason for an empty report,
with and without `--max-basket`. They try every boundary for a few products, each separator, tiny amounts of
memory, cores that race, and full and failing disks. They damage each byte of a small run's temporary files in
turn, join files of different styles and encodings, put CRs all over them, and write over the input at each
moment of a run. They shuffle an export's rows among files and a pipe, join exports, and give them again by
other paths and links. The tests of the whole command are in src/main.tests and src/command.

These scripts run the built program, and share the helpers in test/helpers.sh:
- test/exports.sh compares the report of a year's exports with that of their 200,000 baskets. It holds
  the peak memory to memory.sh's limit on two million orders that all begin before any ends, on one huge order,
  on long orders and on a huge note.
- test/repeats.sh gives an export again through links, standard input and named pipes, and replaces
  files during a run.
- test/trade.sh compares `--max-basket` on 100,000 baskets, and on their exports, with the report of
  those that awk keeps, at different boundaries and memory, on one core and on four.
- test/retail.sh compares every pair of 80,000 baskets with awk's counts.
- test/large.sh checks two million baskets at several boundaries, and compares some products with
  awk's counts.
- test/memory.sh holds the peak memory to twice `--memory`, plus 12 MB and 160 bytes for each product, on
  many baskets, on large ones and with `--all`.
- test/long_lines.sh holds the peak memory to ten times a line of 20 MB, with names of many kinds.
- test/messages.sh gives it a million baskets with lone CRs, from a file and a pipe, and a million lines or
  more for each reason that a report can be empty, on one core and on four.
- test/failures.sh makes the input, the temporary files and the output fail, and kills a run. It also
  tries each limit on open files, from 4 up to what's enough.
- test/readme.sh runs the examples on this page that begin with `$`.
