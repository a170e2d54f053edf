# Reviews

## 2027-01-08, at 37d24f9
There are three bugs, and the first gives a wrong report. I found no fault in counting pairs or in
`--max-basket`.

### What I tried
- 64,000 small inputs with odd quotes, blanks, CRs, byte-order marks and returns, with each separator.
  Every report and refusal agreed with a model of my own.
- 1,800 larger runs against that model, as baskets and as shuffled exports, from files and pipes. They
  had up to 300,000 products, totals around 65,536, and different boundaries, memory, cores and limits.
- The ten million baskets of bench/load.sh against a second model, with and without `--max-basket 40`,
  from `--dense 0` to `--dense 67000`, and with `--memory` from 1M to 10G. All were identical.
- 15,000 products that all tie, a product with three million companions, an order of three million
  rows, 10,000 files, and huge lines and names. None took over 15 seconds.
- The edges of the options, links, named pipes, the report as input, input that's cut short, added to or
  replaced during a run, a full output, and limits on the size and the number of open files.

### Bugs
**1. Exports that are joined with `cat` get a wrong report, with no warning.**

    printf 'order,product\n1,Rose\n1,Oud\n' > tmp/01.csv
    printf 'order,product\n2,Rose\n2,Oud\n' > tmp/02.csv
    cat tmp/01.csv tmp/02.csv | tmp/main --order-column order --product-column product -m 1 --stats

- Right: two baskets, two products and `Oud,Rose,2,2,2,1.000`, as when the files are named. NOTES.md says
  that "exports can be joined with `cat`, if each ends its last line". That line is older than
  `--order-column`, but README.md also offers standard input for exports, and gives no warning. A refusal
  would do too, if those said so.
- Seen: `baskets: 3`, `products: 3` and `Oud,Rose,2,2,2,1.500`, with exit code 0.

One basket too many hardly shows among millions. It's much worse if the columns move, as they may between
files. With `product,order\nRose,3\nOud,3\nRose,4\nOud,4\n` as the second file, the right line is
`Oud,Rose,3,3,3,1.000`. It printed `Oud,Rose,1,1,1,4.000` and `3,4,2,2,2,2.000`, so that file's sales were
lost and its orders were listed as products. With `--quantity-column`, joined exports are refused for a bad
quantity.

**2. Running out of open files leaves temporary files behind.** This is minor, since it takes a very low limit.

    mkdir tmp/scratch; printf 'Rose,Oud\n' > tmp/basket
    (ulimit -n 7; TMPDIR=$PWD/tmp/scratch tmp/main -m 1 tmp/basket); ls -l tmp/scratch

- Right: exit code 3 and an empty folder. Rule 6 and README.md make an exception only for a kill or Ctrl-C.
- Seen: exit code 3, and an empty file named `tmp-…` was left. On three million baskets and four cores,
  20 runs with `ulimit -n 20` left 35 files. With a limit of 32, they succeeded and left none.

**3. A long line of short names takes more memory than README.md says.** This is minor too.

    python3 -c "print('a,b,' * 5000000)" > tmp/long; tmp/main --memory 1M tmp/long

- Right: about 200 MB at most on one core. The line has 20 MB, and README.md allows "up to ten times the
  longest line on each core".
- Seen: 380 MB on one core, or 19 times. Names of two digits took 13 times, and of three digits 10.

### For the owner to decide
These look deliberate, but each gave a misleading report or a risky one, with exit code 0 and no warning.
- **An export that's given twice undoes its returns.** If 01.csv sells a Rose and 02.csv returns it,
  `01.csv 01.csv 02.csv` counts it as sold. Two patterns that overlap are enough.
- **Two stray quotes in notes hide the rows between them.** With the note `"Happy birthday` on one row and
  `ribbon 12"` three rows later, those three rows were taken for part of the note. It's valid CSV, but
  a shop that doesn't quote its notes could write it.
- **A last line needn't end.** An export that was cut short at `2,Ou` listed the product `Ou`. Joining
  the baskets `Rose,Oud` with no LF to `Iris,Musk` listed `OudIris`.
- **A wrong separator can go unnoticed.** `Oud, Intense;Rose` listed `Oud` with `Intense;Rose`.
- **A change that keeps a file's size and time isn't noticed.** A pair was in no basket before such a change
  and in 2,000 after it, and the report said 1,000.
- **Names are printed as they came,** so a spreadsheet may take one such as `=1+1` for a formula.

## 2027-01-08, at 4258709
A second review of the same code, which looked where the first didn't. There are two more bugs, both
minor. Neither gives a wrong report. The three above are still open.

### What I tried
- 11,500 runs against a model of my own, as baskets and as exports, with `STET_CORES` from 1 to 256. They
  had names of about 32, 64, 128 and 256 bytes that differ in one byte, names full of quotes and separators,
  catalogs of about 128, 256 and 32,768, sorted input and notes of 3,000 lines. All agreed.
- Sizes past 24 and 32 bits: 17.5 million products, a pair in 4.4 billion baskets, and a bad line with
  the number 4,400,000,001. Also one basket of 90,000 products among 500,000 small ones. All were exact.
- README.md's 54 million rows of exports, with `STET_CORES` from 1 to 64 and down to `--memory 1M`. Each
  report was that of their baskets. On four cores, memory and temporary space were as README.md says.
- A terminal, sockets, pipes that don't block, a connection that's reset, closed or full standard
  streams, signals while reading and printing, odd values of `$TMPDIR`, and file and column names in
  Latin-1. Each gave the right report or a fitting failure.

### Bugs
**4. A file of baskets that's still growing is refused for broken quotes that it doesn't have.**

    yes '"Oud, Intense","Rose de Mai"' | head -n 1000000 > tmp/growing
    yes '"Oud, Intense","Rose de Mai"' | head -n 20000000 >> tmp/growing &
    sleep 0.02; tmp/main tmp/growing; echo $?; wait

- Right: exit code 2 and "it has changed since it was read". README.md gives 2 to a file that changes while
  it's read, and NOTES.md adds "even if lines were only added". Growing exports got that in 20 runs of 20.
- Seen: exit code 1 and "line N: a quoted name must end at its closing quote", in 15 runs of 20. The user
  is sent to mend a line that's good, and the finished file is accepted.

**5. With `--memory 1M`, memory grows faster with the input than README.md says.**

    yes Rose,Oud,Iris | head -c 8000000000 > tmp/long; /usr/bin/time -f %M tmp/main --memory 1M tmp/long

- Right: at most about 53 MB. The first GB alone takes 18 MB, and README.md allows "up to 5 MB for each GB
  of input".
- Seen: 68 MB, or 7 MB for each GB. With `--memory 4M` it took 26 MB, so asking for less took more.

### For the owner to decide
- **One catch-all order can take many GB of temporary space.** In README.md's exports, I renamed one order in
  50 to `guest`, which made one basket of about 129,000 products. The run took 21 s and 11 GB, up from 7 s
  and 0.85 GB. A basket of 65,000 best sellers costs almost nothing, but one of 100,000 took 2.7 GB, and one
  of 150,000 took 16 GB and 40 s. That's within README.md's bytes for each pair, and `--max-basket 1000`
  avoids it. But nothing warns of such a basket, even in `--stats`.
- **An export that's given without the column options is read as baskets,** with exit code 0. Its orders
  and quantities are listed as products, as in `1,Rose,2,4,2,1.250`.
- **Returns count as sales if `--quantity-column` is forgotten,** even when the header has a `qty`.
- **Names that look the same can be two products.** A no-break space after `Rose` isn't trimmed, and `Léa`
  in Latin-1 isn't `Léa` in UTF-8. Their sales are split, with no warning.
- **A file with lone CRs is held whole before it's refused,** since it's one line. The ten million baskets
  took 1.8 GB with `--memory 16M`, from a file or a pipe.
