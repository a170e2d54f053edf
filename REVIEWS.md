# Reviews

## 2027-01-08, at 37d24f9
There are three bugs, and the first gives a wrong report. I found no fault in counting pairs or in
`--max-basket`.

### What I tried
- 64,000 small inputs with odd quotes, blanks, CRs, byte-order marks and returns, with each separator.
  Every report and refusal agreed with a model of my own.
- 1,800 larger runs against that model, as baskets and as shuffled exports, from files and pipes. They
  had up to 300,000 products, totals around 65,536, and different boundaries, memory, cores and limits.
- The ten million baskets of bench/load.sh against a second model, with and without `--max-basket 40`,
  from `--dense 0` to `--dense 67000`, and with `--memory` from 1M to 10G. All were identical.
- 15,000 products that all tie, a product with three million companions, an order of three million
  rows, 10,000 files, and huge lines and names. None took over 15 seconds.
- The edges of the options, links, named pipes, the report as input, input that's cut short, added to or
  replaced during a run, a full output, and limits on the size and the number of open files.

### Bugs
**1. Exports that are joined with `cat` get a wrong report, with no warning.**

    printf 'order,product\n1,Rose\n1,Oud\n' > tmp/01.csv
    printf 'order,product\n2,Rose\n2,Oud\n' > tmp/02.csv
    cat tmp/01.csv tmp/02.csv | tmp/main --order-column order --product-column product -m 1 --stats

- Right: two baskets, two products and `Oud,Rose,2,2,2,1.000`, as when the files are named. NOTES.md says
  that "exports can be joined with `cat`, if each ends its last line". That line is older than
  `--order-column`, but README.md also offers standard input for exports, and gives no warning. A refusal
  would do too, if those said so.
- Seen: `baskets: 3`, `products: 3` and `Oud,Rose,2,2,2,1.500`, with exit code 0.

One basket too many hardly shows among millions. It's much worse if the columns move, as they may between
files. With `product,order\nRose,3\nOud,3\nRose,4\nOud,4\n` as the second file, the right line is
`Oud,Rose,3,3,3,1.000`. It printed `Oud,Rose,1,1,1,4.000` and `3,4,2,2,2,2.000`, so that file's sales were
lost and its orders were listed as products. With `--quantity-column`, joined exports are refused for a bad
quantity.

**2. Running out of open files leaves temporary files behind.** This is minor, since it takes a very low limit.

    mkdir tmp/scratch; printf 'Rose,Oud\n' > tmp/basket
    (ulimit -n 7; TMPDIR=$PWD/tmp/scratch tmp/main -m 1 tmp/basket); ls -l tmp/scratch

- Right: exit code 3 and an empty folder. Rule 6 and README.md make an exception only for a kill or Ctrl-C.
- Seen: exit code 3, and an empty file named `tmp-…` was left. On three million baskets and four cores,
  20 runs with `ulimit -n 20` left 35 files. With a limit of 32, they succeeded and left none.

**3. A long line of short names takes more memory than README.md says.** This is minor too.

    python3 -c "print('a,b,' * 5000000)" > tmp/long; tmp/main --memory 1M tmp/long

- Right: about 200 MB at most on one core. The line has 20 MB, and README.md allows "up to ten times the
  longest line on each core".
- Seen: 380 MB on one core, or 19 times. Names of two digits took 13 times, and of three digits 10.

### For the owner to decide
These look deliberate, but each gave a misleading report or a risky one, with exit code 0 and no warning.
- **An export that's given twice undoes its returns.** If 01.csv sells a Rose and 02.csv returns it,
  `01.csv 01.csv 02.csv` counts it as sold. Two patterns that overlap are enough.
- **Two stray quotes in notes hide the rows between them.** With the note `"Happy birthday` on one row and
  `ribbon 12"` three rows later, those three rows were taken for part of the note. It's valid CSV, but
  a shop that doesn't quote its notes could write it.
- **A last line needn't end.** An export that was cut short at `2,Ou` listed the product `Ou`. Joining
  the baskets `Rose,Oud` with no LF to `Iris,Musk` listed `OudIris`.
- **A wrong separator can go unnoticed.** `Oud, Intense;Rose` listed `Oud` with `Intense;Rose`.
- **A change that keeps a file's size and time isn't noticed.** A pair was in no basket before such a change
  and in 2,000 after it, and the report said 1,000.
- **Names are printed as they came,** so a spreadsheet may take one such as `=1+1` for a formula.
