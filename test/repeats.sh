#!/bin/bash
# Gives the built program an export twice, in the ways that only a real system has. Each run has to
# give the report of 01.csv and 02.csv, where a Rose is sold and then returned.
. "$(dirname "$0")/helpers.sh"

printf 'order,product,qty\n1,Rose,1\n1,Oud,1\n2,Iris,1\n2,Oud,1\n3,Musk,1\n' > 01.csv
printf 'order,product,qty\n1,Rose,-1\n' > 02.csv
cat > expected <<END
product,companion,together,product_baskets,companion_baskets,lift
Oud,Iris,1,2,1,1.500
Iris,Oud,1,1,2,1.500
END

# The time limit is for a named pipe, which would wait for another writer if it were read again.
expect_report() {
  echo "$*"
  timeout 60 "$PROGRAM" $columns -m 1 "$@" > found
  cmp expected found
}

ln 01.csv hard
ln -s 01.csv soft
expect_report soft hard "$PWD/01.csv" 02.csv 01.csv
expect_report - 01.csv 02.csv < 01.csv
expect_report soft - - 02.csv < hard
expect_report - /dev/stdin /dev/fd/3 02.csv < 01.csv 3< 01.csv
cat 01.csv | expect_report - 02.csv - /dev/stdin

# Standard input that's open for writing too is read as a pipe is.
expect_report - 01.csv 02.csv <> 01.csv
expect_report 01.csv - 02.csv <> 01.csv

mkfifo pipe
timeout 60 cp 01.csv pipe &
expect_report pipe ./pipe 02.csv
timeout 60 cp 01.csv pipe &
expect_report - pipe 02.csv < pipe

# Two pipes aren't the same export, so README.md's way of giving compressed ones works.
for file in 01.csv 02.csv; do gzip < $file > $file.gz; done
expect_report <(gzip -dc 01.csv.gz) <(gzip -dc 02.csv.gz)

# Runs a command once the program has opened the pipe, and holds the program up until it's done.
meanwhile() { timeout 60 sh -c "exec > pipe; $1" & }

# A file that has been read is replaced before it comes again.
meanwhile 'cp 01.csv new; mv new 01.csv'
expect_report 01.csv pipe ./01.csv 02.csv

# A new file may get the inode of one that has been read and removed.
cp 01.csv early
meanwhile 'rm early; cp 02.csv late'
expect_report early pipe late

# A file is made after the run has begun.
meanwhile 'cp 01.csv later'
expect_report pipe later ./later 02.csv
wait
