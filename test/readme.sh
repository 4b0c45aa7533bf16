#!/bin/sh
# Runs README.md's first example in a new program, as it's shown and then with panics contained.
set -eu

. test/support/new_program.sh

# Prints one of README.md's blocks, given its language and its number among those.
block() {
  awk -v fence='```'"$1" -v number="$2" \
    '$0 == fence && ++seen == number { on = 1; next } on && /^```/ { exit } on' "$package/README.md"
}

block stet 1 > example.txt
block text 1 > tables.txt
block stet 2 > contained.txt

cp example.txt src/main.stet
stet run src/main.stet > printed.txt
diff -B tables.txt printed.txt

# Runs the example that's on standard input, with one of its actions contained.
run_containing() {
  {
    echo 'import tasks'
    sed "s/work: $1/work: contained/"
    sed "s/read_disk(slice)/$1(slice)/" contained.txt
  } > src/main.stet

  stet run src/main.stet > printed.txt
}

# An action that fails keeps its own reason.
run_containing read_disk < example.txt
diff -B tables.txt printed.txt

# The same way works around an action that can't fail.
run_containing compute < example.txt
diff -B tables.txt printed.txt

# A panic parks just its own vCPU, whether or not the action can fail too.
sed 's/fail Fault { reason: "the disk died" }/panic("a bug")/' example.txt > panics.txt
sed 's/the disk died/the work panicked/' tables.txt > parked.txt

run_containing read_disk < panics.txt
diff -B parked.txt printed.txt

sed 's/ fails Fault//' panics.txt | run_containing read_disk
diff -B parked.txt printed.txt
