#!/bin/sh
# Builds README.md's first example in a new program, with panics contained as README.md says.
set -eu

. test/support/new_program.sh

# Prints README.md's first block in a language.
block() {
  awk -v fence='```'"$1" '$0 == fence { on = 1; next } on && /^```/ { exit } on' "$package/README.md"
}

block stet > example.txt
block text > tables.txt
way=$(grep -o '`tasks\.isolated([^`]*`' "$package/README.md" | tr -d '`')

# Runs the example that's on standard input, with one of its actions contained.
run_containing() {
  {
    echo 'import tasks'
    sed "s/work: $1/work: contained/"
    echo 'fn contained(slice: TimeSlice) -> Outcome fails Fault {'
    echo "  $way" | sed "s/work(slice)/$1(slice)/"
    echo '}'
  } > src/main.stet

  stet run src/main.stet > printed.txt
}

# An action that fails keeps its own reason.
run_containing read_disk < example.txt
diff -B tables.txt printed.txt

# The same way works around an action that can't fail.
run_containing compute < example.txt
diff -B tables.txt printed.txt

# A panic parks just its own vCPU, whether or not the action can fail too.
sed 's/fail Fault { reason: "the disk died" }/panic("a bug")/' example.txt > panics.txt
sed 's/the disk died/the work panicked/' tables.txt > parked.txt

run_containing read_disk < panics.txt
diff -B parked.txt printed.txt

sed 's/ fails Fault//' panics.txt | run_containing read_disk
diff -B parked.txt printed.txt
