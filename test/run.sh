#!/bin/sh
# Tests the output and exit codes of the built program, $PROGRAM. It runs in an empty folder.
set -eu

# Runs a command, saves what it prints in the files out and err, and checks its exit code.
expect_exit() {
  expected_code=$1
  shift
  code=0
  "$@" > out 2> err || code=$?
  if [ "$code" != "$expected_code" ]; then
    echo "$*: expected exit code $expected_code, but got $code: $(cat err)"
    exit 1
  fi
}

expect_text() {
  grep -qF -- "$2" "$1" || { echo "expected '$2' in $1, but got: $(cat "$1")"; exit 1; }
}

printf 'TY  - JOUR\r\nT1  - A wrapped\r\n  title\r\nER  - \r\n' > in
printf 'TY  - JOUR\nTI  - A wrapped title\nER  - \n\n' > expected
expect_exit 0 "$PROGRAM" in
diff expected out

# The example in README.md.
examples=$(dirname "$0")/../examples
expect_exit 0 "$PROGRAM" "$examples/pubmed.nbib" "$examples/scopus.ris" "$examples/wos.txt" \
  -o merged.ris --log log.csv
sed -n '/^    Search  /,/^    2 kept records/s/^\(    \)\{0,1\}//p' "$examples/../README.md" | diff - out
diff "$examples/merged.ris" merged.ris

# A line break in a search's name can't add a field. Its mark shows it as the tables do.
name=$(printf 'a\nDO  - x')
cp in "$name"
expect_exit 0 "$PROGRAM" "$name" --mark-searches
expect_text err '1 a\x0aDO  - x '
printf 'TY  - JOUR\nTI  - A wrapped title\nDB  - Search: a\\x0aDO  - x\nER  - \n\n' | diff - out

# A search may come through a pipe.
cat in | expect_exit 0 "$PROGRAM" /dev/stdin
diff expected out

# An export isn't overwritten by way of a link, or when it's standard input.
cp in original
mkdir batches
ln -s in link
ln -s ../in batches/link
expect_exit 2 "$PROGRAM" in -o link
expect_exit 2 "$PROGRAM" link --log in
expect_exit 2 "$PROGRAM" batches -o in
expect_exit 2 "$PROGRAM" /dev/stdin -o in < in
cmp original in

# A link counts as the file that it leads to, even before that exists.
ln -s new.ris to_new
expect_exit 2 "$PROGRAM" in -o new.ris --log to_new
expect_exit 2 "$PROGRAM" in -o to_new --log new.ris
mkdir search
cp in search
ln -s search/new.ris into_search
expect_exit 2 "$PROGRAM" search -o into_search
expect_exit 2 "$PROGRAM" search --log into_search
expect_exit 2 "$PROGRAM" search --pairs into_search
expect_exit 2 "$PROGRAM" in --log new.ris --pairs to_new
expect_exit 0 "$PROGRAM" in -o to_new
diff expected new.ris

# Nor are verdicts overwritten by way of a link, or when they're standard input.
cat in in > twice
printf 'verdict,source,other source\ndifferent,twice:1,twice:5\n' | tee verdicts > original
ln -s verdicts to_verdicts
for option in -o --log --pairs; do
  expect_exit 2 "$PROGRAM" twice $option to_verdicts
  expect_exit 2 "$PROGRAM" twice --verdicts to_verdicts $option verdicts
  expect_exit 2 "$PROGRAM" twice --verdicts /dev/stdin $option verdicts < verdicts
done
cmp original verdicts

# Verdicts may come through a pipe, and the pairs may go into one, which isn't read first.
cat verdicts | "$PROGRAM" twice --verdicts /dev/stdin -o both.ris --pairs /dev/stdout | cat > out
expect_text out 'verdict,source,other source'
expect_text out 'Verdicts: 0 same, 1 different'
cat expected expected | diff - both.ris

expect_exit 1 "$PROGRAM" log.csv
expect_text err "isn't a RIS"

expect_exit 2 "$PROGRAM" missing
expect_text err 'no such file or folder'

expect_exit 0 "$PROGRAM" --help
expect_text out usage
