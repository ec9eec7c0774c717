#!/bin/sh
# Tests the output and exit codes of the built program, $PROGRAM. It runs in an empty folder.
set -eu

# Runs the program, saves what it prints in the files out and err, and checks its exit code.
expect_exit() {
  expected_code=$1
  shift
  code=0
  "$PROGRAM" "$@" > out 2> err || code=$?
  if [ "$code" != "$expected_code" ]; then
    echo "$*: expected exit code $expected_code, but got $code: $(cat err)"
    exit 1
  fi
}

expect_text() {
  grep -qF -- "$2" "$1" || { echo "expected '$2' in $1, but got: $(cat "$1")"; exit 1; }
}

printf 'NIGHT  N AY1 T\nDELIGHT  D IH0 L AY1 T\nAPPLIED  AH0 P L AY1 D\n' > words
expect_exit 0 pack words -o index
expect_text out '3 words'

printf 'T D\n' > families
expect_exit 0 find index night x/ -f families
printf 'perfect\tdelight\tD IH0 L AY1 T\nnear\tapplied\tAH0 P L AY1 D\n' | diff - out
expect_exit 1 find index night /x/

# Either file may be a pipe.
cat words | expect_exit 0 pack /dev/stdin -o piped
cmp index piped
cat index | expect_exit 0 find /dev/stdin night x/
expect_text out delight

# An index that's sent to standard output comes with nothing else.
"$PROGRAM" pack words -o /dev/stdout | cmp index -
for name in /dev/stdout /dev/fd/1; do
  expect_exit 0 pack words -o $name
  cmp index out
done

# A warning changes neither such an index nor the exit code, even if it can't be written.
printf 'INVITE  IH0 N V AY1 T\nDELITE  D IH L AY1 T\n' > slip
expect_exit 0 pack slip -o slip.index
expect_exit 0 pack slip -o /dev/stdout
expect_text err 'line 2: IH '
cmp slip.index out
if [ -e /dev/full ]; then "$PROGRAM" pack slip -o slip.index > out 2> /dev/full; fi

# A download that's piped in may be cut short too.
printf 'SKY  S K AY1\nNIGHT  N AY1' | expect_exit 0 pack /dev/stdin -o /dev/stdout
expect_text err "line 2: there's no line feed"

# The examples in README.md.
examples=$(dirname "$0")/../examples
expect_exit 0 pack "$examples/jingle.dict" -o jingle.index
expect_exit 0 find jingle.index bright x/ -f "$examples/english.families"
test "$(cut -f2 out | paste -sd ' ' -)" = 'delight excite invite polite tonight alike inside'
expect_exit 0 find jingle.index Zippo /x --sounds 'Z IH1 P OW0' -f "$examples/english.families"
test "$(cut -f2 out | paste -sd ' ' -)" = 'hippo ditto veto'
test ! -s err
expect_exit 0 sing jingle.index guarantee e/x/ --end
test "$(cut -f2 out | paste -sd ' ' -)" = 'energy free'
expect_exit 0 find jingle.index bright x/ -f "$examples/english.families" \
  --prefer "$examples/brand.words"
test "$(cut -f2 out | paste -sd ' ' -)" = 'invite tonight delight excite polite inside alike'
test ! -s err

expect_exit 2 pack . -o .
expect_text err "it's a folder"

# A link is another name for the dictionary, so it can't be the index.
ln -s words link
expect_exit 2 pack words -o link
ln words hard
expect_exit 2 pack words -o hard
expect_exit 2 pack link -o words
expect_exit 2 pack /dev/stdin -o words < words
expect_text words NIGHT

# Nor is the dictionary lost if it comes through a pipe.
cp words kept
cat words | expect_exit 2 pack /dev/stdin -o words
cmp words kept

# Output that's lost is trouble like any other.
if [ -e /dev/full ]; then
  for command in 'find index night x/' 'sing index night e/' 'pack words -o index' --help; do
    code=0
    "$PROGRAM" $command > /dev/full 2> err || code=$?
    test $code = 2 || { echo "$command: a full disk gave exit code $code"; exit 1; }
    expect_text err 'rhyme: '
  done
fi

expect_exit 0 --help
expect_text out usage
expect_text out "sing INDEX WORD PATTERN"
