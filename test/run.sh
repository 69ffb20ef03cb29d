#!/bin/sh
# Studies with the built program, $PROGRAM, in an empty folder.
set -eu

# A time zone in which it's about noon, so that the day can't end during the test.
TZ="TEST$(($(date -u +%k) - 12))"
export TZ

expect_count() {
  found=$(grep -cF -- "$2" "$1" || true)
  [ "$found" = "$3" ] || { echo "expected '$2' $3 times in $1, but got: $(cat "$1")"; exit 1; }
}

mkdir notes
echo 'We run {{Go}} on {{Linux}}.' > notes/stack.md
for n in $(seq 30); do echo "- Room$n seats {{$n}}"; done > notes/z.txt
mkfifo notes/pipe.md
before=$(cat notes/stack.md notes/z.txt | cksum)

# Six sessions at once share one limit, and one blank of the sentence.
for session in 1 2 3 4 5 6; do
  yes 3 | "$PROGRAM" --notes notes review > "session$session" 2> "errors$session" &
done
wait
cat session? > out
expect_count out 'Next on' 10
expect_count out 'Answer: Linux' 0
expect_count errors1 'pipe.md: skipped' 1
[ "$(cat notes/stack.md notes/z.txt | cksum)" = "$before" ]

# Twelve undos at once take back those ten grades, each once, and the cards are asked again.
for run in $(seq 12); do "$PROGRAM" undo --notes notes > "undo$run" 2>&1 & done
wait
cat undo* > out
expect_count out 'nothing to undo' 2
grep -F 'Took back "good" for card' out | sort -u > distinct
expect_count distinct 'Took back' 10
yes 3 | "$PROGRAM" --notes notes review > out
expect_count out 'Next on' 10
expect_count out 'Answer: Linux' 0

# The card is followed to its new file and wording, and restarts with a new answer.
cd notes
rm stack.md
echo 'Our services run {{Go}} under {{Linux}}.' > moved.md
"$PROGRAM" show 1 > ../out
expect_count ../out 'moved.md:1' 1
expect_count ../out '  good' 2
expect_count ../out '  taken back' 1
echo 'Our services run {{Rust}} under {{Linux}}.' > moved.md
"$PROGRAM" show 1 > ../out
expect_count ../out 'Due:      new' 1
"$PROGRAM" review < /dev/null > ../out
expect_count ../out 'Nothing to ask today.' 1

# A link out of the current folder gets one line of advice, and none from the runtime.
mkdir ../desk && cd ../desk
ln -s ../notes notes
status=0
"$PROGRAM" list --notes notes > ../out 2>&1 || status=$?
[ "$status" -eq 1 ] && [ "$(wc -l < ../out)" -eq 1 ] || { cat ../out; exit 1; }
expect_count ../out "to $(cd notes && pwd -P). Name that folder with --notes" 1

# The real folder can be named from anywhere, even from one that's gone.
real=$(cd notes && pwd -P)
rm notes && rmdir ../desk
"$PROGRAM" limit --notes "$real" | grep -F 'New cards a day'
