#!/bin/sh
# Runs $PROGRAM on 20,000 cards, far more than anyone studies, and then rewords and moves them all.
set -eu

write_notes() {
  awk -v name="$1" -v verb="$2" 'BEGIN {
    for (n = 0; n < 10000; n++) {
      file = name int(n / 100) ".md"
      printf "Service%d %s {{team%d}} from {{port %d}}.\n\n", n, verb, n % 50, n > file
      if (n % 100 == 99) close(file)
    }
  }'
}

write_notes old 'is run by'
[ "$("$PROGRAM" list | wc -l)" -eq 20001 ]
"$PROGRAM" limit 20000
printf '\n3\n\n3\n' | "$PROGRAM" review | grep -F 'Stopped with'
"$PROGRAM" undo | grep -Fx 'Took back "good" for card 3.'
[ "$("$PROGRAM" forecast --days 90 | wc -l)" -eq 92 ]

rm old*.md
write_notes new 'gets looked after by'
"$PROGRAM" show 1 > out 2> errors
grep -Fx 'Cards in the notes: 20000 reworded.' errors
grep -F 'Service0 gets looked after by [...]' out
grep -F '  good' out

# All of 20,000 answers trade places in pairs, as their sentences are reworded.
mkdir .swaps
seq 0 19999 | awk '{ printf "- Host%d is in {{rack%d}}\n", $1, $1 }' > .swaps/a.md
"$PROGRAM" --notes .swaps limit
seq 0 19999 | awk '{ printf "- Host%d is now in {{rack%d}}\n", $1, $1 + 1 - $1 % 2 * 2 }' > .swaps/a.md
"$PROGRAM" --notes .swaps limit 2>&1 | grep -F '20000 restarted with a new answer.'

# A word list's entries all look alike. Replacing a word in them, twice, mustn't make the deck grow.
mkdir .words && cd .words
seq 2000 | sed 's/.*/- The German word for thing& is {{Ding&}}/' > words.md
yes 3 | "$PROGRAM" review > /dev/null
size=$(wc -c < .cards.json)
for word in Our The; do
  sed "s/^- [A-Za-z]*/- $word/" words.md > edited && mv edited words.md
  "$PROGRAM" limit
  [ "$(wc -c < .cards.json)" -lt $((size + 2000)) ]
done

# 10,000 sections have the same prompts and one answer in common. All their headings are renamed,
# and then their ports trade places in pairs.
cd .. && mkdir .hosts && cd .hosts
write_hosts() {
  seq 0 9999 | awk -v name="$1" -v swap="$2" '{
    printf "## %s %d\n- Owner: {{Ann}}\n- Port: {{%d}}\n", name, $1, $1 + swap * (1 - $1 % 2 * 2)
  }' > a.md
}

write_hosts Host 0
"$PROGRAM" limit 2>&1 | grep -F '20000 added.'
write_hosts Server 0
"$PROGRAM" show 19999 2> errors | grep -Fx 'Under:    Server 9999'
[ ! -s errors ]
write_hosts Server 1
"$PROGRAM" limit 2>&1 | grep -Fx 'Cards in the notes: 10000 restarted with a new answer.'

# Each of a list's 1,000 lone items asks with all the others. The list is then turned round.
cd .. && mkdir .steps && cd .steps
{ echo 'Steps:'; seq 1000 | sed 's/.*/- {{step &}}/'; } > a.md
yes 3 | "$PROGRAM" review | grep -F '1 card answered'
{ echo 'Backwards:'; seq 1000 -1 1 | sed 's/.*/- {{step &}}/'; } > a.md
"$PROGRAM" show 1 | grep -F '  good'
"$PROGRAM" review < /dev/null | grep -F 'Nothing to ask today.'

# One lone item in a list of 20,000 facts mustn't put the whole list in each of their cards.
{ echo 'Words:'; echo '- {{lone}}'; seq 20000 | sed 's/.*/- Word& is {{Ding&}}/'; } > a.md
"$PROGRAM" limit
[ "$(wc -c < .cards.json)" -lt 20000000 ]

# A table of 20,000 cells, with few answers among them, has its columns exchanged, and then just
# its answers.
cd .. && mkdir .table && cd .table
write_table() {
  seq 0 9999 | awk -v headers="$1" -v swap="$2" '
    NR == 1 { print "| Service | " headers " |\n|-|-|-|" }
    { printf "| host%d | {{team%d}} | {{team%d}} |\n", $1, $1 % 200 * 2 + swap, $1 % 200 * 2 + 1 - swap }
  ' > a.md
}

write_table 'Owner | Backup' 0
"$PROGRAM" limit 2>&1 | grep -F '20000 added.'
write_table 'Backup | Owner' 1
"$PROGRAM" limit 2>&1 | grep -Fx 'Cards in the notes: 20000 reworded.'
write_table 'Backup | Owner' 0
"$PROGRAM" limit 2>&1 | grep -Fx 'Cards in the notes: 20000 restarted with a new answer.'

# 10,000 sentences each have their two answers swapped, as they're reworded.
cd .. && mkdir .roles && cd .roles
seq 10000 | sed 's/.*/- Host& has the owner {{a&}} and the backup {{b&}}/' > a.md
"$PROGRAM" limit
seq 10000 | sed 's/.*/- Host& now has the owner {{b&}} and the backup {{a&}}./' > a.md
"$PROGRAM" limit 2>&1 | grep -Fx 'Cards in the notes: 20000 added, 20000 gone.'

# 10,000 labels stand directly between lists, and 10,000 questions in one paragraph.
cd .. && mkdir .labels && cd .labels
seq 10000 | awk '{ printf "Host%d:\n- [ ] {{task%d}}\n", $1, $1 }' > a.md
seq 10000 | sed 's/.*/who owns host&? {{Team&}}/' > b.md
"$PROGRAM" list > out
grep -F 'Host10000: > - [ ] [...]' out
grep -E 'b.md:10000 +who owns host10000\? \[\.\.\.\]$' out
sed 's/\[ \]/[x]/' a.md > edited && mv edited a.md
"$PROGRAM" limit 2>&1 | grep -Fx 'Cards in the notes: 10000 reworded.'
