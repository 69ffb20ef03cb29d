# cards

`cards` helps you remember what's in your study notes. You mark the phrases and questions that matter, and it turns each into a review card. Every day it asks the cards that are due, and the better you know one, the longer it waits before asking again. Your notes stay ordinary text, and you can go on editing them.

## Try it
Build the program in this folder, and then study two notes in a new one:

```sh
stet build
alias cards="'$PWD/tmp/main'"
cd "$(mktemp -d)"

cat > team.md <<'END'
# Releases
We deploy on {{Tuesday}}, after the {{release captain}} signs off.

Q: How do I roll back?
A: Run make rollback.
END

cards review
```

It tells you that it has started a deck of three cards, and asks the first:

```text
[2 left] team.md:2 (new)
Under: Releases
We deploy on [...], after the release captain signs off.
Enter shows the answer, q stops:
```

Think of the answer, press Enter to see it, and grade yourself:

```text
Answer: Tuesday
1 again (1d), 2 hard (1d), 3 good (2d), 4 easy (4d):
```

Type a number from 1 to 4. Beside each is how many days the card will then wait. Each grade is saved as you give it, so you can stop with `q` at any time. Only two of the three cards are asked today, because one blank in a sentence would give away the other.

## Studying
Run `cards review` once a day in your folder of notes.

| Command | What it does |
|-|-|
| `cards review` | Asks today's cards. |
| `cards review --all` | Also asks the rest of a backlog. Cards that you don't answer keep their days. |
| `cards undo` | Takes back today's last grade, so that the card is asked again. Repeat it for the one before. |
| `cards forecast --days 30` | Shows the workload for the coming days, which are 14 by default. |
| `cards list` | Lists the cards with their ids, and when each is due. |
| `cards show 1` | Shows a card, its answer and its history. |
| `cards resume 1` | Brings back a suspended card. |
| `cards limit 5` | Sets how many new cards a day may have, which is 10 at first. With no number, it shows the limit. |

"Again" brings a card back tomorrow, and counts as a miss. The other grades lengthen the gap until its next review. Five misses suspend a card, but they're forgiven whenever its gap reaches 21 days. If more than 10 cards are overdue, as after a vacation, they're spread over up to 7 days, starting with those closest to being forgotten.

Each command reads the .md, .markdown and .txt files in and below the current folder, or the one that you name with `--notes FOLDER`, all as Markdown. Your progress is saved there in `.cards.json`, so leave that file out of a repository that you share.

## Writing notes
- **A blank** is a `{{phrase}}`. Its card shows the rest of its sentence, or of its row in a table. To write braces that aren't a blank, put them in `code` or a fenced block.
- **A question** is a line that starts with `Q:`, followed by one that starts with `A:`. The answer runs to the next empty line, and may have a list or a fenced block below its first line.
- **A card's context** is shown with it. That's its headings, the sentence that leads up to its list with a colon or a question mark, the items that it's nested in and its column's header.
- **A lone blank** has no sentence around it, so it needs a context, and gets a warning if it has none. If it's a whole list item, as in `1. {{Tag}}` or `- [ ] {{Tag}}`, it's asked with the rest of its list, and that list gives one card a day.

## Editing notes
The notes hold no ids, so after an edit the program judges from the text which card is which. Apart from the limits below, it does this:
- A card keeps its history when you move it, reword it, rename its heading, or cut it and paste it next week. So it does when you reorder a list or a table's columns, turn a sentence round or tick a box.
- A card starts again when you change its answer. If you swap two answers, both cards do.
- A copy under another heading is a card of its own. If you delete the original before you've answered the copy, the copy takes its history.

To be safest, make one kind of change at a time, and run any command in between.

## Limits
**Some notes are misread.**
- A file's name isn't context, so the same sentence under the same headings in two files is one card.
- `**Q:**` is passed over with no warning. Write a plain `Q:`.
- A fence that opens on an `A:` line makes the answer swallow what follows. Open it on the next line.
- Indented backticks inside a fenced block close it, so braces after them can become a card.
- Text directly after an answer's fenced block is joined to the block's last line, and a nested list in an answer is shown flat.
- A blank with nested braces, such as `{{e^{x^{2}} + 1}}`, is cut short at the first `}}`.
- A line that ends in a colon joins the short, separate facts above it into one sentence.
- A sentence is cut in two at an uncommon abbreviation, as in "Bldg. A", or if it's on short lines with no stop. Its blanks can then share a day.

**Some edits are misjudged.**
- A swap can be missed if a question after the blank moves or goes in the same edit. Under the headers A, B and Q, change `| {{Ann}} | {{Bob}} | Who signs? |` to `| Who signs? | {{Bob}} | {{Ann}} |` under Q, A and B. Ann keeps her schedule, though both cards should restart. She also keeps it from "{{Ann}} reports to {{Bob}}, right?" to "{{Bob}} reports to {{Ann}}".
- While a file can't be read, a copy of one of its cards that you write elsewhere can take that card's history.
- If you cut or reword "Port: {{80}}" and add "Port: {{22}}" in its place, that reads as a changed answer, and the card restarts. Renumbering "Week 1" and "Week 2" does the same to any cards that they word alike.
- Grammar isn't read. Going from "{{Ann}} approved {{Bob}}" to "{{Bob}} was approved by {{Ann}}" counts as a swap, and "allowed on {{Friday}}" may be taken for "not allowed on {{Friday}}".
- Copies that are reworded at different times, and several renames or swaps at once, can lose or cross histories. [NOTES.md](NOTES.md) has the exact rules.

**Some commands fall short.**
- An undone card isn't asked again that day if you've moved an unasked item into its list, from another list that was asked from.
- `--notes folder/.` can fail as an invalid path, and a chain of links can still get "access is denied". Name the real folder plainly.
- With 20,000 cards, a command takes about 0.2 seconds. But rewording 6,000 cards that share one answer takes about 7 seconds and 1.4 GB, once. A list of 1,000 lone blanks adds 13 MB to the deck and 0.2 seconds to a command, and one of 2,000 adds four times that.

## What's proved
These rules are proved for any deck. The proofs start once the notes and the deck have been read, and end when the deck is handed over to be saved.

- **Each blank or question that's found has exactly one card.** Those with the same wording, answer and context share it.
- **Moving a card keeps its history and schedule,** if its wording, answer and context stay exactly the same. So does changing just its context, if no other card or note has that wording. Neither proof covers an unanswered copy whose original may have been deleted. The first assumes that nobody has put duplicates in `.cards.json` by hand. The second leaves out lone list items, and a sentence with several blanks that goes to a context that already has a card.
- **A card starts again if it's matched with another answer,** and keeps its schedule if it's matched with the same one. An answered card that's matched with nothing is kept. The matching is only tested, and so is telling a new answer from new spacing.
- **Once a card is asked, the others from its sentence, or from its list with a lone blank, are refused that day,** whatever you then edit, answer or undo. That leaves out a card that was already shown that day. If an edit gives one of those blanks a new card, holding that back is only tested.
- **A day has no more new cards than its limit,** or than the highest limit that it has had. This rule and the one above hold for `review --all` too, and when the clock goes back to any of the last seven dates of study.
- **A new or due card is in the day's queue,** unless its sentence or list counts as asked that day, another card from it goes first, or it's new and the limit is used up. Within a sentence or list, reviews go before new cards, and the one seen longest ago goes first. Whatever the clock once said, no scheduled card is further off than its gap and a day, or a week.
- **A grade is recorded** if the card's answer and history haven't changed since it was shown, and it changes no other card. Nothing is ever taken out of a history. A session saves before it shows a card, and before it confirms a grade.
- **"Again" makes the gap one day, and any other grade lengthens it,** up to ten years. A better grade never gives a shorter gap. A card is suspended exactly at its fifth miss, and isn't asked while it's suspended. Resuming it, or a gap of 21 days, forgives its misses.
- **An undo takes back today's last grade that's still the last thing to have happened to its card,** and changes no other card. Grading the card again gives the schedule that it would have had with that grade first. If the edit after a grade restarts its card, the next undo leaves that card new. A card that's asked, graded and undone straight away is back in the day's queue.
- **Spreading a backlog gives each overdue card a day in the coming week,** and changes nothing else. `review --all` has a card waiting from the end of its gap and not before, unless it was just resumed or undone, or was answered under a clock that was more than a day ahead.

The compiler also checks that the only call that can change a file is the one that saves the deck.

## What's only tested
The limits above are the known exceptions to these.
- Reading the notes is tested. That covers finding sentences, blanks, questions and contexts, and hiding a card's answer in its context.
- Judging an edit is tested, beyond the plain moves above. That covers rewordings, new answers, swaps, copies, and knowing an edited sentence that was asked today. Two simulated learners edit their notes and study at random.
- Saving is tested, with sessions that overlap, crashes, power cuts and decks from every earlier release. So is refusing a second deck or a link, and that the file which is saved is `.cards.json` and never a note.
- The commands are tested. That covers which date it is, what each key and option does, the exact gaps, how a backlog is divided, the forecast and all that's printed.
