# cards

Turns the phrases and questions that you mark in your study notes into review cards, and asks each at gaps that grow as you learn it. Your notes stay ordinary text, with no ids in them, and you can go on editing them.

## Try it
Build it with `stet build`, and put tmp/main on your PATH as `cards`. Then, in an empty folder:

```sh
cat > team.md <<'END'
We deploy on {{Tuesday}}, after the {{release captain}} signs off.

Q: How do I roll back?
A: Run make rollback.
END
cards review
cards forecast
```

| Command | What it does |
|-|-|
| `cards review` | Asks today's cards. Enter shows the answer, and you grade yourself: 1 again, 2 hard, 3 good or 4 easy. `q` stops, and each answer is saved as you give it. |
| `cards review --all` | The same, but asks all overdue cards today, and those that a backlog put off to later days. Any that you don't answer keep their days. |
| `cards undo` | Takes back the last grade that you gave today, in any session. Run it again for the one before. |
| `cards forecast --days 30` | Shows the workload for the coming days, 14 by default. |
| `cards list` | Lists the cards with their ids, and when each is due. |
| `cards show 1` | Shows a card, its answer and its history. |
| `cards resume 1` | Brings back a suspended card. |
| `cards limit 5` | Sets the daily limit on new cards, which starts at 10. With no number, shows it. |

Each command reads the .md, .markdown and .txt files in and below the current folder, or the one that `--notes FOLDER` names. All of them are read as Markdown, the .txt files too. Your progress is kept there in `.cards.json`, so leave that out of a repository that you share. A command tells you when it starts a deck. It refuses to if a folder above or below has one, and says which folder to name with `--notes`. It does the same if `--notes` names a link that leads out of the current folder, since it may not write through one.

## Marking notes
- **A blank** is a `{{phrase}}` in a sentence. Each is a card, which shows the rest of the sentence. A table's row counts as one sentence. Braces in `code` or in a fenced block aren't blanks.
- **A question** is a line that starts with `Q:`, and then one that starts with `A:`. The answer runs to the next empty line, and may hold a list or a fenced block. If it's still empty or ends in a colon, it goes on past empty lines to take in such a list or block, and that list may have empty lines between its items.

## Context
Each card is shown with what it stands under: its headings, the sentence that leads up to its list with a colon or a question mark, the items that it's nested in, and its column's header. That sentence may stand directly below another list, if it's on one line and isn't indented under the item above.

```markdown
# Releases
To release:
1. {{Tag}}
2. Press {{Go}}
```

`review` and `show` give the whole context, here "Under: Releases > To release:", and `list` gives its last part. A context shows `___` for any blank or answer in it, and wherever it has the card's own answer.

**A lone blank,** with no sentence around it, gets a card if it has a context, and otherwise a warning. If it's a whole item, as {{Tag}} is, it's asked with the other items of its list. A checklist's box, `[ ]`, `[x]` or `[X]`, doesn't count as a sentence. It's shown as it's written, and ticking it keeps every history.

## What happens to a card
- "Again" brings it back tomorrow. The other grades lengthen its gap, and the prompt shows by how much.
- Five misses suspend it. They're forgiven whenever its gap reaches 21 days.
- Undo its grade, and it gets back its gap, ease and misses, and is due today, or is new again. The next `review` asks it, as far as the daily rules allow, and `show` lists the grade with "taken back" below it. `undo` passes over a card that you've resumed or restarted since, and can't reach an earlier day.
- Move it, reword it, rename its heading, or cut it today and paste it next week, and it keeps its history. So do a list's items when you add, cut or reorder the others, and a table's cells when you reorder its columns, headers and all.
- Change its answer, and it starts again. If you move it in the same edit, to another file or out of a context that stays in the file, it's a new card.
- Swap two cards' answers, between prompts, between contexts or within a sentence, and both start again, even if you reword them too. Turning a sentence round, or reordering blanks that are just listed, keeps their histories.
- Copy it to another context, and the copy is a card of its own. If you delete the original before you've answered the copy, the copy takes its history. A grade that you've undone still counts as an answer here.
- Two blanks from one sentence, or from one list with a lone item, are never asked on the same day. Sentences with the same words count as one.
- More than 10 overdue cards are spread over up to 7 days, starting with those closest to being forgotten.

## Limits
Your notes hold no ids, so the text can't always settle which card is meant.
- **A prompt that's taken over within one file.** If you reword or cut "Port: {{80}}" and add "Port: {{22}}" in its context, or anywhere in its file once that context is gone, it reads as a changed answer, and the card restarts. Running any command between the two edits keeps its history, unless it's the only card with that prompt and is still cut.
- **A context that's taken over.** A card's own place comes first. If "Port: {{80}}" goes elsewhere in the edit that puts another port under its heading, its card stays and restarts. That's so when you renumber "Week 1" and "Week 2", or exchange their names, and they have prompts in common. Rename one at a time to a name that's free, and run any command between.
- **Renaming and swapping at once.** If two headings get names with none of their old words, as their answers are swapped, each history follows its answer. If a sentence has several blanks, renaming its heading in the edit that swaps one of them may restart the others.
- **The same prompt and answer in several contexts.** If those are all renamed or moved at once, each card goes where its neighbors went, or else by its file and the words of its context, or else in the order of the notes. Cutting one counts as deleting it, so another that you haven't answered takes its history, and it's new when you paste it back. One that's renamed to the context of another that you answered and deleted gets that one's history.
- **Lone items.** One with the same answer in any list counts as a move or a copy. One that takes another's place in a list is a changed answer.
- **Copies that are reworded at different times.** A sentence that's in two files, in one context, loses its history if you reword one copy before a command and the other after. Reword them together.
- **Answers that cross.** Two facts that are each reworded to look like the other read as a swap, and both start again. If three answers go round and are reworded, or two sentences or lists swap all of their blanks, each history may follow its answer to another fact.
- **A sentence whose blanks change order.** The words beside each blank say whether the answers were swapped. Where they can't, each history follows its answer, as it does from "{{Ann}} reports to {{Bob}}" to "{{Bob}} manages {{Ann}}", and also to "{{Ann}} manages {{Bob}}". Grammar isn't read, so going from "{{Ann}} approved {{Bob}}" to "{{Bob}} was approved by {{Ann}}" counts as a swap. Blanks with only a comma, "and" or "or" between them count as listed, so exchanging them restarts neither.
- **Facts with one answer and nearly the same words,** as with "allowed on {{Friday}}" and "not allowed on {{Friday}}", may be taken for each other when they're reworded or pasted back.

Nor can it always settle where a sentence ends. These are cut in two, so their blanks can share a day:
- **Short lines with no stop.** They look like separate facts. End the sentence with a stop, or indent its later lines.
- **An uncommon abbreviation** before a capital, as in "Bldg. A", or at the end of a line.

## What's proved, and what's tested
The proofs are about one deck. They start from the marks that were found in the notes and the deck that was read from disk, and end at the deck that's handed over to be saved. A mark is a blank or a question, and its prompt is the text that it's asked with. Siblings are blanks from one sentence, or from one list with a lone item.

After an edit, the program has to judge which card each changed mark belongs to, and which sentences are the ones that were asked today. Except where a rule below says so, those judgments are only tested.

**Proved**
- **Every mark has exactly one card,** and every card that counts as in the notes has a mark. Marks with the same prompt, answer and context share a card.
- **Moving a card keeps its history and schedule,** as long as its prompt, answer and context stay the same, letter for letter. This needs a deck in which no two cards have all three the same. The program never makes two, but doesn't check a `.cards.json` that was edited by hand.
- **So does renaming its heading, or moving it to another context,** if its prompt and answer stay the same and no other card or mark has that prompt. That isn't proved for a lone item, or for a sentence with several blanks that goes to a context that some card already has.
- Both of those rules leave out a copy that you haven't answered, in an edit that may have deleted its answered original. A copy has the same prompt and answer, spacing aside, and any two lone blanks count as having the same prompt.
- **A card that's matched with another answer starts again,** and one that's matched with the same answer keeps its schedule. Telling a changed answer from one that's just spaced differently is only tested. A mark that's matched with no card gets a new one. An answered card that's matched with no mark is kept as it was.
- **Siblings aren't asked on one day.** Once a card is asked, the cards that are then its siblings are refused for that date, through any edits, answers, undos and other questions. That leaves out one that had already been shown that day, before an edit joined the two. That an edit which gives a sibling a new card doesn't free it is only tested.
- **A day has no more new cards than its limit,** or than the highest limit if you change it that day. No edit or undo gives a place back.
- **Those two daily rules hold even if the date goes back,** to any of the last seven dates of study.
- **No card is left out without a reason.** A new or due card is in the day's queue, unless its sentence or list counts as asked that day, a sibling goes first, or it's new and the limit is used up. Among siblings, reviews go before new cards, and the one seen longest ago goes first. Whatever the clock once said, a scheduled card is never further off than its gap and a day, or a week.
- **An answer is recorded** if the card's answer and history are as they were when it was shown. It goes into that card's history, sets its schedule and changes no other card. No operation on the deck takes anything out of a history.
- **An undo** takes back the last grade in today's record that's still the last thing to have happened to its card, and changes nothing if there's none. Every answer goes into that record. The card gets back its gap, ease and misses, and is due today or new again. No other card changes. If the edit after a grade restarts its card, the next undo leaves that card new.
- **Undoing a grade and giving another** leaves the schedule that the card would have had with that one first, whatever was done that day between the grade and the undo, if it added nothing to the card's history.
- **A card that's asked, graded and undone straight away is back in that day's queue,** even if the limit on new cards has been used up or lowered. With an edit or other questions in between, that's only tested.
- **A session** shows a card only after the deck has let it in and a save has succeeded. It confirms an answer only after the deck has taken that grade for that card and a save has succeeded.
- **Gaps.** "Again" makes the gap one day and counts a miss. Any other grade lengthens it, up to ten years, and a better grade never gives a shorter gap. A card is suspended exactly at its fifth miss, and isn't asked until it's resumed, that miss is undone or its answer changes. Misses are forgiven at a gap of 21 days, or by resuming.
- **Spreading a backlog** gives every overdue card a day in the coming week, and changes nothing else about any card.
- **Catching up.** Neither an answer nor a backlog makes a card due before its gap ends. Whichever day it was given, such a card is waiting for `review --all` from the end of its gap, and not before. That leaves out a card that was just resumed or undone, or answered under a clock that was more than a day ahead. The rules above on siblings, new cards and the queue hold for `--all` too.

The compiler also checks that the only call that can change a file is the one that saves the deck.

**Only tested**
- Finding sentences and marks, including which blanks share a sentence or a list and where an answer ends, and that wrapping or indenting a note leaves its cards alone.
- That a blank is asked with its own question, row, label or checklist, and never another card's.
- Finding contexts, and that a context never shows its card's own answer or fills in a blank.
- All other moves and renames, such as those of "Port: [...]" under several headings, and of a list's lone items. That a copy takes its deleted original's history, and that a deck from an earlier release keeps its cards where the notes are now read differently.
- That reordering a table's columns, turning a sentence round or ticking a box keeps every history, and that answers which trade places in a row or a sentence start again.
- Which card a reworded mark or a changed answer belongs to, and so that rewording keeps a card's history, that a card only restarts in its own file and context, and that swapped answers restart. The same goes for knowing an edited sentence or list when none of its cards is left, and for not taking other sentences for it. These are judgments (NOTES.md), and are tested against a simulated learner who makes several edits at once, to facts that share words or whole prompts, and another who edits headings and lists.
- That the deck is saved and read back whole, and so that the rules hold across sessions that overlap, crashes and power cuts. Which date it is.
- That `undo` reaches the deck, and names the grade once it's saved.
- That `review --all` reaches the deck as a catching-up session, and moves no card that you don't answer.
- That a session goes on until the queue is empty, which grade each key gives, how a backlog is divided among the days, the exact gaps, the forecast and all that's printed.
- That no second deck is started for the same notes, even by two commands at once, and that a link out of the current folder is refused.
- That the saved file is `.cards.json`, so that the notes are never written to.

With 20,000 cards, a command or an answer takes about 0.2 seconds. Rewording thousands of cards that share one answer is slow, once: 6,000 take about 7 seconds and 1.4 GB. Each lone item is saved with its whole list, so a list of 1,000 adds 13 MB to the deck and 0.2 seconds to a command, and one of 2,000 four times that.
