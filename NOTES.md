# Notes

These are the rules that the program is held to. "Limits" in README.md lists the known cases in which it falls short of them, and those are exceptions to every line here.

## Rules that always hold
1. I'm never asked two blanks from one sentence, or from one list with a lone blank, on the same day, in any kind of session and even if I edit it between sessions.
2. I never get more new cards in a day than my limit, however many sessions of any kind I run, even at once.
3. Moving, rewording or rearranging the same facts, or renaming their headings, keeps their histories and their schedules, as far as the text shows which is which.
4. Changing a card's answer restarts it, as far as the text shows that it has changed.
5. An answer that I gave is never lost, even if I take it back, and my notes are never written to.
6. Remembering a card never shortens its gap, and forgetting it brings it back tomorrow, unless it keeps failing and is suspended.
7. After a vacation, my backlog is spread over several days, and none of it is dropped.
8. No command starts a second deck for notes that already have one.
9. `review --all` never asks a card before its own gap has ended, unless I've resumed it, undone its grade or answered it under a clock that was ahead.
10. A card is asked with its own question, row or label, never another card's. Its context never shows its own answer, and never fills in a blank.
11. An undo changes no other card's schedule. Giving another grade after it leaves the card with the schedule that it would have had if I'd given that one first.

## Other rules
### Decks
- A command says when it starts a deck. It refuses to if a folder above or below has one, whoever owns it, and gives that folder's full path to name with `--notes`. A hidden or linked folder between the two keeps them apart, and a folder that `--notes` reaches through a link is judged by where it really is.
- Of two commands that would start such decks at once, one is refused, unless the disk has no locks.
- Decks that already share notes go on, each with its own history and daily rules. The outer one warns of the inner.
- `--notes` doesn't follow a link that leads out of the current folder. The command refuses and names the real folder, though a chain of links may just be denied.
- A damaged `.cards.json` stops every command, and is never overwritten. Failures exit with 1, and a wrong command line with 2.

### Reading notes
- Hidden files and folders, and linked folders, are passed over. A notes file that's a link, can't be read or isn't UTF-8, and a malformed mark, get a warning on standard error, and the command goes on.
- A session reads the notes when it starts, so an edit shows in the next command.
- A line that starts with `>` loses that sign, unless it's directly before `=`. A heading that's underlined with `~~~` opens a block of code. Braces in code that's only indented, or in an HTML comment, are blanks.
- A sentence ends at `.`, `?` or `!`, but not after a common abbreviation or an initial, inside brackets, quotes, code or a blank, or if the next word on the same line starts with a lower-case letter or a digit, whether or not it's marked. A bracket or a quote that never closes doesn't count. In doubt a sentence goes on. An empty line, a heading or a list item starts a new one.
- A sentence may be wrapped, even inside `code`. But lines under 60 columns are separate facts, unless the next is indented, or a stop or a line that ends in a colon comes later in their paragraph. So are more than 10 lines that have more than 10 blanks and no stop between them.
- After a line of 60 columns or more with no stop or colon, a number above 1, as in "443)", is wrapped text and doesn't begin a list.
- A blank that would be a whole sentence, as in "Who signs? {{Ann}}", joins the sentence before it in its paragraph, or else is a lone blank. One with only signs around it, as in "→ {{Ann}}", joins it too, unless that has no words either, and otherwise is asked with its signs.
- A blank that directly follows a question and ends its line is asked with that question. Its sentence ends there if the next line starts another or is a question, and otherwise goes on.
- So is a blank that ends its question's line after other words, as in "Who signs? The {{boss}}", if its sentence ends there with no stop. If that line is under 60 columns, a question below it is separate, unless it has a blank before its question mark. But "Who approves? The {{boss}} does." just asks "The [...] does."
- A checklist's box is `[ ]`, `[x]` or `[X]` with a space after it, and is shown as it's written. A checklist of lone items with no heading or label above it gets warnings and no cards, and a saved card for one counts as gone until the list has a context.
- An answer takes in a list or a fenced block past empty lines only if its last character is a colon (`:` or `：`), it's still empty, or a list that it took in that way has another item, with any bullet or number. A list that starts directly below its answer ends at an empty line, unless the item above ends in a colon. Other text after an empty line ends it, even if it's indented under an item.
- Outside what's read as a fenced block, an answer also ends at a heading, a rule such as `---`, a table row, the next `Q:`, a line with a blank, or the next item of the list that its question is in.

### Contexts
- `review` and `show` give a card's whole context, and `list` its last part. It has `___` for any blank or answer in it. A question that's an item, or leads up to a list, shows as "Q: Port? A: ___", and an item in an answer as "___".
- A card's own answer is hidden there however it's spaced, without the backticks or emphasis around it too, and where it runs over several parts, as "Settings > Network" may. Each Chinese or Japanese letter is a word.
- A heading's `#` signs need a space after them, and an underline needs three signs. A line that's a list item, or is indented by four columns, is no heading. A blank in a heading is under the headings above that one.
- Front matter starts with `---` on the first line and no empty line after it, and ends at the next `---` or `...`. If it never ends, it isn't front matter.
- Whatever is indented more than an item is nested under it, including a later paragraph, a question or a table. An item's text is its first paragraph. If a later one leads up to an inner list, it comes after the item in the context.
- A list goes on past empty lines, unless it changes there from bullets to numbers or back. Any other paragraph or block that isn't indented under an item ends it.
- The colon or question mark above a list may be a wide one, or have emphasis after it.
- A line directly below an item is its wrapped text, unless it's a label. A label isn't indented under that item, ends in such a sign, and is followed, past any empty lines, by an item that's indented no further than that one. It ends one list and leads up to the next. A line that goes on with a blank, or with a question or an answer that the next item is part of, is no label.
- A table's rows start with `|`, and it has a header if its second row is dashes. A `|` in a blank, in code or after `\` doesn't end a cell.
- Contexts that differ only in their blanks, as "The {{Ohio}} region" and "The {{Oregon}} region" do, are one. So a mark that's under both is one card, and answers that trade places between them don't restart.

### New answers
A mark is a blank or a question, and its prompt is the text that it's asked with.
- Any change to an answer but spacing, indenting and line wrapping makes it another answer, since `-r` and `-R` differ. So mending a typo restarts a card, and so does changing the answer back. Its history stays visible, with the restart in it.
- A mark with a card's prompt and another answer restarts that card, if it's in the card's own file and context, or in its file once that context has left it. Anywhere else, or if the prompt changes too, it's a new card, and the old one counts as gone unless it's found reworded.
- If several cards have that prompt there, as with "Port: [...]", the mark also has to come in the edit that took the card's answer away. If it's left with fewer such marks, one was cut, and only a renamed context can say which. Otherwise the mark is a new card, and the old ones count as gone.
- A context is in a file while its heading, sentence, item or column is, even with no marks under it. Having no context counts as one while some mark in the file has none.
- If a card's place gets another answer as its old one turns up in a new context, that's a new answer and not a move. So renaming "Current" to "Old" and adding a new "Current" with the same prompts, in one edit, restarts those cards.
- If a lone item's list has changed in other ways too, a new answer restarts it when it stands next to the same item, or when all of the list's answers change and its length and context don't. Otherwise it's a new card.

### Moves, rewordings and copies
- A lone item is known by its answer, in whichever list.
- If cards with one prompt and answer all leave their contexts at once, each goes where its neighbors went, or else by its file and the words of its context, or else in the order of the notes. One that's renamed to the context of another that I answered and deleted gets that one's history.
- A mark with the same answer is the same card if their prompts share half their keywords. If the card was there at the last command, two of these will do: a shared keyword or the same place among a sentence's blanks under one context, the same file, or an answer that isn't yes, no, true, false or a number under 100. A doubtful match keeps its history, and I'm not asked about it.
- A sentence that's in two files, in one context, loses its history if one copy is reworded before a command and the other after.
- A copy that takes a deleted card's history takes its id too. Of several copies, the first in the notes does. Cutting the original counts as deleting it, so it's new when it's pasted back. A copy whose grade was undone still counts as answered. One that already had a card doesn't take the history of a card whose file can't be read.
- A card that an earlier release asked with just signs, part of its row, or the next question or label counts as reworded, however common its answer is. If it stood for several marks, the first gets it. If it and another had one prompt and answer under two labels, they may get each other's histories.
- A card that's gone is kept, text and all, if it was ever answered. Otherwise it's forgotten.

### Swaps
- An answer that moves to a neighboring card's prompt or context, while its own gets another, starts again. When the blanks beside it trade contexts, a blank that both contexts have stays in its own, though it may restart if its heading is renamed in that edit.
- When two cards' answers each turn up in a prompt that's more like the other's old prompt than its own, they have traded places. Each card stays with its fact and restarts, or if that fact is now where it can't restart, it's a new card. Cards with one prompt, or from one row, are judged in the same way by their contexts. Likeness goes by keywords, and by all words if the two old prompts have the same keywords. A likeness that comes only from the sentences' other blanks doesn't count.
- Each history follows its answer when three answers go round and are reworded, when two sentences or lists swap all of their blanks, or when two headings get names with none of their old words as their answers are swapped.
- Blanks that are seen to trade places in a sentence start again as new cards, unless they're just listed, with only a comma, "and" or "or" between them. A blank's place is known by the words that stand with it and not with the other, the nearest first. Its words reach to the next blank, or to a comma or an "and" before that. Where they can't tell, each history follows its answer.
- In a table, a blank's place is its header, unless another blank in its row has the same one or neither has any. An answer that goes to another header starts again if its row still has a blank under the old one, as it does when just the headers are exchanged.
- The last two rules miss a swap in which the text after a blank loses a question mark, or the colon that it ended in, as README.md shows.

### Studying
- A day is a calendar date in the machine's time zone.
- A card has been asked as soon as its question is shown, even if the session ends there. If it wasn't answered it's asked again, and counts once toward that day's limit, even if its answer is spaced differently by then. A restarted card counts as another new card.
- Each sentence has one turn a day, and sentences with the same words count as one. A question is a sentence of its own, unless another has the same words and the same answer. A blank that has to wait for its turn is overdue the next day.
- A list has one turn too, if a lone blank that has a card is a whole item of it. Each of its blanks takes both that turn and its own sentence's. Lists that have a card in common, or the same first 500 bytes of text, share one turn.
- When a sentence that was asked today leaves the notes, those that its cards went to count as asked too. So does the new sentence that's most like it, if they share half their keywords. A list with a lone blank is traced in the same ways, and to a new list in its context.
- If two cards that were both shown are then joined in one sentence, the one that's unanswered may be shown again that day.
- Reviews come first, those seen longest ago first, and then new cards in the order of the notes. There's no limit on reviews. `review --all` asks those that a backlog put off among the others, in the same order.
- A first answer gives 1, 1, 2 or 4 days. After that, hard multiplies the gap by 1.2, good by the card's ease, and easy by 1.3 times that. Ease starts at 2.5, stays from 1.3 to 3, and changes by -0.2 for again, -0.15 for hard and +0.15 for easy.
- A backlog is spread when a session runs, at 10 a day or a seventh of it, whichever is more. That's on top of each day's own cards.
- If two sessions show one card, the first answer counts, and the other session says that its own didn't.
- A card that was last answered more than a day in the future is due today. One that a backlog put off to more than a week from now is due when its gap ends.

### Undoing
- `undo` reaches today's grades from any session, and no earlier day's. A grade belongs to the date on which it was given, even if its question was shown the day before. Grades that were saved before there was an `undo` can't be undone.
- A grade is passed over once its card has been resumed, restarted or, after a change of the clock, answered again. One whose card has been reworded, moved or cut is still taken back.
- The card gets back its gap, ease and misses, and is due today even if it was overdue, or else is new again. It's asked in the place that it had among the reviews or the new cards. `show` lists the grade with "taken back" below it, and the card counts as answered if it's cut.
- An undo frees no turn for another blank, and gives back no place for a new card. The card itself counts once toward the limit, so it's asked again even if the limit is used up or has been lowered.
- An undone card waits for another day if an edit has since joined it to a sentence or list whose turn another card took today, even just by moving in one of that list's unasked items. It also waits if its question was left open overnight, and today's turn or places for new cards went to others.
- A question that another session had open before the grade was given isn't recorded after the undo either. That session asks it again.
