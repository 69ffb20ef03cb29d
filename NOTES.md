# Notes

## Rules that always hold
1. I'm never asked two blanks from one sentence, or from one list with a lone blank, on the same day, even if I edit it between sessions.
2. I never get more new cards in a day than my limit, however many sessions I run, even at once.
3. Moving, rewording or rearranging the same facts, or renaming their headings, keeps their histories and their schedules.
4. Changing a card's answer restarts it.
5. An answer that I gave is never lost, and my notes are never written to.
6. Remembering a card never shortens its gap, and forgetting it brings it back tomorrow, unless it keeps failing and is suspended.
7. After a vacation, my backlog is spread over several days, and none of it is dropped.
8. No command starts a second deck for notes that already have one.
9. `review --all` keeps rules 1 and 2, and never asks a card before its own gap has ended. As in any session, a card that I've resumed, or answered under a clock that was ahead, is due at once.
10. A card is asked with its own question, row or label, never another card's. Its context never shows its own answer, and never fills in a blank.
11. An undo changes no other card's schedule. Giving another grade after it leaves the card with the schedule that it would have had if I'd given that one first.

## Other rules
### Decks
- A deck isn't started if a folder above or below has one, whoever owns it. The command names one such folder by its full path. A hidden or linked folder between the two keeps them apart, and a folder that `--notes` reaches through a link is judged by where it really is.
- `--notes` doesn't follow a link that leads out of the current folder. The command refuses, and names the real folder.
- Decks that already share notes go on, each with its own history and daily rules. The outer one warns of the inner.
- Of two commands that would start such decks at once, one is refused, unless the disk has no locks.

### Reading notes
- A line that starts with `>` loses that sign, unless it's directly before `=`. A heading that's underlined with `~~~` opens a block of code. Braces in code that's only indented, or in an HTML comment, are blanks.
- A card shows only its sentence and its context, so "Who approves? The {{boss}} does." asks "The [...] does."
- A sentence ends at `.`, `?` or `!`, but not after a common abbreviation or an initial, inside brackets, quotes, code or a blank, or if the next word on the same line starts with a lower-case letter or a digit, whether or not it's marked. A bracket or a quote that never closes doesn't count. In doubt a sentence goes on.
- An empty line, a heading or a list item starts a new sentence.
- A sentence may be wrapped, even inside `code`. But lines under 60 columns with no stop after them in their paragraph are separate facts, unless the next is indented. So are more than 10 lines that have more than 10 blanks and no stop between them.
- After a line of 60 columns or more with no stop or colon, a number above 1, as in "443)", is wrapped text and doesn't begin a list.
- A blank that would be a whole sentence, as in "Who signs? {{Ann}}", joins the sentence before it in its paragraph. If there's none, it's a lone blank.
- One blank with only signs around it, as in "→ {{Ann}}", joins in the same way, unless the sentence before has no words either. If it joins none, it's asked with its signs.
- A blank that directly follows a question and ends its line is asked with that question. Its sentence ends there if the next line starts another or is a question, and otherwise goes on.
- So is a blank that ends its question's line after other words, as in "Who signs? The {{boss}}", if its sentence ends there with no stop. If that line is under 60 columns, a question below it is separate, unless it has a blank before its question mark.
- A checklist's box needs a space after it. A checklist of lone items with no heading or label above it gets a warning for each and no cards, and a saved card for one counts as gone until the list has a context.
- An answer takes in what's past an empty line only if its last character is a colon (`:` or `：`), it's still empty, or a list that it took in that way has another item, with any bullet or number. A list that starts directly below its answer ends at an empty line, unless the item above ends in a colon. Other text after an empty line ends it, even if it's indented under an item.
- An answer also ends at a heading, a rule such as `---`, a table row, the next `Q:`, a line with a blank, or the next item of the list that its question is in.
- Two marks with the same prompt, answer and context are one card, in whichever files.
- A question is a sentence of its own, unless another has the same words and the same answer.
- Hidden files and folders, and linked folders, are passed over. A notes file that's a link, can't be read or isn't UTF-8, and a malformed mark, get a warning on standard error, and the command goes on.
- A session reads the notes when it starts, so an edit shows in the next command.

### Contexts
- A heading's `#` signs need a space after them, and an underline needs three signs. A line that's a list item, or is indented by four columns, is no heading. A blank in a heading is under the headings above that one.
- Front matter starts with `---` on the first line and no empty line after it, and ends at the next `---` or `...`. If it never ends, it isn't front matter.
- Whatever is indented more than an item is nested under it, including a later paragraph, a question or a table. An item's text is its first paragraph. If a later one leads up to an inner list, it comes after the item in the context.
- A list goes on past empty lines, unless it changes there from bullets to numbers or back. Any other paragraph or block that isn't indented under an item ends it.
- A line directly below an item is its wrapped text, unless it's a label. A label isn't indented under that item, ends in a colon or a question mark, and is followed, past any empty lines, by an item that's indented no further than that one. It ends one list and leads up to the next. A line that goes on with a blank, or with a question or an answer that the next item is part of, is no label.
- The colon or question mark above a list may be a wide one, or have emphasis after it.
- A question that's an item, or leads up to a list, shows as "Q: Port? A: ___". An item in an answer shows as "___".
- A table's rows start with `|`, and it has a header if its second row is dashes. A `|` in a blank, in code or after `\` doesn't end a cell.
- Contexts that differ only in their blanks, as "The {{Ohio}} region" and "The {{Oregon}} region" do, are one. So a mark that's under both is one card, and answers that trade places between them don't restart.
- A card's own answer is hidden however it's spaced, without the backticks or emphasis around it too, and where it runs over several parts, as "Settings > Network" may. Each Chinese or Japanese letter is a word.

### Following edits
- Any change to an answer but spacing and line wrapping makes it another answer, since `-r` and `-R` differ. So mending a typo restarts a card, and so does changing the answer back. Indenting code differently doesn't, even in Python.
- A mark with a card's prompt and another answer restarts that card, if it's in the card's own file and context, or in its file once that context has left it. Its history stays visible, with the restart in it. Anywhere else it's a new card, and the old one counts as gone unless it's found reworded.
- If a card's place gets another answer as its old one turns up in a new context, that's a new answer and not a move. So renaming "Current" to "Old" and adding a new "Current" with the same prompts, in one edit, restarts those cards.
- A context is in a file while its heading, sentence, item or column is, even with no marks under it. Having no context counts as one while some mark in the file has none.
- If several cards have that prompt there, as with "Port: [...]", it also has to come in the edit that took the card's answer away. If it's left with fewer such marks, one was cut, and only a renamed context can say which. Otherwise the mark is a new card, and the old ones count as gone.
- An answer that moves to a neighboring card's prompt or context, while its own gets another, starts again.
- When the blanks beside it trade contexts, a blank that both contexts have stays in its own.
- A copy that takes a deleted card's history takes its id too. Of several copies, the first in the notes does. A file that can't be read doesn't count as deleted.
- A lone item is known by its answer, in whichever list. If its list has changed in other ways too, a new answer restarts it when it stands next to the same item, or when all of a list's answers change and its length and context don't. Otherwise it's a new card.
- A mark with the same answer is the same card if their prompts share half their keywords. If the card was there at the last command, two of these will do: a shared keyword or the same place among a sentence's blanks under one context, the same file, or an answer that isn't yes, no, true, false or a number under 100.
- When two cards' answers each turn up in a prompt that's more like the other's old prompt than its own, they have traded places. Each card stays with its fact and restarts, or if that fact is now where it can't restart, it's a new card. Cards with one prompt, or from one row, are judged in the same way by their contexts. Likeness goes by keywords, and by all words if the two old prompts have the same keywords. A likeness that comes only from the sentences' other blanks doesn't count.
- When three answers go round and are reworded, or two sentences or lists swap all of their blanks, each history follows its answer.
- Otherwise, if both the prompt and the answer change, it's a new card, and the old one counts as gone.
- A card that an earlier release asked with just signs, part of its row, or the next question or label counts as reworded, however common its answer is. If it stood for several marks, the first gets it. If it and another had one prompt and answer under two labels, they may get each other's histories.
- A doubtful match keeps its history, and I'm not asked about it.
- Blanks that trade places in a sentence start again as new cards, whatever else in it changes, unless they're just listed, as in "A, B and C". A blank's place is known by the words that stand with it and not with the other, the nearest first. Its words reach to the next blank, or to a comma or an "and" before that.
- In a table, a blank's place is its header, unless another blank in its row has the same one or neither has any. An answer that goes to another header starts again if its row still has a blank under the old one, as it does when just the headers are exchanged.
- When a sentence that was asked today leaves the notes, the new sentence that's most like it counts as asked too, if they share half their keywords. So do those that its cards went to. A list with a lone blank is traced in the same ways, and to a new list in its context.
- A card that's gone is kept, text and all, if it was ever answered. Otherwise it's forgotten.

### Studying
- A day is a calendar date in the machine's time zone.
- A card has been asked as soon as its question is shown, even if the session ends there. If two cards that were both shown are then joined in one sentence, the one that's unanswered may be shown again that day.
- A lone blank only makes its list take one turn if it's a whole item and has a card.
- A blank in a list with a lone blank takes both the list's turn and its own sentence's. Lists that have a card in common, or the same first 500 bytes of text, take one turn.
- Reviews come first, those seen longest ago first, and then new cards in the order of the notes. There's no limit on reviews.
- A card that was shown and not answered is asked again, and counts once toward that day's limit, even if its answer is spaced differently by then. A restarted card counts as another new card.
- A blank that has to wait for its sentence's turn is overdue the next day.
- A first answer gives 1, 1, 2 or 4 days. After that, hard multiplies the gap by 1.2, good by the card's ease, and easy by 1.3 times that. Ease starts at 2.5, stays from 1.3 to 3, and changes by -0.2 for again, -0.15 for hard and +0.15 for easy.
- A backlog is spread when a session runs, at 10 a day or a seventh of it, whichever is more. That's on top of each day's own cards.
- `review --all` asks the cards that a backlog put off among the other reviews, in the same order.
- If two sessions show one card, the first answer counts, and the other session says that its own didn't.
- The last 7 dates of study are remembered, so their limits hold if the date goes back. A card that was last answered more than a day in the future is due today. One that a backlog put off to more than a week from now is due when its gap ends.
- A damaged `.cards.json` stops every command, and is never overwritten. Failures exit with 1, and a wrong command line with 2.

### Undoing
- `undo` takes back today's last grade, from whichever session, and each further one the grade before. A grade belongs to the date on which it was given, even if its question was shown the day before.
- The card gets back its gap, ease and misses, and is due today even if it was overdue, or else is new again. It's asked in the place that it had among the reviews or the new cards.
- A grade is passed over once its card has been resumed, restarted or, after a change of the clock, answered again. One whose card has been reworded, moved or cut is still taken back.
- A grade that's taken back stays in the card's history (rule 5), and no longer counts toward its schedule. So the card is kept if it's cut, and if it's a copy, it no longer takes its deleted original's history.
- An undone card waits for another day if asking it again would break rule 1 or 2. That only happens if an edit has since joined it to another blank that was asked today, or if its question was left open overnight, and today's turn or places for new cards went to others.
- An undo frees no sentence for another blank, and gives back no place for a new card. The card itself counts once toward the limit, so it's asked again even if the limit is used up or has been lowered.
- A question that another session had open before the grade was given isn't recorded after the undo either. That session asks it again.
- Grades that an earlier release saved can't be undone.
