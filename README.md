# cards

Turns the phrases and questions that you mark in your study notes into review cards, and asks each at gaps that grow as you learn it. Your notes stay ordinary text, with no ids in them, and you can go on editing them.

## Try it
Build it with `stet build`, and put tmp/main on your PATH as `cards`. Then, in an empty folder:

```sh
cat > team.md <<'END'
We deploy on {{Tuesday}}, after the {{release captain}} signs off.

Q: How do I roll back?
A: Run make rollback.
END
cards review
cards forecast
```

| Command | What it does |
|-|-|
| `cards review` | Asks today's cards. Enter shows the answer, and you grade yourself: 1 again, 2 hard, 3 good or 4 easy. `q` stops, and each answer is saved as you give it. |
| `cards review --all` | The same, but asks all overdue cards today instead of spreading them. |
| `cards forecast --days 30` | Shows the workload for the coming days, 14 by default. |
| `cards list` | Lists the cards with their ids, and when each is due. |
| `cards show 1` | Shows a card, its answer and its history. |
| `cards resume 1` | Brings back a suspended card. |
| `cards limit 5` | Sets the daily limit on new cards, which starts at 10. With no number, shows it. |

Each command reads the .md, .markdown and .txt files in and below the current folder, or the one that `--notes FOLDER` names. Your progress is kept there in `.cards.json`, so leave that out of a repository that you share.

## Marking notes
- **A blank** is a `{{phrase}}` in a sentence. Each is a card, which shows the rest of the sentence. Braces in `code` or in a fenced block aren't blanks.
- **A question** is a line that starts with `Q:`, and then one that starts with `A:`. The answer runs to the next empty line, and may hold a list or a fenced block.

## What happens to a card
- "Again" brings it back tomorrow. The other grades lengthen its gap, and the prompt shows by how much.
- Five misses suspend it. They're forgiven whenever its gap reaches 21 days.
- Move it, reword it, or cut it today and paste it next week, and it keeps its history. Change its answer, and it starts again as a new card.
- Two blanks from one sentence are never asked on the same day.
- More than 10 overdue cards are spread over up to 7 days, starting with those closest to being forgotten.

## What's proved, and what's tested
**Proved**
- Once a day's log has a blank from a sentence, it refuses that sentence's other blanks. A new card is only let in while the day's count is under the limit, and no edit of the notes lowers that count. A waiting card that breaks neither rule is let in.
- No operation on the deck takes anything out of a card's history.
- When the notes are read again, a card whose answer is the same keeps its schedule and history, and one whose answer differs starts again.
- "Again" makes the gap one day. Any other grade lengthens it, up to ten years, and a better grade never gives a shorter gap. A card is suspended exactly when its count of misses reaches five, and a suspended card isn't let in.
- Spreading a backlog gives every overdue card a day in the coming week, and changes nothing else about any card.

**Only tested**
- Finding sentences and marks, and working out which card an edited mark or sentence belongs to. The second is a judgment by shared words (NOTES.md), and is tested against a simulated learner who edits and studies at random.
- That a session logs each card before showing it, and that the logs and answers hold across sessions that overlap, crashes, power cuts and changes of date.
- How a backlog is divided among the days, forgiving misses, the forecast, and that the notes are never written to.

With 20,000 cards, a command or an answer takes about 0.2 seconds.
