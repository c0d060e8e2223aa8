# Mock Exam With Pacing

A timed practice test that tells apart the marks you lost to not knowing, to rushing and to
second-guessing, and builds your next paper from that. It runs in the browser, with no server, and
keeps everything there. It's written in Stet, whose pages are experimental, and has been tried only
in Chromium.

1. **Paste** your questions into the question bank, or try the sample exam.
2. **Sit** a paper. A to H answer or tick, ← and → move, and M flags.
3. **Replay** it, to see where the minutes went and what each changed answer gained or lost.
4. **Go again.** The next paper has the questions that you pinned in a report, favors your weak spots, and
   has checkpoints where you fell behind.

Questions look like this. `Answer: B` can take the place of the star, and a question of several
paragraphs needs a number in front.

    # Networking (35%)

    Which port does HTTPS use?
    A) 80
    *B) 443
    Why: Port 80 is for plain HTTP.

    Which ports are encrypted? (Choose two.)
    *A) 22
    B) 25
    *C) 443

You can also paste a spreadsheet whose columns are Topic, Question, A, B, C, D, Answer and
Explanation, and type the shares or paste them from the exam's outline. A question has two to eight
options, and any number of them can be right, so long as one is right and one is wrong. To correct its
answer or its topic, paste it again. If you give no topic, it keeps the one that it has, and a new
question goes in General.

    stet run --watch               # serves it at http://127.0.0.1:8080
    stet prove --thorough          # proves the claims
    stet test --thorough --scripts # runs the tests, many of them in Chromium
    stet release                   # writes site/dist, for any host of plain files

## What the brief left open

The thresholds are judgments, and weren't measured on real candidates. An even share of the time is
the paper's limit divided by its number of questions. Reports are worked out afresh from what you
did, so these rules apply to every saved paper.

**Why a mark was lost.** The first that applies is the reason.

| Reason | When |
|-|-|
| Never reached | You never opened the question. |
| Second-guessed | You had the right answer, and changed or cleared it. An answer replaced in under two seconds is a slip, and is ignored. |
| Rushed | You gave it less than five seconds for each option that it asks for, plus one for every 20 characters. Or it's blank, it had less than an even share of the time in all, and the paper ended with less than an even share left, at the bell or handed in. |
| Didn't know | Any other wrong or blank answer. |

**Knowledge** goes by your latest attempt at each question. A right answer that you gave up earns
half. A hurried answer counts a quarter as much, right or wrong, and a rushed blank doesn't count.
If you correct a question's answer, your topic scores and your next paper go by the new one, and the
reports on old papers stay as they were. The scores and the choice of questions ignore an attempt that
asked for another number of options than the bank now does. Checkpoints still go by how that paper was paced.
**Pacing** is the share of the paper that was neither rushed nor never reached.

**A question with several right options** has tick boxes, and takes no more ticks than it asks for. That
many is a full set, and only exactly the right set earns the mark. Fewer make a part answer, which is a
blank in every rule here. A full set that you break in under two seconds is a slip, and is ignored. A change
runs from one full set to the next that differs, and is timed when that one is complete. If you end without
a full set, that's one change, to blank, timed when you last broke a set that wasn't a slip.

**To mark several options,** star each, or give their letters in any order, as in `Answer: A, C`. Commas,
semicolons, spaces or "and" separate them, and capitals can run together. An answer that can be read as one
option is that option. A question is reported and left out if a letter is repeated or has no option, if every
option is marked, or if its stars and its answer lines don't all agree. So is one that has another number
marked than its wording asks for in round brackets that hold just "Choose" or "Select" and a number, whatever
their capitals and with or without a full stop. The number is in figures, or is a word up to "twenty".

**The bank's table** hides the right options each time that you open the bank. "Show answers" shows and
hides them, at any width. Its search passes over them.

**A pin** asks for a question on your next paper. It belongs to the question in the bank, so it shows in every
report that has it, the example's too. It lasts until you unpin it, remove the question, start over, or finish a
later paper with an answer on it, right or wrong. A blank or a part answer leaves it. It changes no mark,
score or checkpoint.

**The shares outrank pins.** A pin takes the place of any unpinned question in its topic, and can win its topic
a place that's left over by rounding, but never takes more from another topic. If a topic has more pins than
places, those that you need most go on, in the order below. The plan says how many don't fit, counting any in a
topic with no share, and they stay pinned. Its Pinned and Weak spots columns count what the paper will hold.

**Weak spots** are the questions that you missed at your latest attempt, or got right in a hurry, unless
your attempt before that was right too. A hurried right answer comes back with the rushed ones, even
if it was your first attempt. Inside the shares, each topic is filled first with your pins, then with your
weak spots, then with what you haven't tried, and then with what you got right longest ago. Places left over by
rounding go first to topics that have a pin for them, and then to your weakest. Shares that don't add up to
100% are taken in proportion.

**A topic that's short** is reported, and the other topics divide the places that it can't fill in
proportion to their shares, with those left over by rounding given out as above. One that runs out
gives all that it has, which doesn't make it short, and the rest divide what remains. If the whole bank
is too small, the paper won't start until you shorten it or add questions. A topic with no questions is
reported even if its share rounds down to none.

**A question is done** from the first moment that you leave it with an answer on it, or having given
it an even share of the time over all your visits. It stays done. You leave the last question that
you had open when the paper ends. Falling behind goes by the number done, and if a paper ends with
some still to do, its end is taken as the moment of the next one, though that meets no checkpoint.

**Checkpoints** are counts of questions done. They mark where your last paper began to lose time,
fell a whole question behind an even pace, and was furthest behind. If it never fell behind, there's
one at halfway.

**Time away** is any stretch of more than five seconds in which the page ran in no tab, being closed or
asleep. The clock runs through it, and checkpoints, falling behind and a slip's two seconds go by the
clock. But it's no part of any question's time, and going away isn't leaving the question. The report gives
any total, and its timeline and replay show each stretch. If the saved timer is lost, the time since the
last thing that you did is taken as one. Papers that were finished before the page recorded time away
keep their times.

**A `#` line** that has a name and ends with just a share in round brackets, such as `(35%)` or
`(25-35%)`, is always a heading, even with no space after the `#`. Stray text just above it is reported.
Any other `#` line that runs on from a question's wording is part of it, as a comment in code is.

**A question's number,** such as `7.`, `Q7:` or `Question #7)`, is no part of its wording. Nor is a line
that's only `Question 7`, `Question #7` or `Q7`, which begins a question wherever `Question 7.` would,
unless it runs on from an option or an explanation and has no wording below it. A spreadsheet's cell
loses its number too, though `404:` and the `1.` of a list are wording there. A question that's already
in the bank with a number in its wording stays so until it's pasted again, which replaces it and keeps
your attempts. A numbered question can hold a list that counts from 1. Every kind of space in a paste
is read as a plain one.

**A question that's twice in a paste** is found once, and the later copy is kept. If its copies have
different right answers, the page quotes it in a warning before you add them.

**Quotation marks** in tab-separated rows are text, unless they wrap the whole cell. A wrapped cell
can hold tabs and line breaks, but never runs from one line that's a whole question into another.
Otherwise a cell that opens with a lone quote is joined to a later one, if the very next quote ends
that one. Rows with commas or semicolons have to be strict CSV.

**A row with text past its last heading** is reported. A second table can follow the first, with
headings of its own and the same separator.

**An outline's total** is passed over, whatever its figure, if the line's name is just "Total". A range,
such as `25-35%` or `25% to 35%`, stands for its middle. The outline's topics are matched to the bank's
whatever their capitals, or a number such as `2.0` in front.

**The bank has room for about 5 MB,** which is the browser's limit. A paste that doesn't fit gets a
warning, stays in the box and adds nothing. A browser that can save nothing at all keeps the questions
until a reload, and says so.

**A saved paper that can't be read** is reported, and keeps its number until you start over.

## The rules, and how they're checked

| Rule | Proved | Only tested |
|-|-|-|
| Topic counts add up to the paper's length. | They do, and the questions drawn have just the planned counts. A paper is refused only if there are no shares or too few questions. | That the page shows that plan and starts that paper. |
| No question is repeated. | No two questions on a paper have the same id, and all come from the bank. | That the same wording gets the same id, whatever its number, capitals, spacing or order of options. |
| The shares are kept, or a shortage is reported. | Unless some topic is marked short, every count is less than one question from its exact share. A topic is marked short just when it gets less than it's due, and then it gives all that the bank has. One with no questions is always marked short or missing. | The notices themselves. |
| A shortage is covered in proportion. | Unless one runs out, each topic that isn't short takes its proportion of the unfilled places, rounded up or down. Whichever run out, no topic covers more for its share than one that has questions left, give or take a question each. | That the odd places go to pins and then to the weakest, and just how the rest are rounded once a topic runs out. |
| Weak spots are favored. | A question's need goes by your latest attempt at it. A right answer makes it known just if it was unhurried, or the attempt before it was right too, so one hurried right answer never clears a miss. Within a topic, the paper never leaves a question out for one that you need less, or need as much and met more lately, unless only that one is pinned. No topic's share is rounded up while that of a weaker one, with a question to spare, is rounded down, unless only the stronger has a pin for the place. An attempt is left out just if the bank now asks for another number of options. Otherwise, if the bank's right options are among those that you saw, letter for letter, and no two of them are alike, it's judged by those. | That the page passes in all your papers, oldest first and with the bank's answers. Finding an option whose capitals or spacing have changed, or two that read alike. |
| A pinned question is on your next paper, if the shares have room. | It's left out only if pins have every place in its topic. No topic's share is rounded up without a pin for the place, while one that has a pin for it is rounded down. Each topic on the paper has just as many pins and weak spots as the plan works out. | That the page shows those figures, and the notice about pins that don't fit. That a pinned question is shuffled in and looks no different. That with nothing pinned, a seed draws the same paper as before. |
| A pin lasts until it's answered or taken off. | Only a question in the bank is pinned. Pinning, unpinning and removing change just the pins named, and a paste or a change of share changes none. A paper's answered questions are just those whose last answer you didn't clear or break. | That the end of a paper unpins those, that starting over clears all pins, and that reloading or deleting a paper changes none. |
| A pin changes no mark, score or checkpoint. | Pinning and unpinning change nothing else in the bank, and the attempts that your scores go by are the same whatever is pinned. Marks and checkpoints are worked out without the bank. | What the page shows before and after pinning, and that a bank from before there were pins opens. |
| Neither reloading nor being away buys time. | Whatever timer was saved or lost, the time used is at least the wall-clock time since the start. A saved timer never runs backward. An answer at or after the limit changes nothing, and one before the paper ends is always logged. A paper ends when it's handed in, but never after its limit, or before the last thing that you did. | That the page saves and reads the timer, and rings the bell, through reloads, closed tabs, three tabs at once, full storage and a clock that's set back. |
| Time away is no question's. | The questions' times and the time away add up to the time taken. A saved timer notes an absence just when more than five seconds pass between two readings. Logging one gives no question any of its time, changes no answer and gets nothing done. | That a running page reads the clock every second and as it closes, and logs the timer's absences before anything else. What a lost timer means, and that older papers carry on. |
| Unreached questions count against pacing, and leave knowledge alone. | A question is "never reached" just when the log has nothing for it. Every knowledge score is the same with such questions as without them. Pacing is just the percentage that was neither unreached nor rushed, rounded down. Knowledge is the weighted mean above, to the nearest percent. | Which questions each score on the page is taken over. |
| Checkpoints follow where you fell behind. | You fell behind just if the log has you a whole question behind at some count of questions done. The worst point is the furthest behind, the start is the last one on pace before that, and the other is the first after the start that's a whole question behind. Each has a checkpoint as far through the next paper, though two may share one, and a start that rounds down to no questions has none. If you never fell behind there's one at halfway, and a paper of one question has none. There are no others, they're in order, their reasons are true, and an even pace meets them. | That the page uses your last paper. |
| Skipping never helps you meet a checkpoint. | A checkpoint is timed from the moment at which the log has that many questions done. That takes as many different questions that you answered, or gave an even share. Moving on from a blank that had less than an even share changes no checkpoint's result, and never makes your worst point look better. | The words for early, late and overdue. |
| A blank that the clock cut short isn't ignorance. | If a paper ends with less than an even share left, an opened blank that had less than an even share is never "Didn't know", and is "Rushed" unless you had decided on the right answer. A rushed blank changes no knowledge score, and costs its part of pacing. | The report's wording. |
| The report is fair. | The visits and each question's time are just what the log says, and the visits and the time away add up to the time that you sat. The answer marked is the last that you chose and didn't clear, as on the answer sheet. A lost mark is "Second-guessed" just if the right answer had stood for two seconds. "Didn't know" is never said of a question that had less than its reading time, not counting time away. Every decision after a question's first is a change, with the mark that it gained or lost. | Flags, and the answers that the replay shows partway through. |
| Only the right set earns the mark. | A question is "Right" just when your ticks are exactly its right options. At no moment does the answer sheet have more ticks than were asked for. A tick is refused just if you have a full set, and then changes nothing. Any other, before the paper ends, ticks or unticks just that option. | That a click or a key does that, the hint, and ticks surviving a reload. |
| A part answer is a blank. | If each part answer in a paper were a blank, every question would have the same time, decisions and verdict, and you'd be just as late at each checkpoint and each count of questions done. | That the page takes its scores and weak spots from those alone. The sheet's and the dialog's counts. |
| Ticking isn't changing your mind. | With tick boxes, your decisions are just the full sets that stood for two seconds, and then the set or the blank that you ended with, less any that repeats the one before. Each is timed as above. A question with one right option keeps its own rule, by which a blank that stood is a decision too. | The report's wording. That banks and papers from before there were tick boxes open with the same results. |
| A paste's questions are counted once. | The questions found have each id in the paste just once, and no other. | That they're the copies that the bank gets, and the warning about copies that disagree. |
| Nothing is deleted unasked. | The functions that delete papers, remove questions and empty the bank are called only after a yes in a dialog. Removing takes out just the questions named. A paste or a change of share takes out none, though a paste replaces a question that has the same id. | That the page names the ones that you picked, and that a new paper isn't saved over an old one. No claim stops other code in papers.stet or store.stet from writing to storage directly. |

The proofs cover calls that return, and don't rule out a panic, which generated tests look for.
Reading pasted text, matching a topic's spellings, saving, and all that the page draws, are only
tested. The tests include a bank of 5,000 and papers of 999, in Chromium, but set no target for speed.
That a question has two to eight options, of which some but not all are right, and that a paper has questions and time,
is checked as the page runs. So are the rules on saved data, each time that it's read.

## Limits

- **The page has to trust the device.** A clock that's set back doesn't end the paper, and setting it
  back while the page is closed hides that time. Someone who edits the browser's storage can do anything.
- **A browser may put a hidden tab to sleep,** and that's time away. If it wakes the tab now and then,
  each sleep is a stretch of its own.
- **A paper starts even if it can't be saved,** with a warning, and a reload then loses it. If two tabs
  save an answer at the same instant, the later save wins.
- **Pins are saved with the bank, and apart from the papers.** If storage is full and only one of them is saved
  as a paper ends, the page warns you, and after a reload a pin may be back, or off too soon.
- **You can unpin only in a report.** If you delete every paper that has the question, its pin stays until the
  question is next set, or you remove it.
- **There's no export.** All that you have is in one browser, and the bank holds about 5 MB. A bank
  from before there were tick boxes grows by about 20 bytes a question when it's next saved, so one that was
  nearly full has to lose some questions first. An older version of the page can't read what this one saves.
- **Capitals don't tell questions apart,** so of two with the same options that ask about `ls -r` and
  `ls -R`, only the later is kept. In separate pastes that's a correction, and gets no warning.
- **A paste that can be read in two ways isn't refused:**
  - `Answer: C` is the third option, even if another option's text is `C`.
  - In CSV, `A,C` with no quotes around it is two cells, so it can be the answer A with the explanation "C".
  - `Topic:` in a paragraph of its own heads the questions below it, and doesn't label the one above.
  - A stray line just above a number, or above a heading that doesn't end with a share in brackets,
    takes it into one question's wording.
  - A comment in a question's code, such as `# tip (15%)`, is a heading if it ends with such a share.
  - A question of several paragraphs that has no number, or has a paragraph that's only `Q2`, has its
    start reported, but its end can still be added as a question.
  - `Q4:` at the start of a question is its number, and in plain text so is `404:`.
  - `Law 25 - 35%` gives 35% to "Law 25", `Part 1-30%` is a range, and `# The 4% rule` has a share.

## The code

In site/src, rules/ has the rules and their claims, with some lemmas in rules/proofs/, and paste/ reads
pasted text. Neither has vars or views. store.stet and papers.stet hold the saved state. room/ draws a
paper that's under way, report/ one that's over, and screens/ the rest.

It uses Stet's look, data table, code field, drop zone, icons, dialogs, toasts, tabs and shortcuts.
Tooltips were left out of the timeline, since a long paper's bars are too thin to point at, and the
card beside it shows the whole question. The timeline is drawn by hand, as there's no part for charts.
