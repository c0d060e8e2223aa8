# Mock Exam With Pacing

A timed practice test that tells apart the marks you lost to not knowing, to rushing and to
second-guessing, and builds your next paper from that. It runs in the browser, with no server, and
keeps everything there. It's written in Stet, whose pages are experimental, and has been tried only
in Chromium.

1. **Paste** your questions into the question bank, or try the sample exam.
2. **Sit** a paper. A to H answer, ← and → move, and M flags.
3. **Replay** it, to see where the minutes went and what each changed answer gained or lost.
4. **Go again.** The next paper favors your weak spots, and has checkpoints where you fell behind.

Questions look like this. `Answer: B` can take the place of the star, and a question of several
paragraphs needs a number in front.

    # Networking (35%)

    Which port does HTTPS use?
    A) 80
    *B) 443
    Why: Port 80 is for plain HTTP.

You can also paste a spreadsheet whose columns are Topic, Question, A, B, C, D, Answer and
Explanation, and type the shares or paste them from the exam's outline. A question has two to eight
options, and one right answer. To correct its answer or its topic, paste it again.

    stet run --watch               # serves it at http://127.0.0.1:8080
    stet prove --thorough          # proves the claims
    stet test --thorough --scripts # runs the tests, many of them in Chromium
    stet release                   # writes site/dist, for any host of plain files

## What the brief left open

The thresholds are judgments, and weren't measured on real candidates. An even share of the time is
the paper's limit divided by its number of questions. Reports are worked out afresh from what you
did, so these rules apply to every saved paper.

**Why a mark was lost.** The first that applies is the reason.

| Reason | When |
|-|-|
| Never reached | You never opened the question. |
| Second-guessed | You had the right answer, and changed or cleared it. An answer replaced in under two seconds is a slip, and is ignored. |
| Rushed | You gave it less than five seconds plus one for every 20 characters. Or it's blank, it had less than an even share of the time in all, and the paper ended with less than an even share left, at the bell or handed in. |
| Didn't know | Any other wrong or blank answer. |

**Knowledge** goes by your latest attempt at each question. A right answer that you gave up earns
half. A hurried answer counts a quarter as much, right or wrong, and a rushed blank doesn't count.
**Pacing** is the share of the paper that was neither rushed nor never reached.

**Weak spots** are favored inside the shares. Each topic is filled first with what you missed, then
with what you haven't tried, and then with what you got right longest ago. Places left over by
rounding go to your weakest topics. Shares that don't add up to 100% are taken in proportion.

**A topic that's short** is reported, and the other topics cover for it. If the whole bank is too
small, the paper won't start until you shorten it or add questions.

**A question is done** from the first moment that you leave it with an answer on it, or having given
it an even share of the time over all your visits. It stays done. You leave the last question that
you had open when the paper ends. Falling behind goes by the number done, and if a paper ends with
some still to do, its end is taken as the moment of the next one, though that meets no checkpoint.

**Checkpoints** are counts of questions done. They mark where your last paper began to lose time,
fell a whole question behind an even pace, and was furthest behind. If it never fell behind, there's
one at halfway.

**Time with the page closed** is put down to the question that was open.

**A question's number,** such as `7.`, `Q7:` or `Question #7)`, is no part of its wording. Nor is a line
that's only `Question 7`, `Question #7` or `Q7`, which begins a question wherever `Question 7.` would,
unless it runs on from an option or an explanation and has no wording below it. A spreadsheet's cells
are taken as written. A question that's already in the bank with a number in its wording stays so, and
should be removed before it's pasted again.

**Quotation marks** in tab-separated rows are text, unless they wrap the whole cell. A wrapped cell
can hold tabs and line breaks. So a cell that opens with a lone quote is still joined to a later one,
if the very next quote ends that one. Rows with commas or semicolons have to be strict CSV.

**An outline's total** is passed over, whatever its figure, if the line's name is just "Total".

**The bank has room for about 5 MB,** which is the browser's limit. A paste that doesn't fit gets a
warning and stays in the box, and its questions last only until a reload.

**A saved paper that can't be read** is reported, left as it is, and keeps its number.

## The rules, and how they're checked

| Rule | Proved | Only tested |
|-|-|-|
| Topic counts add up to the paper's length. | They do, and the questions drawn have just the planned counts. A paper is refused only if there are no shares or too few questions. | That the page shows that plan and starts that paper. |
| No question is repeated. | No two questions on a paper have the same id, and all come from the bank. | That the same wording gets the same id, whatever its number, capitals, spacing or order of options. |
| The shares are kept, or a shortage is reported. | Unless some topic is marked short, every count is less than one question from its exact share. A topic is marked short just when it gets less than it's due, and then it gives all that the bank has. | The notice itself, and which topics cover for a short one. |
| Weak spots are favored. | A question's need goes by your latest attempt at it. Within a topic, the paper never leaves a question out for one that you need less, or need as much and met more lately. No topic's share is rounded up while that of a weaker one, with a question to spare, is rounded down. | That the page passes in all your papers, oldest first. |
| Reloading never buys time. | Whatever timer was saved or lost, the time used is at least the wall-clock time since the start. A saved timer never runs backward. An answer at or after the limit changes nothing, and one before the paper ends is always logged. A paper ends when it's handed in, but never after its limit, or before the last thing that you did. | That the page saves and reads the timer, and rings the bell, through reloads, closed tabs, three tabs at once, full storage and a clock that's set back. |
| Unreached questions count against pacing, and leave knowledge alone. | A question is "never reached" just when the log has nothing for it. Every knowledge score is the same with such questions as without them. Pacing is just the percentage that was neither unreached nor rushed, rounded down. Knowledge is the weighted mean above, to the nearest percent. | Which questions each score on the page is taken over. |
| Checkpoints follow where you fell behind. | You fell behind just if the log has you a whole question behind at some count of questions done. The worst point is the furthest behind, the start is the last one on pace before that, and the other is the first after the start that's a whole question behind. Each has a checkpoint as far through the next paper, though two may share one, and a start that rounds down to no questions has none. If you never fell behind there's one at halfway, and a paper of one question has none. There are no others, they're in order, their reasons are true, and an even pace meets them. | That the page uses your last paper. |
| Skipping never helps you meet a checkpoint. | A checkpoint is timed from the moment at which the log has that many questions done. That takes as many different questions that you answered, or gave an even share. Moving on from a blank that had less than an even share changes no checkpoint's result, and never makes your worst point look better. | The words for early, late and overdue. |
| A blank that the clock cut short isn't ignorance. | If a paper ends with less than an even share left, an opened blank that had less than an even share is never "Didn't know", and is "Rushed" unless you had decided on the right answer. A rushed blank changes no knowledge score, and costs its part of pacing. | The report's wording. |
| The report is fair. | The visits and each question's time are just what the log says, and the visits add up to the time that you sat. The answer marked is the last that you chose and didn't clear, as on the answer sheet. A lost mark is "Second-guessed" just if the right answer had stood for two seconds. "Didn't know" is never said of a question that had less than its reading time. Every decision after a question's first is a change, with the mark that it gained or lost. | Flags, and the answers that the replay shows partway through. |
| Nothing is deleted unasked. | Deleting a paper, removing questions and emptying the bank each follow a yes in a dialog. Removing takes out just the questions named. A paste or a change of share takes out none, though a paste replaces a question that has the same id. | That the page names the ones that you picked, and that a new paper isn't saved over an old one. |

The proofs cover calls that return, and don't rule out a panic, which generated tests look for.
Reading pasted text, matching a topic's spellings, saving, and all that the page draws, are only
tested. The tests include a bank of 5,000 and papers of 999, in Chromium, but set no target for speed.
That a question has two to eight options and a right answer, and that a paper has questions and time,
is checked as the page runs. So are the rules on saved data, each time that it's read.

With no server, the page has to trust the device: someone who closes it and then sets the clock back
can hide the time that it was closed, and someone who edits the browser's storage can do anything. If
two tabs save an answer at the same instant, the later save wins.

## The code

In site/src, rules/ has the rules and their claims, with some lemmas in rules/proofs/, and paste/ reads
pasted text. Neither has vars or views. store.stet and papers.stet hold the saved state. room/ draws a
paper that's under way, report/ one that's over, and screens/ the rest.

It uses Stet's look, data table, code field, drop zone, icons, dialogs, toasts, tabs and shortcuts.
Tooltips were left out of the timeline, since a long paper's bars are too thin to point at, and the
card beside it shows the whole question. The timeline is drawn by hand, as there's no part for charts.
