# Mock Exam With Pacing

A timed practice test that tells apart the marks you lost to not knowing, to rushing and to
second-guessing, and builds your next paper from that. It runs in the browser, with no server, and
keeps everything there. It's written in Stet, whose pages are experimental, and has been tried only
in Chromium.

1. **Paste** your questions into the question bank, or try the sample exam.
2. **Sit** a paper. A to H answer, ← and → move, and M flags.
3. **Replay** it, to see where the minutes went and what each changed answer gained or lost.
4. **Go again.** The next paper favors your weak spots, and has checkpoints where you fell behind.

Questions look like this. `Answer: B` can take the place of the star, and a question of several
paragraphs needs a number in front.

    # Networking (35%)

    Which port does HTTPS use?
    A) 80
    *B) 443
    Why: Port 80 is for plain HTTP.

You can also paste a spreadsheet whose columns are Topic, Question, A, B, C, D, Answer and
Explanation, and type the shares or paste them from the exam's outline. A question has two to eight
options, and one right answer. To correct its answer or its topic, paste it again.

    stet run --watch               # serves it at http://127.0.0.1:8080
    stet prove --thorough          # proves the claims
    stet test --thorough --scripts # runs the tests, many of them in Chromium
    stet release                   # writes site/dist, for any host of plain files

## What the brief left open

The thresholds are judgments, and weren't measured on real candidates. An even share of the time is
the paper's limit divided by its number of questions. Reports are worked out afresh from what you
did, so these rules apply to every saved paper.

**Why a mark was lost.** The first that applies is the reason.

| Reason | When |
|-|-|
| Never reached | You never opened the question. |
| Second-guessed | You had the right answer, and changed or cleared it. An answer replaced in under two seconds is a slip, and is ignored. |
| Rushed | You gave it less than five seconds plus one for every 20 characters. Or it's blank, it had less than an even share of the time in all, and the paper ended with less than an even share left, at the bell or handed in. |
| Didn't know | Any other wrong or blank answer. |

**Knowledge** goes by your latest attempt at each question. A right answer that you gave up earns
half. A hurried answer counts a quarter as much, right or wrong, and a rushed blank doesn't count.
**Pacing** is the share of the paper that was neither rushed nor never reached.

**Weak spots** are favored inside the shares. Each topic is filled first with what you missed, then
with what you haven't tried, and then with what you got right longest ago. Places left over by
rounding go to your weakest topics. Shares that don't add up to 100% are taken in proportion.

**A topic that's short** is reported, and the other topics cover for it. If the whole bank is too
small, the paper won't start until you shorten it or add questions.

**A question is done** from the first moment that you leave it with an answer on it, or having given
it an even share of the time over all your visits. It stays done. You leave the last question that
you had open when the paper ends. Falling behind goes by the number done, and if a paper ends with
some still to do, its end is taken as the moment of the next one, though that meets no checkpoint.

**Checkpoints** are counts of questions done. They mark where your last paper began to lose time,
fell a whole question behind an even pace, and was furthest behind. If it never fell behind, there's
one at halfway.

**Time with the page closed** is put down to the question that was open.

**A question's number,** such as `7.`, `Q7:` or `Question #7)`, is no part of its wording. Nor is a line
that's only `Question 7`, `Question #7` or `Q7`, which begins a question wherever `Question 7.` would,
unless it runs on from an option or an explanation and has no wording below it. A spreadsheet's cells
are taken as written. A question that's already in the bank with a number in its wording stays so, and
should be removed before it's pasted again.

**Quotation marks** in tab-separated rows are text, unless they wrap the whole cell. A wrapped cell
can hold tabs and line breaks. So a cell that opens with a lone quote is still joined to a later one,
if the very next quote ends that one. Rows with commas or semicolons have to be strict CSV.

**An outline's total** is passed over, whatever its figure, if the line's name is just "Total".

## The rules, and how they're checked

| Rule | Proved | Only tested |
|-|-|-|
| Topic counts add up to the paper's length. | They do, and the questions drawn have just the planned counts. A paper is refused only if there are no shares or too few questions. | That the page shows that plan and starts that paper. |
| No question is repeated. | No two questions on a paper have the same id, and all come from the bank. | That the same wording gets the same id, whatever its number, capitals, spacing or order of options. |
| The shares are kept, or a shortage is reported. | Unless a topic is marked short, every count is less than one question from its exact share. A short topic gives all that it has. | The notice itself, and which topics get the spare places. |
| Weak spots are favored. | The function that picks a topic's questions never leaves one out for one that you need less. | Working out that need from your papers, and passing it to that function. |
| Reloading never buys time. | Whatever timer was saved or lost, the time used is at least the wall-clock time since the start. A saved timer never runs backward. An answer at or after the limit changes nothing. | That the page saves and reads the timer, through reloads, closed tabs, two tabs and a clock that's set back. |
| Unreached questions count against pacing, and leave knowledge alone. | A question is "never reached" just when the log has nothing for it. Every knowledge score is the same with such questions as without them. A paper that has one scores under 100% for pacing. | The two scores' formulas. |
| Checkpoints follow where you fell behind. | They're in order, an even pace meets them, and one is as far through the paper as the worst point that was found. | Finding that point. |
| Skipping never helps you meet a checkpoint. | Given your visits, each question counts once, from the first that leaves it answered or having had an even share. A visit that leaves it blank and short of that adds nothing. | Working out from the log which visits are over and which left an answer, and comparing the count with a checkpoint. |
| A blank that the clock cut short isn't ignorance. | If a paper ends with less than an even share left, an opened blank that had less than an even share is never "Didn't know", and is "Rushed" unless you had decided on the right answer. A rushed blank changes no knowledge score, and puts pacing under 100%. | Each question's total time, and whether it's blank. |
| The report is fair. | The visits add up to the time that you sat. A question's changes add up to the difference between its first answer and its last. "Didn't know" is never said of a question where you had decided on the right answer, or had less than its reading time. | Telling a decision from a slip, the reading time, and each question's total time. |
| Nothing is deleted unasked. | Deleting a paper, removing questions and emptying the bank each follow a yes in a dialog. | That the right things are deleted. |

The proofs cover calls that return, and don't rule out a panic. Reading pasted text, and all that the
page draws, are only tested. With no server, the page has to trust the device: someone who closes it
and then sets the clock back can hide the time that it was closed, and someone who edits the
browser's storage can do anything.

## The code

In site/src, rules/ has the rules and their claims, and paste/ reads pasted text. Neither has vars or
views. store.stet and papers.stet hold the saved state. room/ draws a paper that's under way, report/
one that's over, and screens/ the rest.

It uses Stet's look, data table, code field, drop zone, icons, dialogs, toasts, tabs and shortcuts.
Tooltips were left out of the timeline, since a long paper's bars are too thin to point at, and the
card beside it shows the whole question. The timeline is drawn by hand, as there's no part for charts.
