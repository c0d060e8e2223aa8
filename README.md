# Mock Exam With Pacing

A timed practice test that tells apart the marks you lost to not knowing, to rushing and to
second-guessing, and builds your next paper from that. It runs in the browser, with no server, and
keeps everything there. It's written in Stet, whose pages are experimental, and has been tried only
in Chromium.

1. **Paste** your questions into the question bank, or try the sample exam.
2. **Sit** a paper. A to H answer or tick, ← and → move, and M flags.
3. **Replay** it, to see where the minutes went and what each changed answer gained or lost.
4. **Go again.** The next paper has the questions that you pinned in a report, favors your weak spots, and
   has checkpoints where you fell behind.

Questions look like this. `Answer: B` can take the place of the star, and a question of several
paragraphs needs a number in front.

    # Networking (35%)

    Which port does HTTPS use?
    A) 80
    *B) 443
    Why: Port 80 is for plain HTTP.

    Which ports are encrypted? (Choose two.)
    *A) 22
    B) 25
    *C) 443

You can also paste a spreadsheet whose columns are Topic, Question, A, B, C, D, Answer and
Explanation, and type the shares or paste them from the exam's outline. A question has two to eight
options, and any number of them can be right, so long as one is right and one is wrong. To correct its
answer or its topic, paste it again. If you give no topic, it keeps the one that it has, and a new
question goes in General.

    stet run --watch               # serves it at http://127.0.0.1:8080
    stet prove --thorough          # proves the claims
    stet test --thorough --scripts # runs the tests, many of them in Chromium
    stet release                   # writes site/dist, for any host of plain files

## What the brief left open

The thresholds are judgments, and weren't measured on real candidates. An even share of the time is
the paper's limit divided by its number of questions. Reports are worked out afresh from what you
did, so these rules apply to every saved paper.

**Why a mark was lost.** The first that applies is the reason.

| Reason | When |
|-|-|
| Never reached | You never opened the question. |
| Second-guessed | You had the right answer, and changed or cleared it. An answer replaced in under two seconds is a slip, and is ignored. |
| Rushed | You gave it less than five seconds for each option that it asks for, plus one for every 20 characters. Or it's blank, it had less than an even share of the time in all, and the paper ended with less than an even share left, at the bell or handed in. |
| Didn't know | Any other wrong or blank answer. |

**Knowledge** goes by your latest attempt at each question. A right answer that you gave up earns
half. A hurried answer counts a quarter as much, right or wrong, and a rushed blank doesn't count.
If you correct a question's answer, your topic scores and your next paper go by the new one, and the
reports on old papers stay as they were. The scores and the choice of questions ignore an attempt that
asked for another number of options than the bank now does. Checkpoints still go by how that paper was paced.
**Pacing** is the share of the paper that was neither rushed nor never reached.

**A question with several right options** has tick boxes, and takes no more ticks than it asks for. That
many is a full set, and only exactly the right set earns the mark. Fewer make a part answer, which is a
blank in every rule here. A full set that you break in under two seconds is a slip, and is ignored. A change
runs from one full set to the next that differs, and is timed when that one is complete. If you end without
a full set, that's one change, to blank, timed when you last broke a set that wasn't a slip.

**To mark several options,** star each, or give their letters in any order, as in `Answer: A, C`. The label can
also be `Ans:`, `Answers:`, `Correct:`, `Correct answer:` or `Correct answers:`, in any capitals. Commas,
semicolons, spaces or "and" separate the letters, capitals can run together, and a full stop may follow. An
answer that can be read as one option is that option. A question is reported and left out if a letter is
repeated or has no option, if every option is marked, or if its stars and its answer lines don't all agree. So
is one that has another number marked than its wording asks for in round brackets that hold just "Choose" or
"Select" and a number, whatever their capitals and with or without a full stop. The number is in figures, or is
a word up to "twenty".

**The bank's table** hides the right options each time that you open the bank. "Show answers" shows and
hides them, at any width. Its search passes over them.

**A pin** asks for a question on your next paper. It belongs to the question in the bank, so it shows in every
report that has it, the example's too. It lasts until you unpin it, remove the question, start over, or finish a
later paper with an answer on it, right or wrong. A blank or a part answer leaves it. It changes no mark,
score or checkpoint.

**The shares outrank pins.** A pin takes the place of any unpinned question in its topic, and can win its topic
a place that's left over by rounding, but never takes more from another topic. If a topic has more pins than
places, those that you need most go on, in the order below. The plan says how many don't fit, counting any in a
topic with no share, and they stay pinned. Its Pinned and Weak spots columns count what the paper will hold.

**Weak spots** are the questions that you missed at your latest attempt, or got right in a hurry, unless
your attempt before that was right too. A hurried right answer comes back with the rushed ones, even
if it was your first attempt. Inside the shares, each topic is filled first with your pins, then with your
weak spots, then with what you haven't tried, and then with what you got right longest ago. Places left over by
rounding go first to topics that have a pin for them, and then to your weakest. Shares that don't add up to
100% are taken in proportion.

**A topic that's short** is reported, and the other topics divide the places that it can't fill in
proportion to their shares, with those left over by rounding given out as above. One that runs out
gives all that it has, which doesn't make it short, and the rest divide what remains. If the whole bank
is too small, the paper won't start until you shorten it or add questions. A topic with no questions is
reported even if its share rounds down to none.

**A question is done** from the first moment that you leave it with an answer on it, or having given
it an even share of the time over all your visits. It stays done. You leave the last question that
you had open when the paper ends. Falling behind goes by the number done, and if a paper ends with
some still to do, its end is taken as the moment of the next one, though that meets no checkpoint.

**Checkpoints** are counts of questions done. They mark where your last paper began to lose time,
fell a whole question behind an even pace, and was furthest behind. If it never fell behind, there's
one at halfway.

**Time away** is any stretch of more than five seconds in which the page ran in no tab, being closed or
asleep. The clock runs through it, and checkpoints, falling behind and a slip's two seconds go by the
clock. But it's no part of any question's time, and going away isn't leaving the question. The report gives
any total, and its timeline and replay show each stretch. If the saved timer is lost, the time since the
last thing that you did is taken as one. Papers that were finished before the page recorded time away
keep their times.

**A page that you come back to,** by Back or in a tab that was asleep, shows what's saved now. For the moment
that it takes to find that out, it saves no paper, and ignores an answer or a start. A paper that's still
unfinished then carries on, or ends at its bell.

**A `#` line** that has a name and ends with just a share in round brackets, such as `(35%)` or
`(25-35%)`, is always a heading, even with no space after the `#`. Stray text just above it is reported.
Any other `#` line that runs on from a question's wording is part of it, as a comment in code is.

**A question's number,** such as `7.`, `Q7:` or `Question #7)`, is no part of its wording. Nor is a line
that's only `Question 7`, `Question #7` or `Q7`, which begins a question wherever `Question 7.` would,
unless it runs on from an option or an explanation and has no wording below it. A spreadsheet's cell
loses its number too, though `404:` and the `1.` of a list are wording there. A question that's already
in the bank with a number in its wording stays so until it's pasted again, which replaces it and keeps
your attempts. A numbered question can hold a list that counts from 1. Every kind of space in a paste
is read as a plain one.

**A numbered line that runs on from an explanation** is part of it, unless it's the next question. It's that if
its paragraph leads straight to option A, with no other number but a list of its own. So is a line that begins with
"Question", or that has the next question's number, unless the explanation's list has got to that number, or the
next numbered line has it too.

**A label in a question's wording.** Once the wording has begun, and until the first option, a `Why:`,
`Explanation:`, `Rationale:` or `Category:` line is wording, as is an answer's label with nothing after it. A
`Topic:` line there labels the question, and the wording goes on below it. Several explanations are joined. A
topic that no question gets is reported if its line runs on from another and has no share.

**A line that runs on from an option** continues it. But below the last option, one that begins with an unknown
label of one or two words, a colon and a space, such as `Reference: chapter 4`, is reported, and its question is
added without it.

**A question that an earlier version misread,** by cutting its wording short or joining other lines to it, stays
as it is until you paste the same text again. That replaces it, and keeps your attempts and its pin. If you've
changed its text, its answer or its topic since, it's added as a new question, and you can remove the old one.

**A question that's twice in a paste** is found once, and the later copy is kept. If its copies have
different right answers, the page quotes it in a warning before you add them.

**Quotation marks** in tab-separated rows are text, unless they wrap the whole cell. A wrapped cell
can hold tabs and line breaks, but never runs from one line that's a whole question into another.
Otherwise a cell that opens with a lone quote is joined to a later one, if the very next quote ends
that one. Rows with commas or semicolons have to be strict CSV.

**A row with text past its last heading** is reported. A second table can follow the first, with
headings of its own and the same separator.

**An outline's total** is passed over, whatever its figure, if the line's name is just "Total" and you have no
questions in a topic of that name. A range, such as `25-35%` or `25% to 35%`, stands for its middle.

**A topic's name** that's spelled as the bank has it is always that topic, with a share or without. Capitals and
the length of a dash don't matter. A heading keeps a number in front, such as `2.0` or `802.11`, so headings with
different numbers are different topics, in one paste or several. A number is passed over in just two cases, and only
if one name fits in the bank and one in what you pasted:
- A numbered heading with a share finds the bank's topic that has no number. The bank remembers that heading, which
  finds the topic from then on, and one with another number is a new topic.
- An outline finds a topic however either of them is numbered. A name that's new to the bank loses its number there,
  unless that tells it from another.

**The bank has room for about 5 MB,** which is the browser's limit. A paste that doesn't fit gets a
warning, stays in the box and adds nothing. A browser that can save nothing at all keeps the questions
until a reload, and says so.

**A saved paper that can't be read** is reported, and keeps its number until you start over.

## The rules, and how they're checked

The proofs are about how the page works things out from a bank, a clock reading and its log of what you did.
**Reading a paste, saving and loading, and all that the page draws are only tested,** for every rule below. So
no proof says that a question was read as you meant it, or that a saved answer or pin stays saved.

### Making a paper

**Topic counts add up to the paper's length.**
- Proved: they do, and the questions drawn have just the planned counts. A paper is refused only if there are no
  shares or too few questions.
- Only tested: that the page shows that plan and starts that paper.

**No question is repeated.**
- Proved: every question on a paper comes from the bank, and no entry of the bank is drawn twice.
- Only tested: that two copies of a question make one entry, whatever their number, capitals, spacing or order of options.

**The shares are kept, or a shortage is reported.**
- Proved: unless a topic is short, every count is less than one question from its exact share. A topic is marked short
  just when it gets less than it's due, and then it gives all that it has. One with a share and no questions is always marked.
- Only tested: the notices, and matching a topic's spellings.

**A shortage is covered in proportion.**
- Proved: the other topics divide the unfilled places by their shares, rounded up or down, unless one of them runs out.
  Even then, none takes more for its share than a topic that has questions left, give or take a question each.
- Only tested: that the odd places go to pins and then to the weakest topics, and the rounding once a topic runs out.

**Weak spots are favored.**
- Proved: pins aside, each topic is filled in order of need, and then with what you met longest ago. Need goes by your
  latest attempt. A right answer makes a question known just if it was unhurried or your attempt before it was right too,
  so one hurried right answer never clears a miss. Pins aside, a place left over by rounding never goes to a stronger topic
  while a weaker one that was rounded down has a question for it.
- Only tested: that the page uses all your papers, oldest first.

**A corrected answer applies to your earlier attempts.**
- Proved: an attempt is judged by the bank's answer, if you saw those options letter for letter and no two of them are
  alike. A correction drops an attempt just if the bank now asks for another number of options.
- Only tested: options whose capitals or spacing have changed, or that read alike, and that the page uses the corrected attempts.

### Pins

**A pinned question is on your next paper, if the shares have room.**
- Proved: it's left out only if other pins have every place in its topic, or the topic has no places. A place left over by
  rounding goes first to a topic that has a pin for it. Each topic gets just as many pins and weak spots as the plan counts.
- Only tested: the notice about pins that don't fit, that a pinned question is shuffled in and looks no different, and that
  with nothing pinned, papers are drawn as before.

**A pin lasts until it's answered or taken off.**
- Proved: only a question in the bank is pinned. Pinning, unpinning and removing change just the pins named, and a paste or a
  change of share changes none. A question counts as answered just if you didn't clear or break its last answer.
- Only tested: when pins come off by themselves. The end of a paper unpins those answered, starting over unpins all, and
  reloading or deleting a paper unpins none. Nor does going Back to a paper that has ended.

**A pin changes no mark, score or checkpoint.**
- Proved: pinning and unpinning change nothing else in the bank, and your scores go by the same attempts whatever is pinned.
  Marks and checkpoints are worked out without the bank.
- Only tested: that a bank from before there were pins opens.

### Time and pace

**Neither reloading nor being away buys time.**
- Proved: the time used is at least what the device's clock says has passed since the start, even if the saved timer is lost.
  A saved timer never runs backward. An answer at or after the limit changes nothing, and one before the paper ends goes into
  its log. A paper ends when it's handed in, but never after its limit or before the last thing that you did.
- Only tested: that the page keeps the timer and rings the bell, through reloads, closed tabs, three tabs at once, full storage
  and a clock that's set back. Setting it back while the page is closed does buy time.

**Time away counts toward no question.**
- Proved: the questions' times and the time away add up to the time taken. A saved timer notes an absence just when more than
  five seconds pass between two readings of the clock. An absence changes no answer and gets no question done.
- Only tested: that a running page reads the clock every second and as it closes, and logs each absence. Also what a lost
  timer means, and that older papers carry on.

**Unreached questions count against pacing, and leave knowledge alone.**
- Proved: a question is "Never reached" just when the log has nothing for it, and such questions change no knowledge score.
  Pacing is the percentage that was neither unreached nor rushed, rounded down. Knowledge is weighted as above, to the nearest percent.
- Only tested: which questions each score on the page covers.

**Checkpoints follow where you fell behind.**
- Proved: you fell behind just if you were a whole question behind an even pace as you got one done, or as the paper ended.
  The checkpoints are then the three described above, each as far through the new paper as it came in the old. Two may fall
  together, and one at the very start is dropped. Otherwise there's one at halfway. A paper of one question has none. They're
  in order, their reasons are true, and an even pace meets them.
- Only tested: that the page uses your last paper.

**Skipping never helps you meet a checkpoint.**
- Proved: to meet one, you have to have answered that many different questions, or given them an even share of the time.
  Leaving a blank sooner changes no checkpoint's result, and never makes your worst point look better.
- Only tested: the words for early, late and overdue.

### Marking

**A finished paper never changes, and a deleted one never comes back.**
- Proved: once a paper has ended, no answer, absence or hand-in changes that copy of it.
- Only tested: that an older copy isn't saved over it, by a page that you went Back to, or whose tab was frozen or stopped.

**The report is fair.**
- Proved: each question's time and visits are just what the log says. The answer marked is the last that you chose and didn't
  clear. A lost mark is "Second-guessed" just if the right answer had stood for two seconds. "Didn't know" is never said of a
  question that had less than its reading time. Each changed answer is counted, with the mark that it gained or lost.
- Only tested: flags, and the answers that the replay shows partway through.

**A blank that the clock cut short isn't ignorance.**
- Proved: if a paper ends with less than an even share left, a blank that you opened and gave less than an even share is
  "Rushed", or "Second-guessed" if you gave up the right answer. A rushed blank costs pacing, and changes no knowledge score.

**Only the right set earns the mark.**
- Proved: a question is "Right" just when your ticks are exactly its right options. You never have more ticks than it asks for.
  A new tick is refused just if you have a full set. Until the paper ends, any other ticks or unticks just that option.
- Only tested: that a click or a key does that, and the hint.

**A part answer is a blank.**
- Proved: if each part answer were a blank, your times, changes, verdicts and pace would be the same.
- Only tested: that your scores and weak spots go by those alone, and the counts on the answer sheet and at hand-in.

**Ticking isn't changing your mind.**
- Proved: with tick boxes, changes run only between the full sets that stood for two seconds and the set or the blank that you
  ended with, and are timed as above. With one right option, a blank that stood for two seconds counts too.
- Only tested: that banks and papers from before there were tick boxes open with the same results.

### Your bank

**Every line of plain text is kept or reported.**
- Proved: once lines have been gathered into a question, it's either found or reported.
- Only tested: that each line goes to the right question and part, or is reported by itself. A heading that stands apart
  counts as kept even if it has no questions.

**A paste's questions are counted once.**
- Proved: once a paste has been read, its count has each question that was read just once, however many copies there were.
- Only tested: that the bank gets the later copy, and the warning about copies that disagree.

**Nothing is deleted unasked.**
- Proved: the page deletes a paper, removes questions or empties the bank only after a yes in a dialog. Removing takes out just
  the questions named. A paste or a change of share takes out none, though a paste replaces the bank's copy of the same question.
- Only tested: that what goes is what you picked, and finding the copy that an earlier version misread. No proof
  stops a paper or the bank from being saved over.

The proofs don't rule out a panic, which generated tests look for. The tests include a bank of 5,000 and papers of 999, in
Chromium, but set no target for speed. Some rules are checked as the page runs: that a question has two to eight options, of
which some but not all are right, that a paper has questions and time, and that saved data is valid each time that it's read.

## Limits

- **The page has to trust the device.** A clock that's set back doesn't end the paper, and setting it
  back while the page is closed hides that time. Someone who edits the browser's storage can do anything.
- **A browser may put a hidden tab to sleep,** and that's time away. If it wakes the tab now and then,
  each sleep is a stretch of its own.
- **Putting a wrong clock forward counts as time used,** and can end the paper, so correct it between papers.
- **A paper starts even if it can't be saved,** with a warning, and a reload then loses it. That page gives way to a
  tab that has finished the paper, and otherwise keeps its own copy.
- **There are two rare ways to save over a paper.** If two tabs save it at the same instant, the later save wins. And a
  page whose own save failed can bring back a paper that another tab has since deleted.
- **The sample stays in your bank,** and on your papers, until you start over or set its shares to 0.
- **A topic that an earlier version merged** from two numbered headings keeps its share after you paste them again, and is
  reported as empty until you set that to 0.
- **Pins are saved with the bank, and apart from the papers.** If storage is full and only one of them is saved
  as a paper ends, the page warns you, and after a reload a pin may be back, or off too soon.
- **You can unpin only in a report.** If you delete every paper that has the question, its pin stays until the
  question is next set, or you remove it.
- **There's no export.** All that you have is in one browser, and the bank holds about 5 MB. A bank
  from before there were tick boxes grows by about 20 bytes a question when it's next saved, so one that was
  nearly full has to lose some questions first. An older version of the page can't read what this one saves.
- **Capitals and spacing don't tell questions apart,** so of two with the same options that ask about `ls -r` and
  `ls -R`, or that differ only in their indentation, only the later is kept. In separate pastes that's a correction, and gets no warning.
- **A paste that can be read in two ways isn't refused:**
  - `Answer: C` is the third option, even if another option's text is `C`.
  - In CSV, `A,C` with no quotes around it is two cells, so it can be the answer A with the explanation "C".
  - `Topic:` in a paragraph of its own heads the questions below it, and doesn't label the one above. So does
    `Category:`, except in a numbered question's wording.
  - A `Topic:` line can't be part of a question's wording. An explanation or a `Category:` label between the
    wording and the options is part of it, so put those below the options.
  - A stray line just above a number, or above a heading that doesn't end with a share in brackets,
    takes it into one question's wording.
  - A comment in a question's code, such as `# tip (15%)`, is a heading if it ends with such a share.
  - A question of several paragraphs that has no number, or has a paragraph that's only `Q2`, has its
    start reported, but its end can still be added as a question.
  - An explanation ends at a blank line, so an item of its list that follows one begins the next question. So does
    an item that has an unnumbered question just below it, with no blank line.
  - A question that has several paragraphs, or a numbered line that's no list, needs a blank line above it if its
    number is out of turn, or would continue the list in the explanation above. Otherwise its start joins that explanation.
  - A note below the last option is joined to it if it has no label, or a longer one, and so is the second line of
    a note. A line of that option such as `Port: 443` is taken for a note.
  - `Q4:` at the start of a question is its number, and in plain text so is `404:`.
  - `Law 25 - 35%` gives 35% to "Law 25", `Part 1-30%` is a range, and `# The 4% rule` has a share,
    unless the bank has that topic.
  - Every level of heading is a topic, so `## Ports` takes the questions below it into a topic with no share. So does
    a `# ls -l` line in an explanation.
  - A `Topic:` line with a blank line below it and none above labels the question above.
  - Options in two columns are read as one option to a line. An option's line breaks are lost, except in a spreadsheet.
  - `# Risk (12,5%)`, `# Cost (33.333%)` and a spreadsheet's `Law (30%)` are topics of those names, with no share.
- **A spreadsheet's column is dropped with no warning** if its heading is unknown, as "Choice E" is, or is a second Answer.
- **A file has to be UTF-8.** One in Windows-1252 or UTF-16, as Excel can save, gets "That file isn't plain text."
- **Four bugs are known:**
  - A code comment after a blank line, such as `# double it`, splits its question and becomes the topic of those below.
    Take out the blank line.
  - Below four options, a line of explanation that starts with "E. coli" becomes a fifth. Join it to the `Why:` line.
  - In plain text, a ninth option is joined to the eighth, and isn't reported. Keep to eight.
  - When files are opened together, one with no topic takes the last topic of the one before. Add them one at a time.

## The code

In site/src, rules/ has the rules and their claims, with some lemmas in rules/proofs/, and paste/ reads
pasted text. Neither has vars or views. store.stet and papers.stet hold the saved state. room/ draws a
paper that's under way, report/ one that's over, and screens/ the rest. The scripts in test/ drive the built
site with node, for the Back button and sleeping tabs, which a page test can't imitate.

It uses Stet's look, data table, code field, drop zone, icons, dialogs, toasts, tabs and shortcuts.
Tooltips were left out of the timeline, since a long paper's bars are too thin to point at, and the
card beside it shows the whole question. The timeline is drawn by hand, as there's no part for charts.
