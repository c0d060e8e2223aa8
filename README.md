# Mock Exam With Pacing

This is a timed practice test for someone who is studying for a certificate. You paste in multiple-choice
questions and sit a paper. The page then tells you which marks you lost to not knowing, to rushing and to
second-guessing, and builds your next paper from that. It runs in the browser, with no server, and keeps
everything there. It's written in Stet, whose pages are experimental, and it has been tried only in Chromium.

## Your first paper

Run `stet run --watch` in this folder, and open http://127.0.0.1:8080. You can choose "Try a 4-minute sample"
there, or use this exam:

```text
# Networking (50%)

Which port does HTTPS use?
A) 80
*B) 443
Why: Port 80 is for plain HTTP.

Which ports are encrypted? (Choose two.)
*A) 22
B) 25
*C) 443

# Security (50%)

Which of these is a hash?
A) SHA-256
B) AES
Answer: A

Which key decrypts a message that was sent to you?
A) Your public key
*B) Your private key
```

1. Choose "Paste your questions", paste the exam into the box, and choose "Add to the bank".
2. Choose "Plan a paper", then "Shorten the paper to 4", and then "Start the clock".
3. Answer with the mouse or the keys A to H. The keys ← and → move, and M flags a question.
4. Choose "Hand in", and then "Hand it in". The report replays where the minutes went, and shows what each
   changed answer gained or lost. You can pin a question there to have it again.
5. Choose "Plan your next paper". It favors your weak spots, and has checkpoints where you fell behind.

## What is proved, and what is only tested

Stet proves how the page works things out from a bank, a clock reading and its log of what you did. **Reading
a paste, matching topics' names, saving and loading, and all that the page draws are only tested.** So no
proof says that a question was read as you meant it, that a saved answer stays saved, or that a screen uses
and shows the right figures. These things are proved, by the rules further down:

- **A paper has the right questions.** Its topics' counts add up to its length, and no entry of the bank is on
  it twice. Each count is less than one question from its exact share, unless a topic is marked as short. Each
  topic is filled in the order that the rules give, with as many pins and weak spots as the plan counts. A
  paper is refused only if there are no shares or too few questions. A topic that gets less than it's due, or
  has a share and no questions, is always marked. The others cover a shortage in proportion, but who gets its
  odd places is only tested, and so is the rounding once one of them runs out.
- **Reloading buys no time.** The time used is at least what the device's clock says has passed since the
  start. An answer before the end is logged, and one after it changes nothing. The questions' times and the
  time away add up to the time taken. That the page keeps the timer, rings the bell and saves no older copy
  over a paper is only tested.
- **Marking follows your log.** Each question's time, answer, changes and reason for a lost mark are as the
  rules say, and a part answer does just what a blank would. Questions that you never reached cost pacing, and
  change no knowledge score. A corrected answer applies to your earlier attempts, if you saw its options
  letter for letter and no two are alike. Other corrections, flags and the answers partway through a replay
  are only tested.
- **Checkpoints follow where you fell behind.** An even pace meets them, and skipping never helps you meet
  one.
- **A pinned question is on your next paper,** unless other pins have every place in its topic, or the topic
  has none. A pin changes no mark, score or checkpoint. When pins come off by themselves is only tested.
- **Nothing is deleted unasked.** The page deletes a paper, removes questions or empties the bank only after a
  yes in a dialog. A paste takes out no question and no pin, though it replaces the bank's copy of a question.
  That what goes is what you picked is only tested, and no proof stops a paper or the bank from being saved
  over.
- **A pasted question isn't dropped in silence.** Once its lines have been gathered, it's either found or
  reported, and it's counted once. Gathering the lines, and recognizing two copies, are only tested.

The proofs don't rule out a panic, which generated tests look for. The tests include a bank of 5,000 questions
and papers of 999, but set no target for speed. As it runs, the page checks that each question has valid
options, that a paper has questions and time, and that saved data is valid each time that it's read.

## The rules

An *even share* of the time is a paper's limit divided by its number of questions. The thresholds are
judgments, and weren't measured on real candidates.

### Pasting questions

A question has two to eight options, of which at least one is right and one is wrong. You can paste plain
text, as above, or a spreadsheet whose columns are Topic, Question, A, B, C, D, Answer and Explanation. Every
kind of space is read as a plain one. What can't be used is reported by its line, and left out, so every line
of plain text is kept or reported. The first eight problems are listed, and all are marked in the text, which
stays in the box while you look at another screen.

**Answers.** Star each right option, or give the letters in any order, as in `Answer: A, C`. The label can
also be `Ans:`, `Answers:`, `Correct:`, `Correct answer:` or `Correct answers:`, in any capitals. Commas,
semicolons, spaces or "and" separate the letters, capitals can run together, and a full stop may follow. An
answer that can be read as one option is that option. A question is reported if a letter is repeated or has no
option, if every option is marked, or if its stars and answer lines disagree. So is one that has another
number marked than its wording asks for, in round brackets that hold just "Choose" or "Select" and a number.
That can be in figures or a word up to "twenty", and capitals and a full stop don't matter.

**Numbers.** A question's number, such as `7.`, `Q7:` or `Question #7)`, is no part of its wording. A numbered
question can have several paragraphs, and a list that counts from 1. A line that's only `Question 7`,
`Question #7` or `Q7` begins a question too, unless it runs on from an option or an explanation and has no
wording below it. A spreadsheet's cell also loses its number, though `404:` and the `1.` of a list are wording
there.

**Wording.** Once the wording has begun, and until the first option, a `Why:`, `Explanation:`, `Rationale:` or
`Category:` line is wording, and so is an answer's label with nothing after it. A `Topic:` line there labels
the question, and the wording goes on below it.

**Options.** A line that runs on from an option continues it. But below the last option, a line that begins
with an unknown label of one or two words, a colon and a space, such as `Reference: chapter 4`, is reported as
a note, and the question is added without it.

**Explanations.** An explanation ends at a blank line, and several are joined. A numbered line that runs on
from one is part of it, unless it's the next question. It's that if it begins with "Question", or if its
paragraph leads straight to option A with no other number but a list of its own. It's also that if it has the
next question's number, unless the explanation's list has got to that number, or the next numbered line has it
too.

**Headings.** A `#` line gives its topic to the questions below it. One that runs on from a question's wording
is part of that, as a comment in code is. But one that has a name and ends with just a share in round brackets
is always a heading, even with no space after the `#`, and stray text just above it is reported. A topic that
no question gets is reported if its line runs on from another and has no share. A heading that stands apart
and has no questions isn't reported.

**Spreadsheets.** Between tabs, quotation marks are text unless they wrap the whole cell. A wrapped cell can
hold tabs and line breaks, but never runs from one line that's a whole question into another. Otherwise a cell
that opens with a lone quote is joined to a later one, if the very next quote ends that one. Rows with commas
or semicolons have to be strict CSV. A row with text past its last heading is reported. A second table can
follow the first, with its own headings and the same separator.

### Topics and shares

A share can be in a heading, or you can type it or paste the exam's outline. A range, such as `25-35%` or
`25% to 35%`, stands for its middle. An outline's line whose name is just "Total" is passed over, whatever its
figure, unless you have questions in a topic of that name. Shares that don't add up to 100% are taken in
proportion.

A name that's spelled as the bank has it is always that topic, with a share or without. Capitals and the
length of a dash don't matter. A heading keeps a number in front, such as `2.0` or `802.11`, so headings with
different numbers are different topics, in one paste or several. A number is passed over in just two cases,
and only if one name fits in the bank and one in what you pasted:

- A numbered heading with a share finds the bank's topic that has no number. That heading finds the topic from
  then on, and one with another number is a new topic.
- An outline finds a topic however either of them is numbered. A name that's new to the bank loses its number,
  unless that tells it from another.

### The bank

Two copies of a question are one, whatever their number, capitals, spacing or order of options. So to correct
an answer or a topic, paste the question again. If you give no topic, it keeps the one that it has, and a new
question goes in General. Of two copies in one paste the later is kept, and the page warns you first if their
answers differ.

The bank's table hides the right options each time that you open it, and its search passes over them. "Show
answers" shows and hides them, at any width.

The bank has room for about 5 MB. A paste that doesn't fit gets a warning, stays in the box and adds nothing.
A browser that can save nothing at all keeps the questions until a reload, and says so.

### Making a paper

A paper has from 1 to 999 questions, and lasts from 1 to 999 minutes. No question is on it twice. The plan
offers your last paper's length and time.

**Each topic gets its share,** rounded down. The places that are left over go first to topics that have a pin
for them, and then to your weakest. A topic is filled first with your pins, then with your weak spots, then
with what you haven't tried, and then with what you got right longest ago. The plan's Pinned and Weak spots
columns count what the paper will hold.

**Weak spots** are the questions that you missed at your latest attempt, and those that you got right in a
hurry, unless your attempt before that was right too. A hurried right answer comes back with the rushed ones,
even if it was your first attempt.

**A topic that's short** is reported, and gives all that it has. The others divide its unfilled places in
proportion to their shares, rounded as above. One that then runs out isn't called short, and the rest divide
what remains. A topic with no questions is reported even if its share rounds down to none. If the whole bank
is too small, the paper won't start until you shorten it or add questions.

### Pins

A pin asks for a question on your next paper, where it's shuffled in and looks no different. It belongs to the
question in the bank, so it shows in every report that has it, the example's too. It lasts until you unpin it,
remove the question, start over, or finish a later paper with an answer on it, right or wrong. A blank or a
part answer leaves it.

The shares outrank pins. A pin takes the place of any unpinned question in its topic, but takes nothing from
another topic except a place that's left over by rounding. If a topic has more pins than places, those that
you need most go on. The plan says how many don't fit, counting any in a topic with no share, and they stay
pinned.

### The clock and saved papers

The clock has no pause, and a paper ends when you hand it in or its time runs out.

**Time away** is any stretch of more than five seconds in which the page ran in no tab, being closed or
asleep. Checkpoints, falling behind and a slip's two seconds go by the clock, which runs through it. But it's
no part of any question's time, and going away isn't leaving the question. The report gives any total, and its
timeline and replay show each stretch. If the saved timer is lost, the time since the last thing that you did
is taken as one.

**A page that you come back to,** by Back or in a tab that was asleep, shows what's saved now. For the moment
that it takes to find that out, it saves no paper, and ignores an answer or a start. An unfinished paper then
carries on, or ends at its bell. A finished paper never changes, and a deleted one never comes back, but for
the two rare cases under "Limits". A saved paper that can't be read is reported, and keeps its number until
you start over.

### Marking

Reports are worked out afresh from what you did, so these rules apply to every saved paper. The timeline
labels and times each row of a paper of up to 25 questions, and just labels some rows of a longer one. A mark
was lost for the first of these reasons that applies.

| Reason | When |
|-|-|
| Never reached | You never opened the question. |
| Second-guessed | You had the right answer, and changed or cleared it. |
| Rushed | You hurried, by giving it less than five seconds for each option that it asks for, plus one for every 20 characters. Or it's blank, it had less than an even share of the time in all, and the paper ended with less than an even share left, at the bell or handed in. |
| Didn't know | It's any other wrong or blank answer. |

An answer that you replace, clear or break in under two seconds is a **slip,** and is ignored.

**A question with several right options** has tick boxes, and takes no more ticks than it asks for. That many
is a full set, and only exactly the right set earns the mark. Fewer make a part answer, which is a blank in
every rule here. A change runs from one full set to the next that differs, and is timed when that one is
complete. If you end without a full set, that's one change, to blank, timed when you last broke a set that
wasn't a slip. With one right option, a blank that stood for two seconds counts as a change too.

**Knowledge** goes by your latest attempt at each question. A right answer that you gave up earns half, and a
hurried answer counts a quarter as much, right or wrong. An unreached question or a rushed blank doesn't
count. **Pacing** is the share of the paper that was neither rushed nor never reached. Knowledge is given to
the nearest percent, and pacing is rounded down.

**If you correct an answer,** your topic scores and your next paper go by the new one, and old reports stay as
they were. An attempt is ignored there if it asked for another number of options than the bank now does.
Checkpoints still go by how that paper was paced.

### Checkpoints

A question is **done** from the first moment that you leave it with an answer on it, or having given it an
even share of the time over all your visits. It stays done. You leave the last question that you had open when
the paper ends. Falling behind goes by the number done. If a paper ends with some still to do, its end is
taken as the moment of the next one, though that meets no checkpoint.

Checkpoints are counts of questions done. They mark where your last paper began to lose time, fell a whole
question behind an even pace, and was furthest behind, each as far through the new paper as it came in the
old. Two may fall together, and one at the very start is dropped. If you never fell behind, there's one at
halfway. A paper of one question has none.

### Data from earlier versions

Banks and papers that earlier versions saved open with the same results, but an older page can't read what
this one saves. Papers that were finished before the page recorded time away keep their times. A bank from
before there were tick boxes grows by about 20 bytes a question when it's next saved, so one that was nearly
full has to lose some questions first.

A question that was saved with its number, cut short, or joined to other lines stays so until you paste it
again, which replaces it and keeps your attempts and its pin. One that was cut or joined needs the very same
text. If you've changed its text, answer or topic since, it's added as a new question, and you can remove the
old one. If two numbered topics were merged, pasting their headings again moves their questions, but the old
topic keeps its share, and is reported as empty until you set that to 0.

## Limits

### Time and saving

- The page has to trust the device. Setting its clock back doesn't end a paper, and doing so while the page is
  closed buys time. Putting a wrong clock forward again counts as time used, and can end the paper, so correct
  it between papers. Someone who edits the browser's storage can do anything.
- A browser may put a hidden tab to sleep, and each sleep is a stretch of time away.
- A paper starts even if it can't be saved, with a warning, and a reload then loses it. A page that couldn't
  save gives way to a tab that has finished the paper, and otherwise keeps its own copy.
- There are two rare ways to save over a paper. If two tabs save it at the same instant, the later save wins.
  And a page whose own save failed can bring back a paper that another tab has since deleted.
- Pins are saved apart from papers. If storage is full and only one of them is saved as a paper ends, the page
  warns you, and after a reload a pin may be back, or off too soon.
- There's no export, so all that you have is in one browser.

### In the bank

- You can unpin only in a report. If you delete every paper that has the question, its pin stays until the
  question is next set, or you remove it.
- The sample stays on your papers beside your own questions, until you start over or set its shares to 0.
- Two questions with the same options are one if they differ only in capitals or indentation, as those on
  `ls -r` and `ls -R` do, so reword one. Only the later is kept, and in separate pastes there's no warning.

### Known bugs in pasting

- A code comment after a blank line, such as `# double it`, splits its question and becomes the topic of those
  below. Take out the blank line.
- Below four options, a line of explanation that starts with "E. coli" becomes a fifth. Join it to the `Why:`
  line.
- In plain text, a ninth option is joined to the eighth, and isn't reported. Keep to eight.
- When files are opened together, one with no topic takes the last topic of the one before. Add them one at a
  time.

### Pastes that can be read in two ways

The page doesn't refuse these, and most of them get no warning.

**Answers and options**
- `Answer: C` is the third option, even if another option's text is `C`. Use a star.
- Options in two columns are read as one to a line, so give each its own line. An option's line breaks are
  lost, except in a spreadsheet.
- A note below the last option is joined to it if it has no label or a longer one, and so is a note's second
  line. A line of that option such as `Port: 443` is taken for a note.

**Wording and numbers**
- `Q4:` at the start of a question is its number, and in plain text so is `404:`.
- A stray line just above a number, or above a heading that has no share in brackets, takes it into one
  question's wording.
- A question of several paragraphs that has no number, or has a paragraph that's only `Q2`, has its start
  reported, but its end can still be added as a question.
- A `Topic:` line can't be wording. An explanation or a `Category:` label just above the options is, so put
  those below.
- An item of an explanation's list begins the next question if it follows a blank line, or has an unnumbered
  question just below it.
- A question that has several paragraphs, or a numbered line that's no list, needs a blank line above it if
  its number is out of turn or would continue the list in the explanation above. Otherwise its start joins
  that explanation.

**Topics and shares**
- `Topic:` in a paragraph of its own heads the questions below it, and so does `Category:`, except in a
  numbered question's wording. With no blank line above it and one below, it labels just the question above.
- Every level of heading is a topic, so `## Ports` takes the questions below it into a topic with no share.
  Take such lines out. A `# ls -l` line in an explanation does the same, and a comment such as `# tip (15%)`
  is a heading even in code.
- `# Risk (12,5%)`, `# Cost (33.333%)` and a spreadsheet's `Law (30%)` are topics of those names, with no
  share. Write `12.5%` or `33.33%`, and give a spreadsheet's shares separately.
- `Law 25 - 35%` gives 35% to "Law 25", `Part 1-30%` is a range, and `# The 4% rule` has a share unless the
  bank has that topic.

**Spreadsheets and files**
- In CSV, `A,C` with no quotes is two cells, so it can be the answer A with the explanation "C".
- A column is dropped if its heading is unknown, as "Choice E" is, or if it's a second Answer. Head it E, and
  put all the letters in one cell.
- A file in Windows-1252 or UTF-16, as Excel can save, gets "That file isn't plain text." Save it as UTF-8.

## The code

    stet prove --thorough          # proves the claims
    stet test --thorough --scripts # runs the tests, many of them in Chromium
    stet release                   # writes site/dist, for any host of plain files

The program is in site/src, and starts at app.stet. Neither rules/ nor paste/ has vars or views.

| Where | What's there |
|-|-|
| rules/ | These are the rules and their claims. A `proof fn` here is a promise to the user. sitting.stet is a paper's log, and sitting/ has its answer sheet, visits and time away. topic_names.stet finds a topic by its name. |
| rules/proofs/ | These lemmas are only steps in those proofs. |
| paste/ | paste.stet chooses between spreadsheet.stet and plain_text.stet. For plain text, lines.stet classifies each line, numbering.stet tells a question's number from a list's, and open_draft.stet builds the question. shares.stet reads shares and outlines. |
| paste/earlier.stet | This finds the bank's copy of a question that an earlier version read differently. Its old reader is a copy on purpose, and doesn't follow today's rules. |
| store.stet, papers.stet | These hold the saved bank and papers. catching_up.stet keeps a page that has just woken from saving. |
| room/, report/, screens/ | These draw a paper that's under way, one that's over, and the other screens. |
| sample/ | This is the sample exam, and the example's report. |

Tests are in the .tests files, and share their helpers through rules/fixtures.tests, paste/steps.tests and
screens/steps.tests. Spec functions and the tests' slow models look like the code that they check, and have to
stay separate from it. The scripts in test/ drive the built site with node, for the Back button and sleeping
tabs, which a page test can't imitate.

The page uses Stet's look, data table, code field, drop zone, icons, dialogs, toasts, tabs and shortcuts.
Tooltips were left out of the timeline, since a long paper's bars are too thin to point at, and the card
beside it shows the whole question. The timeline is drawn by hand, as there's no part for charts.
