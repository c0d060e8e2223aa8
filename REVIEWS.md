# Reviews

Of the bugs below, **3, 4, 5 and 11 are still open,** and the others have been fixed. The owner has decided that
pins don't outrank the shares, and that a note below the last option is reported. The other gaps are undecided.

## 2027-01-08, at d65e429

I drove the built site in Chromium 156, with real clicks, keys and time. I found five bugs, and the
first loses a finished paper.

**What I tried, and found right.** Thirty random papers on six banks, with pins and shortages, against a
model of the counts, shares, repeats, pins and marks. One paper sat to the bell through a reload, with its
verdicts, scores and checkpoints checked by hand. Keys after clicks and in dialogs, a double click on Pin, a
second tab that was frozen through a hand-in, files with a byte order mark, and "Show answers" at 390 pixels.
A bank of 5,000 with 30 papers of 200, where no step took much over two seconds. I also tried about 30 odd
pastes and 11 outlines. No proved rule failed.

### Bugs, worst first

**1. The browser's Back button can replace a finished paper with an earlier state of it.**

1. With a bank of 30 questions, start a paper of 4 questions in 1 minute, and get the first right.
2. In that tab, go to another site. Then open the page again by its address, in the same tab or a new one.
3. Get the other three right, hand in, and pin question 1. The report says "Handed in after 0:07" and "4 of 4".
4. Wait until the minute is over. In the first tab, press Back until you reach the page that you left in step 2.

The report should stay as it was, and so should the pin, since no later paper was finished. It now says "The
time ran out at 1:00", "Time away: 0:52" and "1 of 4", with three questions "Never reached", and the pin is off.
There's no warning, and it's the same after a reload, so the three answers are gone.

The answers were also lost when the bell ended the paper. After "Start over" in step 3, the erased paper came
back in Progress. Each time, Chromium had restored the page from its back/forward cache, without loading it
again. Pressing Back before the minute was over did no harm.

**2. A numbered list in an explanation becomes the start of the next question.**

    Which port does HTTPS use?
    A) 80
    *B) 443
    Why: Remember two things:
    1. Port 80 is plain HTTP.
    2. Port 443 adds TLS.

    Which port does SSH use?
    *A) 22
    B) 23

The list belongs to the explanation, or should at least be reported. The page says "Found 2 questions", with no
warning. The explanation is cut to "Remember two things:", and on the paper the second question reads "Port 80 is
plain HTTP. 2. Port 443 adds TLS. Which port does SSH use?", which gives away the first one's answer. It also
happens if the questions are numbered 2 and 3, and if an explanation just wraps before a number, as in "Why: HTTPS
uses port" and then "443. Port 80 is for HTTP."

**3. A code comment after a blank line splits a numbered question, and takes the later ones off the exam.**

    # Python (100%)

    1. What does this print?
    x = 1

    # double it
    print(x * 2)
    *A) 2
    B) 11

    2. Which port does SSH use?
    *A) 22
    B) 23

README.md says that a question with a number can have several paragraphs, and this comment has no share. So both
questions should go in Python, whole. The page reports the start of the first, with the advice "give it a number",
though it has one. It adds a question whose whole wording is "print(x * 2)". That and question 2 go in a new topic,
"double it", whose share is 0, so no paper draws them.

**4. An explanation that starts with "E. coli" becomes a fifth option.**

    Which causes most UTIs?
    A) Staph
    *B) Escherichia
    C) Proteus
    D) Klebsiella
    Explanation:
    E. coli causes about 80% of them.

The question has four options and an explanation. With no warning, it's added with no explanation, and with an
option E, "coli causes about 80% of them." The same happens if that line follows `Answer: B`.

**5. A ninth option is joined to the eighth.** Paste a plain-text question with options `A) optA` to `I) optI`, and
star B. It should be reported, since README.md allows eight at most. It's added with no warning, and option H reads
"optH I) optI". If I is starred too, H reads "optH *I) optI", and B alone earns the mark.

### For the owner to decide

I saw each of these. README.md names the first six.

- **A pin can miss the next paper,** though the ticket says that it goes on. With 8 pins in two topics and a paper of 4,
  four waited, and the plan said so. Should pins outrank the shares when the paper has room for them?
- **Pins can't be taken off once their papers are deleted.** Eight such pins filled the whole plan for a paper of 8.
- **Some pastes get a wrong answer or wording, with no warning.** `Answer: C` with the options C, B and Go marks Go as
  right. In CSV, `A,C` without quotes is the answer A. A title just above `# Networking` puts both lines in the first
  question's wording. And the end of an unnumbered question of two paragraphs is added by itself, though its start is reported.
- **Questions that differ only in capitals or spacing are one question.** Pasting one on `ls -r` replaced one on `ls -R`,
  with just "Updated 1". Two Python questions that differ only in indentation can't both be kept.
- **Setting the device's clock back while the page is closed buys time.** Twenty seconds back returned twenty seconds.
- **If the paper can't be saved at hand-in, its pins still come off.** The page warns. After a reload the paper is under
  way again, without the pin.
- **Any unknown line just below the last option is joined to it,** with no warning. `Ans: B` there gave the option
  "443 Ans: B", which shows the answer on the paper. An option's line breaks are lost too, so two options of code can end up alike.
- **A spreadsheet's column with an unknown heading is dropped,** with no warning. Under "Choice E", that lost an option.
- **A share typed as `35%`, `12,5` or `33.333` goes back to its old value,** with no message.

## 2027-01-08, a second look, at 12a0206

The code is as it was for the review above, so I looked elsewhere, and didn't try its findings again. I drove the
built site in Chromium 156, with real clicks, keys and time. I found six more bugs, all in reading what's pasted.
None loses a paper.

**What I tried, and found right.** Killing the browser during a paper, and just after a pin, a paste and "Start
over". Four tabs on one paper, whose clocks agreed after 45 seconds. Reloading the instant after an answer, where
the browser asks first, and going on anyway lost that answer once in twelve. The bell with the hand-in dialog open.
A broken full set, and answers corrected and then corrected back, with the scores checked by hand. Removing questions
under a search, odd lengths and minutes, Caps Lock and Ctrl, Back during a paper, a double click on "Start the clock",
and the replay's controls. A bank of 5,000 in 1,000 topics, which took under four seconds to add, and a paper of 999
with every question answered, at under 30 ms a key. I also tried about 45 odd pastes, two outlines and seven files.
No proved rule failed.

### Bugs, worst first

**6. A line such as `Rationale:` or `Category:` in a question's wording cuts the question short.**

    # Change control (100%)

    1. Read this change request.
    Change: reboot the server
    Rationale: memory leak
    What is missing from it?
    *A) A rollback plan
    B) A reason
    Why: Every change needs one.

All four lines above the options are the wording, so they should be kept, or the question reported. The page says
"Found 1 question", with no warning, and keeps only "Read this change request. Change: reboot the server". The other
two lines are lost, so the paper never asks the question. With no `Why:` line, they become its explanation.

Likewise, under `# Security (100%)`, the wording `1. What does this event record?`, `Event ID: 4625`, `Category: Logon`
loses its third line. That question goes in a new topic, "Logon", whose share is 0, so no paper draws it.

**7. Topics that differ only in a number in front become one, and a share is lost.** Paste ten questions under each of
`# 802.11 Standards (60%)`, `# 802.3 Standards (30%)` and `# Routing (10%)`.

There should be three topics, and a paper of 10 should take 6, 3 and 1, since SPEC.md says that it keeps the official
shares. The page says "Found 30 questions: Standards 20, Routing 10". The 60% is gone, and the plan takes 8 from
"Standards" at 30% and 2 from Routing. The only hint is that the shares "add up to 40%". `# 1.1 Overview (60%)` and
`# 2.1 Overview (40%)` merge too. If the bank has the two full names, from a spreadsheet, an outline that spells them
the same way matches neither, and leaves both with no share.

**8. A topic with a long dash in its name doesn't match itself.** Add a spreadsheet with ten questions in
`Law – Contracts`, which has an en dash, and ten in `Tax`. Then paste this outline:

    Law – Contracts: 60%
    Tax: 40%

The names are the same letter for letter, so a paper of 10 should take 6 and 4. The dialog says "Law - Contracts: 60%,
with 0 in the bank", with a hyphen. The plan then takes all 10 from Tax, and reports a shortage that isn't there:
"Law - Contracts needs 6, and the bank has 0."

Headings do it too. Add questions under `# Law – Contracts (100%)`, and then correct one's answer under
`# Law – Contracts`. With no warning, that question moves to a second topic that looks the same and has no share.

**9. Of several explanations, only the last is kept.**

    Which port does HTTPS use?
    A) 80
    Why: That is plain HTTP.
    *B) 443
    Why: That is HTTP over TLS.
    C) 22
    Why: That is SSH.

All three should be kept, or the question reported. There's no warning, and the report explains the right answer, 443,
with just "That is SSH." An `Explanation:` line followed by a `Rationale:` line loses the first in the same way.

**10. A `Topic:` line between a question's number and its wording is lost.**

    Question 1
    Topic: Networking
    Which port does HTTPS use?
    A) 80
    *B) 443

This is one question, in Networking. The page says "1 will be left out", quotes nothing, and advises "give it a number",
though it has one. Nothing is left out: the question is added to General, and Networking never appears.

**11. A file with no topic takes the last topic of the file that's opened with it.** The bank has "What is the VAT
rate?" in Tax. With "Open a file", choose two files: one of questions under `# Law (50%)`, and then one that has just
the VAT question, with another answer and no heading.

README.md says that a question with no topic keeps the one that it has, and the page does say Tax if the second file
is opened alone. Opened together, the VAT question moves to Law, and Tax is left empty. The only hint is the count for Law.

### For the owner to decide

I saw each of these.

- **The sample stays in her exam.** After "Try a 4-minute sample", I pasted 30 questions under `# Law (100%)`. The plan
  for 12 took 6 from the sample's topics. Should the page offer to take the sample out?
- **Putting a wrong clock right ends the paper.** Seconds into a paper of 30 minutes, I set the clock back an hour and
  then restored it. The report said "The time ran out at 30:00". I simulated the clock in the page.
- **Every level of heading is a topic.** Under `# Networking (60%)`, a subheading such as `## Ports` or `### Question 1`
  takes the questions below it into a new topic with no share. So does a `# ls -l` line in an explanation, with no
  warning, which whoever fixes bug 3 should try.
- **A `Topic:` line with no blank line above it and one below it labels the question above,** even if the topic before
  was given as a heading in just that form. Two questions swapped topics that way.
- **Options in two columns are read as two options.** `A) 80   C) 22` above `B) 443   D) 25`, with `Answer: B`, is added
  with no warning, and its right option reads "443   D) 25".
- **A spreadsheet's second Answer column is dropped,** with no warning, so a question whose answers were A and C got just A.
- **A heading's share can become part of its name.** `# Risk (12,5%)`, `# Cost (33.333%)` and a spreadsheet's `Law (30%)`
  are topics of those names, with no share.
- **A file in Windows-1252 or UTF-16,** as Excel can save, is refused with "That file isn't plain text." The first had
  just a few characters such as £ and é. The message doesn't say to save it as UTF-8.
