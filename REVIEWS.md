# Reviews

## 2027-01-08, at d65e429

I drove the built site in Chromium 156, with real clicks, keys and time. I found five bugs, and the
first loses a finished paper.

**What I tried, and found right.** Thirty random papers on six banks, with pins and shortages, against a
model of the counts, shares, repeats, pins and marks. One paper sat to the bell through a reload, with its
verdicts, scores and checkpoints checked by hand. Keys after clicks and in dialogs, a double click on Pin, a
second tab that was frozen through a hand-in, files with a byte order mark, and "Show answers" at 390 pixels.
A bank of 5,000 with 30 papers of 200, where no step took much over two seconds. I also tried about 30 odd
pastes and 11 outlines. No proved rule failed.

### Bugs, worst first

**1. The browser's Back button can replace a finished paper with an earlier state of it.**

1. With a bank of 30 questions, start a paper of 4 questions in 1 minute, and get the first right.
2. In that tab, go to another site. Then open the page again by its address, in the same tab or a new one.
3. Get the other three right, hand in, and pin question 1. The report says "Handed in after 0:07" and "4 of 4".
4. Wait until the minute is over. In the first tab, press Back until you reach the page that you left in step 2.

The report should stay as it was, and so should the pin, since no later paper was finished. It now says "The
time ran out at 1:00", "Time away: 0:52" and "1 of 4", with three questions "Never reached", and the pin is off.
There's no warning, and it's the same after a reload, so the three answers are gone.

The answers were also lost when the bell ended the paper. After "Start over" in step 3, the erased paper came
back in Progress. Each time, Chromium had restored the page from its back/forward cache, without loading it
again. Pressing Back before the minute was over did no harm.

**2. A numbered list in an explanation becomes the start of the next question.**

    Which port does HTTPS use?
    A) 80
    *B) 443
    Why: Remember two things:
    1. Port 80 is plain HTTP.
    2. Port 443 adds TLS.

    Which port does SSH use?
    *A) 22
    B) 23

The list belongs to the explanation, or should at least be reported. The page says "Found 2 questions", with no
warning. The explanation is cut to "Remember two things:", and on the paper the second question reads "Port 80 is
plain HTTP. 2. Port 443 adds TLS. Which port does SSH use?", which gives away the first one's answer. It also
happens if the questions are numbered 2 and 3, and if an explanation just wraps before a number, as in "Why: HTTPS
uses port" and then "443. Port 80 is for HTTP."

**3. A code comment after a blank line splits a numbered question, and takes the later ones off the exam.**

    # Python (100%)

    1. What does this print?
    x = 1

    # double it
    print(x * 2)
    *A) 2
    B) 11

    2. Which port does SSH use?
    *A) 22
    B) 23

README.md says that a question with a number can have several paragraphs, and this comment has no share. So both
questions should go in Python, whole. The page reports the start of the first, with the advice "give it a number",
though it has one. It adds a question whose whole wording is "print(x * 2)". That and question 2 go in a new topic,
"double it", whose share is 0, so no paper draws them.

**4. An explanation that starts with "E. coli" becomes a fifth option.**

    Which causes most UTIs?
    A) Staph
    *B) Escherichia
    C) Proteus
    D) Klebsiella
    Explanation:
    E. coli causes about 80% of them.

The question has four options and an explanation. With no warning, it's added with no explanation, and with an
option E, "coli causes about 80% of them." The same happens if that line follows `Answer: B`.

**5. A ninth option is joined to the eighth.** Paste a plain-text question with options `A) optA` to `I) optI`, and
star B. It should be reported, since README.md allows eight at most. It's added with no warning, and option H reads
"optH I) optI". If I is starred too, H reads "optH *I) optI", and B alone earns the mark.

### For the owner to decide

I saw each of these. README.md names the first six.

- **A pin can miss the next paper,** though the ticket says that it goes on. With 8 pins in two topics and a paper of 4,
  four waited, and the plan said so. Should pins outrank the shares when the paper has room for them?
- **Pins can't be taken off once their papers are deleted.** Eight such pins filled the whole plan for a paper of 8.
- **Some pastes get a wrong answer or wording, with no warning.** `Answer: C` with the options C, B and Go marks Go as
  right. In CSV, `A,C` without quotes is the answer A. A title just above `# Networking` puts both lines in the first
  question's wording. And the end of an unnumbered question of two paragraphs is added by itself, though its start is reported.
- **Questions that differ only in capitals or spacing are one question.** Pasting one on `ls -r` replaced one on `ls -R`,
  with just "Updated 1". Two Python questions that differ only in indentation can't both be kept.
- **Setting the device's clock back while the page is closed buys time.** Twenty seconds back returned twenty seconds.
- **If the paper can't be saved at hand-in, its pins still come off.** The page warns. After a reload the paper is under
  way again, without the pin.
- **Any unknown line just below the last option is joined to it,** with no warning. `Ans: B` there gave the option
  "443 Ans: B", which shows the answer on the paper. An option's line breaks are lost too, so two options of code can end up alike.
- **A spreadsheet's column with an unknown heading is dropped,** with no warning. Under "Choice E", that lost an option.
- **A share typed as `35%`, `12,5` or `33.333` goes back to its old value,** with no message.
