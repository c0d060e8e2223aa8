// A small exam on computing, for trying the page out.
import ../paste/plain_text { read_plain_text }
import ../paste/reading { Reading }
import ../rules/bank { Bank }
import ../rules/pace { checkpoints }
import ../rules/paper { Paper }
import ../rules/sitting { Act, Sitting }

const text: Str = embed "questions.txt"

// The sample is the same for everyone, so it's read without her bank.
pub fn questions() -> Reading { read_plain_text(text, Bank()) }

// Each step gives its second, its question's position and what the candidate did. She sinks two
// minutes into question 4, talks herself out of question 2, and then has to hurry.
const script: List<(Int, Int, Act)> = [
  (16, 0, :choose(2)),
  (22, 1, :open), (46, 1, :choose(2)), (50, 1, :flag),
  (55, 2, :open), (70, 2, :choose(0)),
  (75, 3, :open), (178, 3, :choose(3)), (184, 3, :flag),
  (190, 4, :open), (215, 4, :choose(0)), (245, 4, :choose(3)),
  (255, 5, :open), (310, 5, :choose(2)),
  (320, 1, :open), (356, 1, :choose(1)),
  (365, 6, :open), (392, 6, :choose(3)),
  (400, 7, :open), (433, 7, :choose(1)),
  (440, 8, :open), (444, 8, :choose(3)),
  (447, 9, :open), (451, 9, :choose(0)),
  (454, 3, :open),
]

// A made-up sitting of twelve questions in eight minutes, to show what a report is like.
pub fn example_sitting() -> Sitting {
  all = questions().questions
  picked = [0, 16, 25, 2, 14, 32, 4, 17, 24, 37, 8, 20].map(index => all[index])
  limit = 8 * 60_000
  made = Paper { questions: picked, limit, checkpoints: checkpoints(none, picked.size, limit) }
  var example = Sitting(0, made, Moment.epoch())
  for (second, position, act) in script { example.record(position, act, second * 1000) }
  example.finish(limit)
  example
}
