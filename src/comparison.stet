// Compares the features of the records in costly stretches with those of the records elsewhere.
//
// It takes two passes. The first nominates features from the costly records, in limited memory, and
// the second counts those exactly.
import ./features { Column, Question }
import ./records { Format, Record }

// Any answer that more than one costly record in this many gives is sure to be nominated.
const max_nominees = 4096

// With more answers than this, a column is taken to hold ids, times or the like.
const max_categories = 32

// An answer to such a column is only a clue to one stretch if it has this share of it.
const min_share = 0.05

// So a value that's half as common has over one record in 40, and is sure to be among this many.
const max_rivals = 64

// A G statistic that chance alone reaches about once in a hundred tries.
const min_evidence = 7.0

const max_clues_per_column = 3

type Votes = Map<List<u8>, Int>

// This is the Misra-Gries summary: when there are too many answers, each loses a vote. Returns
// whether they did.
fn vote(edit votes: Votes, answer: [u8], limit: Size) -> ignorable Bool {
  votes.get_or_insert(answer, 0) += 1
  if votes.size <= limit { return false }
  for _, edit count in votes { count -= 1 }
  votes.retain((_, count) => count > 0)
  true
}

pub type Nominees {
  format: Format,
  // The votes for each answer, by the question's index.
  votes: List<Votes> = [],
  // The indexes of the questions that have had more answers than can be kept.
  thinned: Set<Int> = Set(),
  // The commonest values in each stretch and column, which a longer stretch's could crowd out of
  // `votes`.
  rivals: Map<(Size, Column), Votes> = Map(),
  scratch: List<u8> = [],
}

pub fn Nominees.new(format: Format) -> Nominees { Nominees { format } }

pub fn Nominees.add(edit self, costly: Record, stretch: Size) {
  features.each_feature(costly, @format, edit @scratch, (question, answer) => {
    while @votes.size <= question.index() { @votes.push(Map()) }
    if vote(edit @votes[question.index()], answer, max_nominees) { @thinned.add(question.index()) }
    if question is :field(column, :value) {
      vote(edit @rivals.get_or_insert((stretch, column), Map()), answer, max_rivals)
    }
  })
}

// Where a record is. Stretches are numbered from 0, in the input's order.
pub type Group = stretch(Size) | elsewhere

// How many records are in each group. Stretches that have none are left out.
type Tally { by_stretch: Map<Size, Int> = Map(), elsewhere: Int = 0 }

fn Tally.add(edit self, group: Group) {
  match group {
    :stretch(number) => @by_stretch.get_or_insert(number, 0) += 1
    :elsewhere => @elsewhere += 1
  }
}

fn Tally.costly(self) -> Int { @by_stretch.values().sum() }

// What's known of the answers to one question.
type Answers {
  // Which records give each answer that was nominated.
  tallies: Map<List<u8>, Tally>,
  // How many different answers the costly records give, as far as `max_nominees`.
  costly_count: Size,
  // The different answers in the whole input, until there are more than `max_categories`. It starts
  // with the nominees. It's only kept for a column's values, as no rule needs it for the rest.
  seen: Set<List<u8>>,
}

fn Answers.of(question: Question, nominated: [List<u8>], was_thinned: Bool) -> Answers {
  is_value = question is :field(_, :value)
  Answers {
    tallies: Map.of(nominated, answer => (answer, Tally {})),
    costly_count: if was_thinned { max_nominees } else { nominated.size },
    seen: if is_value { Set.of(nominated.first_items(max_categories + 1)) } else { Set() },
  }
}

// Which records' answers are meant.
type Scope = costly_records | whole_input

// Whether there are too many different answers for them to be categories.
fn Answers.are_many(self, scope: Scope) -> Bool {
  count = match scope {
    :costly_records => @costly_count
    :whole_input => @seen.size
  }

  count > max_categories
}

// This may be called for every field of the input, so the cost of a call would show.
inline fn Answers.see(edit self, value: [u8]) {
  if not @are_many(:whole_input) and not @seen.has(value) { @seen.add(value) }
}

pub type Counts {
  format: Format,
  // By the question's index. It ends with the last question that a costly record answers.
  answers: List<Answers>,
  // How many of a stretch's records have each of the column's commonest values there.
  rivals: Map<(Size, Column), Map<List<u8>, Int>>,
  records: Tally = Tally {},
  scratch: List<u8> = [],
}

pub fn Counts.of(nominees: Nominees) -> Counts {
  answers = List.filled_by(nominees.votes.size, index => {
    Answers.of(Question.at(index), nominees.votes[index].keys(), nominees.thinned.has(index))
  })

  var rivals = copy nominees.rivals
  for _, edit votes in rivals {
    for _, edit count in votes { count = 0 }
  }

  Counts { format: nominees.format, answers, rivals }
}

pub fn Counts.add(edit self, record: Record, group: Group) {
  @records.add(group)
  features.each_feature(record, @format, edit @scratch, (question, answer) => {
    edit answers = @answers.get(question.index()) else return
    if edit answers.tallies.get(answer) is some(tally) {
      tally.add(group)
    } else if question is :field(_, :value) {
      // `seen` began with the nominees, so only this kind of value can be new to it.
      answers.see(answer)
    }

    if group is :stretch(number)
        and question is :field(column, :value)
        and edit @rivals.get((number, column)) is some(rivals)
        and edit rivals.get(answer) is some(count) {
      count += 1
    }
  })
}

// A record that counts on neither side still shows how many values its columns have.
pub fn Counts.leave_out(edit self, record: Record) {
  record.each_field(@format, (column, field) => {
    edit answers = @answers.get(features.field_index(column, :value)) else return
    features.abridge(field, value => answers.see(value))
  })
}

// A feature that's commoner in costly records. `costly` and `elsewhere` count the records that have
// it, and `stretches` counts those in which it stands out.
pub data Clue {
  question: Question,
  description: Text,
  costly: Int,
  elsewhere: Int,
  stretches: Int,
  evidence: F64,
}

// `clues` has the best first.
pub data Comparison { costly: Int, elsewhere: Int, stretches: Int, clues: List<Clue> }

pub fn Counts.compare(self) -> Comparison {
  var clues = List<Clue>()
  for index, answers in @answers {
    for answer, tally in answers.tallies {
      if @clue(Question.at(index), answer, tally) is some(clue) { clues.push(clue) }
    }
  }

  // Any one stretch has its own dates and serial numbers, so what many share comes first.
  clues.sort_by(clue => (-clue.stretches, -clue.evidence))
  Comparison {
    costly: @records.costly(),
    elsewhere: @records.elsewhere,
    stretches: @records.by_stretch.size,
    clues: without_repeats(clues),
  }
}

fn Counts.clue(self, question: Question, answer: [u8], tally: Tally) -> Clue? {
  if @records.elsewhere == 0 { return none }
  usual_share = F64(tally.elsewhere) / F64(@records.elsewhere)
  var stretches = List<Size>(), highest_share = 0.0
  for number, count in tally.by_stretch {
    share = F64(count) / F64(@records.by_stretch[number])
    if share >= 2.0 * usual_share or share >= usual_share + 0.25 { stretches.push(number) }
    highest_share = max(highest_share, share)
  }

  if stretches.is_empty() { return none }
  answers = @answers[question.index()]
  if stretches is [only]
      and (is_like_an_id(answers, highest_share) or @is_like_a_time(question, answer, only)) {
    return none
  }

  // The more answers were tried, the more of them stand out by chance.
  evidence = g_statistic(tally.costly(), @records.costly(), tally.elsewhere, @records.elsewhere)
  if evidence < min_evidence + 2.0 * F64(answers.costly_count).ln() { return none }
  Clue {
    question,
    description: features.describe(question, answer),
    costly: tally.costly(),
    elsewhere: tally.elsewhere,
    stretches: stretches.size,
    evidence,
  }
}

// Every id is found in just one place, and that says nothing. `share` is the most of any stretch
// that gives the answer.
fn is_like_an_id(answers: Answers, share: F64) -> Bool {
  answers.are_many(:costly_records) and share < min_share
}

// A time that a few neighbors share says nothing, as the times around it are just as common. One
// stretch may cover only a few, so it takes the whole input to show that the column has many.
fn Counts.is_like_a_time(self, question: Question, answer: [u8], stretch: Size) -> Bool {
  :field(column, :value) = question else return false
  answers = @answers[question.index()]
  if not answers.are_many(:whole_input) { return false }
  count = answers.tallies[answer].by_stretch[stretch]
  not is_far_ahead(answer, count, @rivals[(stretch, column)])
}

// Whether a value's count is at least twice that of each other.
fn is_far_ahead(value: [u8], count: Int, rivals: Map<List<u8>, Int>) -> Bool {
  rivals.all((rival, rival_count) => rival == value or count >= 2 * rival_count)
}

// How strongly `hits` of `total` is shown to be a larger share than `other_hits` of `other_total`.
fn g_statistic(hits: Int, total: Int, other_hits: Int, other_total: Int) -> F64 {
  if F64(hits) * F64(other_total) <= F64(other_hits) * F64(total) { return 0.0 }
  apart = log_likelihood(hits, total) + log_likelihood(other_hits, other_total)
  2.0 * (apart - log_likelihood(hits + other_hits, total + other_total))
}

fn log_likelihood(hits: Int, total: Int) -> F64 {
  [hits, total - hits].sum(count => if count == 0 {
    0.0
  } else {
    F64(count) * (F64(count) / F64(total)).ln()
  })
}

// A column's value, shape and length often tell one story, so only its best question is kept.
fn without_repeats(best_first: [Clue]) -> List<Clue> {
  var kept = List<Clue>(), by_column = Map<Int?, List<Question>>()
  for clue in best_first {
    edit earlier = by_column.get_or_insert(clue.question.column(), [])
    if earlier.size < max_clues_per_column and earlier.all(question => question == clue.question) {
      earlier.push(clue.question)
      kept.push(clue)
    }
  }

  kept
}
