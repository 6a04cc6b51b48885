// Compares the features of the records in costly stretches with those of the records elsewhere.
//
// It takes two passes. The first nominates features from the costly records, in limited memory, and
// the second counts those exactly.
import ./features { Column, Question }
import ./records { Format, Record }

// Any answer that more than one costly record in this many gives is sure to be nominated.
const max_nominees = 4096

// With more answers than this, a column is taken to hold ids, times or the like.
const max_categories = 32

// An answer to such a column is only a clue to one stretch if it has this share of it.
const min_share = 0.05

// So a value that's half as common has over one record in 40, and is sure to be among this many.
const max_rivals = 64

// A G statistic that chance alone reaches about once in a hundred tries.
const min_evidence = 7.0

const max_clues_per_column = 3

type Votes = Map<List<u8>, Int>

// This is the Misra-Gries summary: when there are too many answers, each loses a vote. Returns
// whether they did.
fn vote(edit votes: Votes, answer: [u8], limit: Size) -> ignorable Bool {
  votes.get_or_insert(answer, 0) += 1
  if votes.size <= limit { return false }
  for _, edit count in votes { count -= 1 }
  votes.retain((_, count) => count > 0)
  true
}

pub type Nominees {
  format: Format,
  // The votes for each answer, by the question's index.
  votes: List<Votes> = [],
  // The indexes of the questions that have had more answers than can be kept.
  thinned: Set<Int> = Set(),
  // The commonest values in each stretch and column, which a longer stretch's could crowd out of
  // `votes`.
  rivals: Map<(Size, Column), Votes> = Map(),
  scratch: List<u8> = [],
}

pub fn Nominees.new(format: Format) -> Nominees { Nominees { format } }

pub fn Nominees.add(edit self, costly: Record, stretch: Size) {
  features.each_feature(costly, @format, edit @scratch, (question, answer) => {
    while @votes.size <= question.index() { @votes.push(Map()) }
    if vote(edit @votes[question.index()], answer, max_nominees) { @thinned.add(question.index()) }
    if question is :field(column, :value) {
      vote(edit @rivals.get_or_insert((stretch, column), Map()), answer, max_rivals)
    }
  })
}

// Where a record is. Stretches are numbered from 0, in the input's order.
pub type Group = stretch(Size) | elsewhere

// How many records are in each group. Stretches that have none are left out.
type Tally { by_stretch: Map<Size, Int> = Map(), elsewhere: Int = 0 }

fn Tally.add(edit self, group: Group) {
  match group {
    :stretch(number) => @by_stretch.get_or_insert(number, 0) += 1
    :elsewhere => @elsewhere += 1
  }
}

fn Tally.costly(self) -> Int { @by_stretch.values().sum() }

pub type Counts {
  format: Format,
  tallies: List<Map<List<u8>, Tally>>,
  thinned: Set<Int>,
  // How many of a stretch's records have each of the column's commonest values there.
  rivals: Map<(Size, Column), Map<List<u8>, Int>>,
  // Each column's values in the whole input, until there are more than `max_categories`.
  values: List<Set<List<u8>>> = [],
  records: Tally = Tally {},
  scratch: List<u8> = [],
}

pub fn Counts.of(nominees: Nominees) -> Counts {
  tallies = nominees.votes.map(votes => Map.of(votes.keys(), answer => (answer, Tally {})))
  var rivals = copy nominees.rivals, values = List<Set<List<u8>>>()
  for _, edit votes in rivals {
    for _, edit count in votes { count = 0 }
  }

  for index, votes in nominees.votes {
    if Question.at(index) is :field(_, :value) {
      values.push(Set.of(votes.keys().first_items(max_categories + 1)))
    }
  }

  Counts { format: nominees.format, tallies, thinned: nominees.thinned, rivals, values }
}

pub fn Counts.add(edit self, record: Record, group: Group) {
  @records.add(group)
  features.each_feature(record, @format, edit @scratch, (question, answer) => {
    if question.index() >= @tallies.size { return }
    if edit @tallies[question.index()].get(answer) is some(tally) {
      tally.add(group)
    } else if question is :field(column, :value) {
      note_value(edit @values[column], answer)
    }

    if group is :stretch(number)
        and question is :field(column, :value)
        and edit @rivals.get((number, column)) is some(rivals)
        and edit rivals.get(answer) is some(count) {
      count += 1
    }
  })
}

// A record that counts on neither side still shows how many values its columns have.
pub fn Counts.leave_out(edit self, record: Record) {
  record.each_field(@format, (column, field) => {
    if column < @values.size {
      features.abridge(field, value => note_value(edit @values[column], value))
    }
  })
}

fn note_value(edit values: Set<List<u8>>, value: [u8]) {
  if values.size <= max_categories and not values.has(value) { values.add(value) }
}

// A feature that's commoner in costly records. `costly` and `elsewhere` count the records that have
// it, and `stretches` counts those in which it stands out.
pub data Clue {
  question: Question,
  description: Text,
  costly: Int,
  elsewhere: Int,
  stretches: Int,
  evidence: F64,
}

// `clues` has the best first.
pub data Comparison { costly: Int, elsewhere: Int, stretches: Int, clues: List<Clue> }

pub fn Counts.compare(self) -> Comparison {
  var clues = List<Clue>()
  for index, tallies in @tallies {
    answer_count = if @thinned.has(index) { max_nominees } else { tallies.size }
    for answer, tally in tallies {
      if @clue(Question.at(index), answer, tally, answer_count) is some(clue) { clues.push(clue) }
    }
  }

  // Any one stretch has its own dates and serial numbers, so what many share comes first.
  clues.sort_by(clue => (-clue.stretches, -clue.evidence))
  Comparison {
    costly: @records.costly(),
    elsewhere: @records.elsewhere,
    stretches: @records.by_stretch.size,
    clues: without_repeats(clues),
  }
}

fn Counts.clue(self, question: Question, answer: [u8], tally: Tally, answer_count: Size) -> Clue? {
  if @records.elsewhere == 0 { return none }
  usual_share = F64(tally.elsewhere) / F64(@records.elsewhere)
  var stretches = List<Size>(), highest_share = 0.0
  for number, count in tally.by_stretch {
    share = F64(count) / F64(@records.by_stretch[number])
    if share >= 2.0 * usual_share or share >= usual_share + 0.25 { stretches.push(number) }
    highest_share = max(highest_share, share)
  }

  if stretches.is_empty() { return none }
  if stretches is [only] {
    // Every id is found in just one place, and that says nothing.
    if answer_count > max_categories and highest_share < min_share { return none }

    // Nor does a time that a few neighbors share, as the times around it are just as common.
    if question is :field(column, :value)
        and @values[column].size > max_categories
        and not is_far_ahead(answer, tally.by_stretch[only], @rivals[(only, column)]) {
      return none
    }
  }

  // The more answers were tried, the more of them stand out by chance.
  evidence = g_statistic(tally.costly(), @records.costly(), tally.elsewhere, @records.elsewhere)
  if evidence < min_evidence + 2.0 * F64(answer_count).ln() { return none }
  Clue {
    question,
    description: features.describe(question, answer),
    costly: tally.costly(),
    elsewhere: tally.elsewhere,
    stretches: stretches.size,
    evidence,
  }
}

// Whether a value's count is at least twice that of each other.
fn is_far_ahead(value: [u8], count: Int, rivals: Map<List<u8>, Int>) -> Bool {
  rivals.all((rival, rival_count) => rival == value or count >= 2 * rival_count)
}

// How strongly `hits` of `total` is shown to be a larger share than `other_hits` of `other_total`.
fn g_statistic(hits: Int, total: Int, other_hits: Int, other_total: Int) -> F64 {
  if F64(hits) * F64(other_total) <= F64(other_hits) * F64(total) { return 0.0 }
  apart = log_likelihood(hits, total) + log_likelihood(other_hits, other_total)
  2.0 * (apart - log_likelihood(hits + other_hits, total + other_total))
}

fn log_likelihood(hits: Int, total: Int) -> F64 {
  [hits, total - hits].sum(count => if count == 0 {
    0.0
  } else {
    F64(count) * (F64(count) / F64(total)).ln()
  })
}

// A column's value, shape and length often tell one story, so only its best question is kept.
fn without_repeats(best_first: [Clue]) -> List<Clue> {
  var kept = List<Clue>(), by_column = Map<Int?, List<Question>>()
  for clue in best_first {
    edit earlier = by_column.get_or_insert(clue.question.column(), [])
    if earlier.size < max_clues_per_column and earlier.all(question => question == clue.question) {
      earlier.push(clue.question)
      kept.push(clue)
    }
  }

  kept
}
