// The buffer of samples. They're numbered from 0 as they're taken, and a full buffer drops its
// oldest. Reading removes nothing, so clients can't take each other's samples, and can ask again.
import shared_state { Table, Visitor }
import ./units { Force, Mm, Position, Seconds }

pub data Sample {
  test: Int,
  step: Int,
  time: Seconds,  // since the test began
  position: Position,
  deflection: Mm,
  force: Force,
}

pub type Capacity = Int where 1 <= it <= 1_000_000
pub type PageSize = Int where 1 <= it <= 1000

pub type Buffer {
  pub readonly capacity: Capacity,
  pub readonly taken: Size = 0,
  kept: Table<Int, Sample> = Table(),
  pub readonly history: ProofOnly<List<Sample>> = proof_only([]),
}
  claim @history.size == @taken

  claim every method { @capacity == old @capacity }

  // The buffer has the newest samples under their own numbers, and nothing else.
  claim every number in max(@taken - @capacity, 0)..@taken { @kept.get(number) == @history[number] }
  claim every number: Int {
    if @kept.has(number) { max(@taken - @capacity, 0) <= number < @taken }
  }

// A run of samples, the first of which has the number `first`.
pub data Page { lost: Size, first: Size, samples: List<Sample> }

pub fn Buffer.new(capacity: Capacity) -> Buffer {
  claim result.capacity == capacity and result.taken == 0

  Buffer { capacity }
}

pub fn Buffer.visit_tables(edit self, edit visitor: Visitor) { @kept.visit(edit visitor) }

pub fn Buffer.record(edit self, sample: Sample) {
  claim @history == old @history + [sample]

  @kept.remove(@taken - @capacity)
  @kept.put(@taken, sample)
  @taken += 1
  @history = proof_only(@history + [sample])
}

// Returns none if `from` is past the next sample to be taken.
pub fn Buffer.page(self, from: Size, most: PageSize) -> Page? {
  claim (result is none) == (from > @history.size)
  claim if result is some(page) {
    // Every sample that's skipped is counted, and only one that didn't fit is skipped.
    page.first == from + page.lost and page.lost == max(@history.size - from - @capacity, 0)
  }

  // The rest come in the order that they were taken, with no gaps, until the page is full.
  claim if result is some(page) {
    page.samples == @history[page.first..min(page.first + most, @history.size)]
  }

  if from > @taken { return none }
  first = max(from, @taken - @capacity)
  samples = List.filled_by(min(most, @taken - first), offset => copy @kept.at(first + offset))
  Page { lost: first - from, first, samples }
}
