// The accounts that have been counted so far, and whether a line is the sum of the latest of them.
// Any line may be, so the running sums are kept, and a line is looked up among those.
import ../books/money { Money }
import ./entry { Entry, Stated }

// What's in the column of debits, and in that of credits.
fn as_columns(stated: Stated) -> (Money, Money) {
  if stated.mark == :credit { (0, stated.amount) } else { (stated.amount, stated.credit) }
}

spec fn left_of(run: [Entry]) -> Int { run.sum(entry => as_columns(entry.stated).0.units) }

spec fn right_of(run: [Entry]) -> Int { run.sum(entry => as_columns(entry.stated).1.units) }

// These amounts come to the total, either column by column or, if it's in one column, net.
spec fn come_to(run: [Entry], total: Stated) -> Bool {
  left = left_of(run) - as_columns(total).0.units
  right = right_of(run) - as_columns(total).1.units
  left == right and (left == 0 or as_columns(total).0 == 0 or as_columns(total).1 == 0)
}

spec fn has_balances(run: [Entry], least: Int) -> Bool {
  run.count(entry => not entry.stated.is_zero()) >= least
}

pub spec fn is_sum_of_latest(counted: [Entry], total: Stated) -> Bool {
  any first in 0..counted.size { come_to(counted[first..], total) }
}

pub spec fn is_subtotal_of_latest(counted: [Entry], total: Stated) -> Bool {
  any first in 0..counted.size {
    come_to(counted[first..], total) and has_balances(counted[first..], 2)
  }
}

// `left` and `right` are the columns' sums. The maps take a running sum, in cents, to the first
// account that had it above. The last two accounts that aren't zero are at `last` and
// `second_last`.
pub type Tally {
  pub readonly entries: List<Entry> = [],
  left: Int = 0,
  right: Int = 0,
  by_columns: Map<(Int, Int), Int> = Map(),
  by_net: Map<Int, Int> = Map(),
  last: Int = -1,
  second_last: Int = -1,
}
  claim @left == left_of(@entries) and @right == right_of(@entries)
  claim every sums, first in @by_columns {
    0 <= first < @entries.size
      and sums.0 == left_of(@entries[..first])
      and sums.1 == right_of(@entries[..first])
  }
  claim every net, first in @by_net {
    0 <= first < @entries.size and net == left_of(@entries[..first]) - right_of(@entries[..first])
  }
  claim every i in 0..@entries.size {
    (left, right) = (left_of(@entries[..i]), right_of(@entries[..i]))
    (@by_columns.get((left, right)) is some(first) and first <= i)
      and (@by_net.get(left - right) is some(first_net) and first_net <= i)
  }
  claim @second_last <= @last < @entries.size
  claim every i in 0..@entries.size {
    has_balances(@entries[i..], 1) == (i <= @last)
      and has_balances(@entries[i..], 2) == (i <= @second_last)
  }

pub fn Tally.new() -> Tally {
  claim result.entries.is_empty()

  Tally {}
}

pub fn Tally.add(edit self, take entry: Entry) {
  claim identical(@entries, old @entries + [entry])

  at = @entries.size
  _ = @by_columns.get_or_insert((@left, @right), at)
  _ = @by_net.get_or_insert(@left - @right, at)
  (left, right) = as_columns(entry.stated)
  @left += left.units
  @right += right.units
  if not entry.stated.is_zero() { (@second_last, @last) = (@last, at) }
  @entries.push(entry)
}

// Where the longest run starts, of those that end with the latest account and come to the total.
fn Tally.start_of_run(self, total: Stated) -> Int? {
  claim if result is some(first) {
    0 <= first < @entries.size and come_to(@entries[first..], total)
  }

  claim every i in 0..@entries.size {
    if come_to(@entries[i..], total) { result is some(first) and first <= i }
  }

  (left, right) = as_columns(total)
  above = (@left - left.units, @right - right.units)
  if left == 0 or right == 0 { @by_net.get(above.0 - above.1) } else { @by_columns.get(above) }
}

pub fn Tally.adds_up_to(self, total: Stated) -> Bool {
  claim result == is_sum_of_latest(@entries, total)

  @start_of_run(total) is not none
}

// At least two of the accounts that come to the total aren't zero.
pub fn Tally.has_subtotal(self, total: Stated) -> Bool {
  claim result == is_subtotal_of_latest(@entries, total)

  first = @start_of_run(total) else return false
  first <= @second_last
}
