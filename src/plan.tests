// Plans a file whose stretches each take 4 slots, with a catalog of one page.
fn plan_for(page_counts: [PageCount]) -> Plan {
  Plan.new(page_counts.size * 4 * pages.size, 4 * pages.size, 1, page_counts)
    else panic("there's a count for each stretch")
}

test "a file that shrinks parks only its catalog and its first stretch" {
  expect plan_for([2, 2, 2, 2]).geometry.parked == 3
}

test "a file that grows parks its growth too" { expect plan_for([6, 6, 6]).geometry.parked == 12 }

test "growth needs no room if earlier stretches have left enough" {
  expect plan_for([1, 1, 1, 1, 9]).geometry.parked == 2
  expect plan_for([9, 1, 1, 1, 1]).geometry.parked == 10
}

test "counts that don't cover the file exactly are refused" {
  expect Plan.new(10, 4, 1, [1, 1]) is none
  expect Plan.new(10, 4, 1, [1, 1, 1, 1]) is none
  expect Plan.new(10, 4, 1, [1, 1 << 48, 1]) is none
  expect Plan.new(0, 4, 1, []) is some(plan) and plan.stretch_count() == 0
}

// Acts out the conversion, with the first pages parked and the rest laid down from the second slot.
fn overwrites_input(stretch_size: Int, page_counts: [PageCount], parked: Int) -> Bool {
  var made = 1, written_to = pages.size
  if parked < made { return true }  // The catalog is written before any input is read.
  for stretch, count in page_counts {
    for _ in 0..count {
      made += 1
      if made <= parked { continue }
      written_to += pages.size
      if written_to > stretch * stretch_size { return true }
    }
  }

  false
}

test "the plan parks the fewest pages that keep the input safe" (counts: List<u8>, size: u16) {
  stretch_size = 1 + Int(size)
  page_counts = counts.map(count => PageCount(1 + Int(count) % 20))
  some(plan) = Plan.new(counts.size * stretch_size, stretch_size, 1, page_counts)
    else panic("there's a count for each stretch")
  expect plan.geometry.page_count == 2 + page_counts.sum()
  expect not overwrites_input(stretch_size, page_counts, plan.geometry.parked)
  expect overwrites_input(stretch_size, page_counts, plan.geometry.parked - 1)
}

test "a step crosses as many stretches as the gap, the goal and the limit allow" {
  // Each stretch halves, so the gap has room for as many again as have been converted.
  plan = plan_for([2, 2, 2, 2, 2, 2, 2, 2])
  expect [0, 1, 3, 7].map(done => plan.next_frontier(done, 8, 1 << 30)) == [1, 2, 6, 8]
  expect [8, 4, 2, 1].map(done => plan.next_frontier(done, 0, 1 << 30)) == [4, 2, 1, 0]
  expect plan.next_frontier(3, 5, 1 << 30) == 5 and plan.next_frontier(8, 5, 1 << 30) == 5

  two_stretches = 2 * (4 + 2) * pages.size
  expect plan.next_frontier(3, 8, two_stretches) == 5 and plan.next_frontier(3, 8, 0) == 4
  expect plan.next_frontier(8, 0, two_stretches) == 6 and plan.next_frontier(8, 0, 0) == 7
}
