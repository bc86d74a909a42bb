test "the same exceptions are equal, however they came about" {
  first = Exceptions.empty().with_mark(0, :whole)
  expect first.with_mark(5, :keep).with_mark(5, none) == first
  expect first.with_mark(5, :keep).without_box(5) == first
  expect Exceptions.of([:whole, none, none]) == first
  expect first.with_mark(0, none) == Exceptions.empty()
}

test "deleting a box deletes its exception, and the others follow their boxes" {
  all = Exceptions.of([:whole, none, :keep, :leave_out])
  expect all.without_box(0) == Exceptions.of([none, :keep, :leave_out])
  expect all.without_box(1) == Exceptions.of([:whole, :keep, :leave_out])
  expect all.without_box(3) == Exceptions.of([:whole, none, :keep])
  expect all.without_box(4) == all
}

// The exceptions that `o` goes through, starting from none.
fn round_for(own: Mark) -> List<Mark> {
  var round = List<Mark>()
  while next_exception(round.last(), own) is some(mark) { round.push(mark) }
  round
}

expect round_for(:keep) == [:whole, :trim, :leave_out]
expect round_for(:leave_out) == [:whole, :keep]
expect round_for(:whole) == [:leave_out, :keep]

test "an exception that has come to equal the box's own mark is stepped on from" {
  expect next_exception(:whole, :whole) == :leave_out
  expect next_exception(:keep, :keep) is none
}
