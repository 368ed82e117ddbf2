import ./helpers { copy_on }

fn good() -> Capture { copy_on(1, "/a") }
fn suspect() -> Capture { copy_on(2, "/a", health: :suspect(:empty)) }
fn error() -> Capture { copy_on(3, "/a", side: :b, health: :error(:status(404))) }

test "a wish for a worse copy is refused" {
  for wish in -1..=3 {
    expect decide([error(), suspect(), good()], none, wish) == :kept(good())
    expect decide([error(), suspect()], none, wish) == :kept(suspect())
    expect decide([error()], none, wish) == :hole(:only_errors)
    expect decide([], none, wish) == :hole(:no_copy)
  }
}

test "a wish chooses among good copies" {
  expect decide([good(), copy_on(9, "/a")], none, 1) == :kept(copy_on(9, "/a"))
}

test "the volunteer may keep an error page, or give up a good copy" {
  expect decide([good(), error()], some(:keep(id_of(error()))), 0) == :kept(error())
  expect decide([good()], some(:give_up(id_of(good()))), 0) == :hole(:given_up)
}

test "a choice of a copy that's gone doesn't pass to the one in its place" {
  gone = Choice.keep(id_of(suspect()))
  expect decide([error(), good()], gone, 0) == :kept(good())
  expect not is_settled([error(), good()], gone) and is_settled([suspect()], gone)
}

fn late() -> Capture { copy_on(4, "/a", health: :late) }

test "a late copy isn't kept, though it's wished for or chosen" {
  choice = each(none, some(Choice.keep(id_of(late()))))
  expect decide([late(), suspect()], choice, 0) == :kept(suspect())
  expect decide([late(), error()], choice, 0) == :hole(:only_errors)
  expect decide([late()], choice, 0) == :hole(:only_late)
  expect not is_settled([late(), good()], choice)
}

test "a hole that was left in a late copy's name stays one" {
  expect decide([late(), good()], some(:give_up(id_of(late()))), 1) == :hole(:given_up)
}
