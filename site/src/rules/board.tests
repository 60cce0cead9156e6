import ./samples { at, two_bars }

const found = News { finding: Finding { survey: :apart } }

fn lying(east: Int) -> Courtship { two_bars(at(east, 5)) }

fn board_with_news() -> Board {
  var board = Board(lying(0))
  board.now().news = found
  board
}

test "a move is one step to undo, and leaves the news behind for good" {
  var board = board_with_news()
  board.arrange(lying(0))
  board.take_back()
  expect board == board_with_news()

  board.arrange(lying(1))
  expect board.now() == Arrangement { courtship: lying(1) }
  board.take_back()
  expect board.now() == Arrangement { courtship: lying(0) } and not board.can_undo()
}

test "a drag hides the news, and is no move if it's cancelled or comes back" {
  var board = board_with_news()
  board.pick_up()
  board.arrange(lying(1))
  expect board.now() == Arrangement { courtship: lying(1) }
  each(board.cancel_drag(), board.take_back(), board.arrange(lying(0)))
  board.put_down()
  expect board == board_with_news()
}

test "a whole drag is one step, and keeps what was said where it ends" {
  var board = Board(lying(0))
  board.pick_up()
  for east in 1..=3 { board.arrange(lying(east)) }
  board.now().news = found
  board.put_down()
  expect board.now() == Arrangement { courtship: lying(3), news: found }
  board.take_back()
  expect board.now() == Arrangement { courtship: lying(0) } and not board.can_undo()
}

test "a docking that brings no land back ends the news, and is no step to undo" {
  var board = board_with_news()
  board.dock(lying(0))
  expect board == Board(lying(0))
}
