import ./rules/cards

test "the sample shows each way for a routine to stand" {
  today = Date.of(2027, 1, 8) else panic("no such day")
  board = crew(today)
  stages = board.routines.map(it => (it.marked, cards.card(board, board.memory(today), it).stage))
  expect stages[2..] == [
    (:ready, :ready), (:ready, :cleaning), (:ready, :learning), (:cleaning, :cleaning),
    (:learning, :learning),
  ]
}
