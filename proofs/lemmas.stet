// Lemmas for the claims of splitflap.stet and its parts.

part of splitflap

proof fn idle_fields_are_finished(board: Board, fields: Size) {
  require fields <= board.spans.size
  claim if board.queue.fields.is_empty() and fields > 0 {
    every number in 0..board.spans[fields - 1].end { board.wheels[number].is_finished() }
  }

  if fields > 0 { idle_fields_are_finished(board, fields - 1) }
}

proof fn work_adds_up(board: Board, earlier: Board) {
  require board.wheels.size == earlier.wheels.size
  require every number in 0..board.wheels.size { board.work_of(number) <= earlier.work_of(number) }

  spec saved = (earlier.work_left() - earlier.queue.fields.size)
    - (board.work_left() - board.queue.fields.size)
  claim saved >= 0
  claim if any number in 0..board.wheels.size { board.work_of(number) < earlier.work_of(number) } {
    saved > 0
  }
}

proof fn exchange_is_progress(board: Board, earlier: Board, number: Size, exchange: Exchange) {
  require number < board.wheels.size, board.has_same_setup(earlier)
  require board.has_noted(earlier, number, exchange)
  claim board.work_of(number) <= earlier.work_of(number) - Int(exchange.was_pulsed)
  claim if earlier.status(number) is :landed | :jammed {
    not exchange.was_pulsed and identical(board.wheels[number], earlier.wheels[number])
  }

  claim if exchange.was_pulsed and board.wheels[number].mode is :counting {
    board.counted_character(number) != board.requested(number)
  }
}
