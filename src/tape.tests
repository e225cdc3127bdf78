import ./samples { burst, flow, satellite }

fn piece(lot: Int, bytes: Int, start: Int, end: Int, first: Int) -> Piece {
  Piece {
    parcel: Parcel { lot, bytes, gathered: Span { start, end } },
    first,
    last: first + bytes - 1,
  }
}

test "a picture waits its turn among a stream's bytes" {
  stretches = stretches_of(satellite(0, [flow(0, 10, 2), burst(4, 100)]).lots, Span.lasting(0, 20))
  expect stretches.map(stretch => stretch.flow)
    == [flow(-1, 0, 0), flow(0, 4, 2), flow(4, 5, 102), flow(5, 10, 2), flow(10, 20, 0)]

  var tape = Tape(stretches)
  expect tape.remove_oldest(0).is_empty()
  expect tape.remove_oldest(7) == [piece(0, 7, 0, 4, first: 0)]
  expect tape.remove_oldest(13)
    == [piece(0, 1, 3, 4, first: 0), piece(0, 2, 4, 5, first: 1), piece(1, 10, 4, 5, first: 3)]
  expect tape.remove_oldest(100) == [piece(1, 90, 4, 5, first: 0), piece(0, 10, 5, 10, first: 90)]
}
