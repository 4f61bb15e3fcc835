import ./share { Share }

fn fills_fano(antennas: Size, workers: [(Size, Size)]) -> Bool {
  plane = planes.up_to(7).last() else panic("there's a plane")
  rooms = workers.map(((feeds, pairs)) => Share(Limits { feeds, pairs }).room())
  fill(plane, rooms, List.filled_by(antennas, id => Antenna(id))) is not none
}

test "a plane isn't filled if one worker is a feed or a pair short" {
  six = List.filled(6, (Size(6), Size(13)))
  expect fills_fano(14, six + [(6, 13)])
  expect not fills_fano(14, six + [(5, 13), (6, 12)])
}
