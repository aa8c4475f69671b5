test "a play may start where the last one ends, and no sooner" {
  var playlist = Playlist.new()
  expect playlist.add(Play { from: 50, to: 60, start: 10 })
  expect not playlist.add(Play { from: 60, to: 70, start: 19 })
  expect not playlist.add(Play { from: 0, to: 5, start: 0 })
  expect playlist.add(Play { from: 50, to: 53, start: 20 })
  expect playlist.plays.map(play => play.start) == [10, 20] and playlist.length() == 23
}

test "a whole stem ends at its own length, even if it's empty" {
  length = each(0, 1, max_length)
  expect Playlist.whole(length).length() == length
}
