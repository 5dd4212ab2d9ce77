// These are the counts that other Hive programs give, for the base game with tournament openings.
test "the lines of play from the start number what they should" {
  var game = Game.new(), moves = Moves.new()
  counts = [1, 2, 3, 4, 5].map(depth => game.count_lines(depth, edit moves))
  expect counts == [4, 96, 1440, 21_600, 516_240]
  expect game.cluster.tile_count == 0
}

test "with the expansions, the lines of play from the start number what they should" {
  var game = Game.new(has_expansions: true), moves = Moves.new()
  counts = [1, 2, 3, 4, 5].map(depth => game.count_lines(depth, edit moves))
  expect counts == [7, 294, 6678, 151_686, 5_427_108]
  expect game.cluster.tile_count == 0
}
