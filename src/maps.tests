import ./game { Game }
import ./samples { sample_network }

test "the map marks busy streets, and shows only today's dye" {
  var game = Game(sample_network(), [:baker, :king], [:red, :blue])
  game.pour(:red, :abbey)
  game.pour(:blue, :dyers)
  _ = game.open(:red, :king)
  _ = game.open(:blue, :elder)
  expect streets(game.board) == """
      Abbey       Baker*      Cable       Dyers

      Elder       Forge       Grove       High
      [clear]
      Ivy         Jetty       King*       Lamb
                              [RB]
      Market      Nettle      Outfall     Pump

    * is a busy street. [RB] means that red and blue were seen there today.
    """

  while game.board.turns.day == 1 { game.pass(game.board.turns.due()[0]) }
  expect not streets(game.board).contains("[clear]")
}
