import ./game { Game }
import ./network { Network }
import ./samples { sample_network, sample_pipes }

test "the map marks busy streets, and shows only today's dye" {
  var game = Game(sample_network(), [:baker, :king], [:red, :blue])
  game.pour(:red, :abbey)
  game.pour(:blue, :dyers)
  _ = game.open(:red, :king)
  _ = game.open(:blue, :elder)
  expect streets(game.board) == """
      Abbey       Baker*      Cable       Dyers

      Elder       Forge       Grove       High
      [clear]
      Ivy         Jetty       King*       Lamb
                              [RB]
      Market      Nettle      Outfall     Pump

    * is a busy street. [RB] means that red and blue were seen there today.
    """

  while game.board.turns.day == 1 { game.pass(game.board.turns.due()[0]) }
  expect not streets(game.board).contains("[clear]")
}

test "the drains are drawn with arrows, which can point any way" {
  var pipes = sample_pipes()
  pipes[Int(Street.high)] = :dyers
  network = Network.of(pipes) else panic("it's still a tree")
  expect drains(network.links()) == """
      Abbey ----> Baker       Cable <---- Dyers
                   |           |           ^
                   v           v           |
      Elder ----> Forge ----> Grove       High
                               |
                               v
      Ivy <------ Jetty       King <----- Lamb
       |                       |
       v                       v
      Market ---> Nettle ---> Outfall <-- Pump
    """
}

test "a missing arrow leaves its space blank" {
  links = [Link { from: :dyers, to: :cable }, Link { from: :lamb, to: :high }]
  expect drains(links) == """
      Abbey       Baker       Cable <---- Dyers


      Elder       Forge       Grove       High
                                           ^
                                           |
      Ivy         Jetty       King        Lamb


      Market      Nettle      Outfall     Pump
    """
}
