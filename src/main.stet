// Dye Down the Drain: a deduction game that players reach with a line-by-line TCP client.
import cli
import net
import tasks
import server/listener
import ./atlas { Atlas }
import ./game { Game }
import ./hall { Shared }
import ./survey { Survey }
import ./talk
import ./town { Town }

// The secrets are reached only through the methods that proofs/secrets/town.stet is about.
claim never uses Game.pours_of except [Survey.answer, Survey.situation]
claim never uses Survey.answer except [Town.carry_out]
claim never uses Survey.situation except [Town.situation]
claim never uses Town.situation except [hall.run_computers]
claim never uses Game.open except [Town.carry_out, Town.play_computer]
claim never uses Game.stake except [Town.carry_out, Town.play_computer]
claim never uses Game.reveal except [Town.carry_out, Town.play_computer, Town.leave, Town.hurry]

// Players are put out only by the methods that proofs/seats/survey.stet and Town's claims cover.
claim never uses Game.retire except [Survey.retire, Survey.hurry]
claim never uses Survey.retire except [Town.leave]
claim never uses Survey.hurry except [Town.hurry]

type MoveTime = Duration where 1s <= it <= 5m

data Options is cli.Cli {
  listen: net.Address,       // where players connect
  move_time: MoveTime = 2m,  // how long a player has for each move
}

// The exit code is 2 for a bad option, and 1 for any other failure.
fn main() { serve(cli.read<Options>("drains"), Atlas()) }

fn serve(options: Options, take atlas: Atlas) {
  Options { listen: address, move_time } = options
  with Shared = hall.new(atlas) {
    has_listened = listener.serve(
      address.host,
      address.port,
      talk.options,
      port => Console.line("listening on {address.line_with_port(port)}"),
      connection => talk.handle_connection(edit connection),
      talk.send_goodbye,
      background: () => {
        _ = tasks.all(() => hall.keep_time(move_time), hall.run_computers)
      },
    )
    if not has_listened { tasks.quit(1) }
  }
}
