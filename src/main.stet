// The command line. Only this module reaches the outside world.
import cli
import ./menu

// Makes sprite sheets of a silent-film waiter who muddles your order.
type Command =
  | menu  // list the dishes

Command is cli.Cli

fn main() -> u8 {
  command = cli.read<Command>("waiter") catch e { return cli.report(e) }
  match command {
    :menu => Console.print(menu.listing().trim_end())
  }

  0
}
