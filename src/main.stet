// Eight Arms, Eight Opinions: a game of wishes and bickering, played a line at a time.
import cli
import clock
import io
import ./body
import ./game
import ./railway
import ./session { Session }

// Every job goes through one of these two, whose claims say who gets it.
claim never uses body.Body.work except [game.Game.assign, game.Game.hand_over]
claim never uses game.Game.finish except [game.Game.assign]

// A train gets its token only when an arm has done that job.
claim never uses railway.Railway.finish except [game.Game.finish]

// Be the head of an octopus signalman. Type wishes, and your arms will argue over them.
data Options {
  seed: Int?,  // play the same game as last time with this number
}

Options is cli.Cli { seed as "--seed N" }

fn print(lines: [Text]) {
  for line in lines { Console.print(line) }
}

fn play(seed: Int) {
  var session = Session.new(seed), input = io.stdin()
  print(session.opening())
  while not session.is_over {
    line = input.read_line() else break
    print(session.reply(line.utf8_lossy()))
  }
}

fn main() -> u8 {
  // The game is never started afresh, which would wipe the arms' memories.
  claim Session.new.calls.size <= 1

  options = cli.read<Options>("eight-arms") catch e { return cli.report(e) }
  play(options.seed else Random.below(1_000_000)) catch e { return io.report(1, "eight-arms: {e}") }
  0
}
