// hanzi [FILE]
//
// Finds a Chinese character by the parts that can be seen in it.
import cli
import io
import screen_io { ScreenIo }
import terminal
import extra/term_ui as ui
import ./app { App }
import ./linking { Loaded }
import ./starter
import ./view

// Finds a Chinese character by its parts. FILE adds to the starter set, with lines such as
// "杏 | xìng | apricot | 木 口".
data Options {
  file: cli.File?,
  no_starter: Bool,  // leave out the starter set
  check: Bool,       // list the file's problems and exit, with 1 if it has any
} where file is not none or not no_starter, "--no-starter needs a FILE"

Options is cli.Cli { file as "FILE" }

// How long the program has to finish after a signal such as SIGTERM.
const time_to_stop = 5s

fn load(options: Options) -> Loaded {
  own = if options.file is some(file) { io.read(file.path()) } else { List<u8>() }
  linking.load(own, if options.no_starter { "".bytes } else { starter.file })
}

fn print_problems(loaded: Loaded) -> u8 {
  for problem in loaded.problems { Console.print(problem.message()) }
  if loaded.problems.is_empty() { 0 } else { 1 }
}

// Takes over the terminal, runs the view until it ends, and then puts the terminal back.
fn run_on_screen(edit app: App) -> ui.Ending {
  (ending, received) = terminal.full_screen(time_to_stop, screen => with ScreenIo = screen.io() {
    ui.run(edit app, (edit draft, edit provider) => with ui.View = edit provider {
      view.show(edit draft)
    })
  })

  // If a signal stopped the program, it exits by that signal once main has returned.
  if received is some(signal) { Signals.exit_with_signal(signal) }
  ending
}

fn main() -> u8 {
  options = cli.read<Options>("hanzi") catch e { return cli.report(e) }
  loaded = load(options) catch e { return io.report(2, "hanzi: {e}") }
  if options.check { return print_problems(loaded) }

  var app = App.new(loaded)
  ending = run_on_screen(edit app) catch e {
    return io.report(2, "hanzi: can't use the terminal: {e}")
  }

  match ending {
    :quit => 0
    :interrupted => 130  // as a shell reports Ctrl-C
  }
}
