// gallery FOLDER
//
// Shows the bulletin board screens in FOLDER until the visitor quits.
import cli
import io
import screen_io { ScreenIo }
import terminal
import extra/term_ui as ui
import ./app { App }
import ./folder
import ./gallery { Gallery }
import ./saving { Saver }
import ./screen_file
import ./view

// The gallery changes no file except by saving a page.
claim never uses files except [files.read, Saver.save]

// The folder that saves protect is the one that's shown.
claim before folder.load(path) {
  every Saver.new(screens) returned _ { screens == path }
}

claim before Saver.new(_) { folder.load never called }

// One byte can repaint a whole screen, so no file is drawn that's over README.md's limit.
claim before screen_file.draw(file) { file.size <= 1_000_000 }

// Only these write to the terminal, and each makes other people's text safe to show.
claim never uses Stdout except [ui.run, terminal.full_screen, cli.read, cli.report]
claim never uses ScreenIo except [ui.run]
claim never uses Log except [report_left_out, io.report, cli.report]

// Browses the bulletin board screens in FOLDER and the folders below it.
data Options { folder: cli.File }

Options is cli.Cli { folder as "FOLDER" }

// How long the program has to finish after a signal such as SIGTERM.
const time_to_stop = 5s

// Takes over the terminal, runs the view until it ends, and then puts the terminal back.
fn run_on_screen(shown: Gallery, take saver: Saver) -> ui.Ending {
  var state = App.new(shown, saver)
  options = ui.Options { theme: view.theme }
  (ending, received) = terminal.full_screen(time_to_stop, screen => with ScreenIo = screen.io() {
    ui.run(edit state, options, (edit draft, edit provider) => with ui.View = edit provider {
      view.show(shown, edit draft)
    })
  })

  // If a signal stopped the program, it exits by that signal once main has returned.
  if received is some(signal) { Signals.exit_with_signal(signal) }
  ending
}

// `print_error` lets color codes and line breaks through, but an io.Error escapes those in its
// path.
fn report_left_out(problem: io.Error) { io.print_error("gallery: left out {problem}") }

fn open_gallery(path: Path) -> Gallery {
  contents = folder.load(path)

  // These stay on the shell's screen, to be read after the gallery closes.
  for problem in contents.problems { report_left_out(problem) }
  Gallery.new(contents.files, terminal.palette(:output), left_out: contents.problems.size)
}

fn main() -> u8 {
  options = cli.read<Options>("gallery") catch e { return cli.report(e) }
  saver = Saver(options.folder.path())  // This comes first, since the folder can move as it's read.
  shown = open_gallery(options.folder.path()) catch e { return io.report(1, "gallery: {e}") }
  ending = run_on_screen(shown, saver) catch e {
    return io.report(1, "gallery: can't use the terminal: {e}")
  }

  match ending {
    :quit => 0
    :interrupted => 130  // as a shell reports Ctrl-C
  }
}
