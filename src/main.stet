// cut-it-to-fit PROJECT PLAN
import cli
import io
import screen_io { ScreenIo }
import system
import terminal
import zone
import extra/term_ui as ui
import ./app { App }
import ./forms
import ./listing { Listing }
import ./plan { Plan }
import ./project { Project }
import ./storage
import ./view

// Files are written only by the two functions that check what they'd replace.
claim never uses files except [files.read, storage.ProjectFile.save, storage.PlanFile.save]

// Offers a late project's features one at a time, until the plan fits.
data Options {
  project: cli.File,  // the features, tasks and decisions, saved as they change
  plan: cli.File,     // where to write the plan once it fits
}

Options is cli.Cli { project as "PROJECT", plan as "PLAN" }

// How long the program has to finish after a signal such as SIGTERM.
const time_to_stop = 5s

const suggested_days = 42

// Takes over the terminal, runs the view until it ends, and then puts the terminal back.
fn run_on_screen(edit app: App) -> ui.Ending {
  (ending, received) = terminal.full_screen(time_to_stop, screen => with ScreenIo = screen.io() {
    ui.run(edit app, (edit draft, edit provider) => with ui.View = edit provider {
      view.show(edit draft)
    })
  })

  // If a signal stopped the program, it exits by that signal once main has returned.
  if received is some(signal) { Signals.exit_with_signal(signal) }
  ending
}

fn open(options: Options) -> App {
  (file, loaded) = storage.ProjectFile.open(options.project.path())
  if loaded is some(current) { return App.new(current, file, options.plan.path()) }

  var app = App.new(empty_plan(), file, options.plan.path())
  app.page = :tasks
  app.form = forms.for_dates(app.queue.plan.project.listing)
  app
}

// Starts today, with a deadline that's only a suggestion.
fn empty_plan() -> Plan {
  local = zone.local(system.time_zone()) catch e { fail storage.Error { message: "{e}" } }
  start = local.to_local(Clock.now()).date
  deadline = start.plus_days(suggested_days) else panic("today isn't the end of the calendar")
  Plan.new(Project.new(Listing { start, deadline }), []) catch _ { panic("nothing is listed") }
}

fn main() -> u8 {
  options = cli.read<Options>("cut-it-to-fit") catch e { return cli.report(e) }
  var app = open(options) catch e { return complain("can't open the project: {e.message}") }
  ending = run_on_screen(edit app) catch e { return complain("can't use the terminal: {e}") }

  app.finish()
  if app.save_problem is some(problem) {
    Console.print(storage.encode(app.queue.plan))
    return complain("can't save the project, so it's printed above: {problem}")
  }

  match ending {
    :quit => 0
    :interrupted => 130  // as a shell reports Ctrl-C
  }
}

fn complain(message: Str) -> u8 {
  io.report(1, "cut-it-to-fit: {system.unquoted_line(message)}")
}
