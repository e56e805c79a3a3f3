// clear-nights [FILE]
//
// Shows a table of targets against nights, and saves each change to FILE as it's made.
import cli
import io
import json
import screen_io { ScreenIo }
import system
import terminal
import zone
import extra/term_ui as ui
import ./app { App }
import ./plan_file { ChangedElsewhere, PlanFile }
import ./view

// Plans deep-sky photographs around darkness, trees, moonlight and the seasons.
data Options {
  file: cli.File?,  // where the plan is kept, clear-nights.json by default
}

Options is cli.Cli { file as "FILE" }

// How long the program has to finish after a signal such as SIGTERM.
const time_to_stop = 5s
const retry_interval = 5s
const clock_interval = 30s

type Saving = saved | failed(Text) | in_conflict

// `saving` is how it went when the app's `revision` was last tried. `typed` is her answer so far
// to a conflict.
type State {
  app: App,
  file: PlanFile,
  revision: Int = 0,
  saving: Saving = :saved,
  typed: Text = "",
}

type Failure { message: LogLine }

fn State.save(edit self, path: Path, overwrites: Bool = false) {
  (@revision, @saving) = (@app.revision, :saved)
  @file.save(path, @app.plan.value, overwrites) catch e {
    @saving = match e {
      ChangedElsewhere(_) => :in_conflict
      io.Error(reason) => :failed("{reason}")
    }
  }
}

fn State.reload(edit self, path: Path) {
  (file, loaded) = plan_file.load(path, @app.now) catch e {
    @app.notice = "Can't read the file: {e}"
    return
  }

  // If the file has gone, there's nothing left to conflict with.
  @app.reload(loaded else return @save(path))
  (@file, @revision, @saving) = (file, @app.revision, :saved)
}

fn keep_saved(edit state: State, path: Path) {
  if state.revision != state.app.revision { state.save(path) }

  match copy state.saving {
    :saved => {}
    :failed(reason) => {
      view.warning("Not saved: {reason}")
      if ui.every("retry", retry_interval) { state.save(path) }
    }
    :in_conflict => match view.conflict_dialog(state.app.notice, edit state.typed) {
      some(:reload) => state.reload(path)
      some(:overwrite) => state.save(path, overwrites: true)
      none => {}
    }
  }
}

fn run(path: Path) -> ui.Ending {
  local = zone.local(system.time_zone()) catch e { fail Failure { message: "{e}" } }
  now = Clock.now().seconds()
  (file, loaded) = plan_file.load(path, now) catch e {
    fail Failure { message: "can't read the plan: {e}" }
  }

  var state = State { app: App(loaded, local, now), file }

  // Without Alt, a quick key after Esc isn't lost.
  options = ui.Options { uses_alt: false, uses_mouse: false }
  (ending, received) = terminal.full_screen(time_to_stop, screen => with ScreenIo = screen.io() {
    ui.run(edit state, options, (edit draft, edit provider) => with ui.View = edit provider {
      _ = ui.every("clock", clock_interval)
      draft.app.set_time(Clock.now().seconds())
      view.show(edit draft.app)
      keep_saved(edit draft, path)
    })
  }) catch e {
    fail Failure { message: "can't use the terminal: {e}" }
  }

  // If a signal stopped the program, it exits by that signal once main has returned.
  if received is some(signal) { Signals.exit_with_signal(signal) }

  if state.saving is not :saved or state.revision != state.app.revision { state.save(path) }
  if state.saving is not :saved {
    Console.print(json.encode(state.app.plan.value))
    fail Failure { message: "the plan couldn't be saved, so it's printed above" }
  }

  ending
}

fn main() -> u8 {
  options = cli.read<Options>("clear-nights") catch e { return cli.report(e) }
  ending = run(options.file?.path() else "clear-nights.json") catch failure {
    return io.report(1, "clear-nights: {failure.message}")
  }

  match ending {
    :quit => 0
    :interrupted => 130  // as a shell reports Ctrl-C
  }
}
