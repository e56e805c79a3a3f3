// clear-nights [FILE]
//
// Shows a table of targets against nights, and saves each change to FILE as it's made.
import cli
import io
import json
import screen_io { ScreenIo }
import system
import terminal
import zone
import extra/term_ui as ui
import ./app { App }
import ./conflicts { Conflict, Resolution, Stakes }
import ./plan { Plan }
import ./plan_file { ChangedElsewhere, Found, PlanFile }
import ./view

// Plans deep-sky photographs around darkness, trees, moonlight and the seasons.
data Options {
  file: cli.File?,  // where the plan is kept, clear-nights.json by default
}

Options is cli.Cli { file as "FILE" }

// How long the program has to finish after a signal such as SIGTERM.
const time_to_stop = 5s
const retry_interval = 5s
const clock_interval = 30s

// A conflict is none until the file has been looked at.
type Saving = saved | failed(Text) | in_conflict(Conflict?)

// `saving` is how it went when the app's `revision` was last tried.
type State { app: App, file: PlanFile, revision: Int = 0, saving: Saving = :saved }

type Failure { message: LogLine }

fn State.save(edit self, path: Path) {
  (@revision, @saving) = (@app.revision, :saved)
  @file.save(path, @app.plan.value) catch e {
    @saving = match e {
      ChangedElsewhere(_) => :in_conflict(none)
      io.Error(reason) => :failed("{reason}")
    }
  }
}

fn State.stakes(self, found: Found) -> Stakes {
  match found {
    :plan(there) => conflicts.weigh(@app.plan.value, there)
    :missing => :logs(0, 0)  // There's nothing left to conflict with, so either choice saves.
    :unreadable(reason) => :unreadable("{reason}")
  }
}

// The file may have changed again since she was told what's at stake.
fn State.resolve(edit self, path: Path, choice: Resolution, told: Stakes) {
  (file, found) = plan_file.load(path, @app.now)
  stakes = @stakes(found)
  if not conflicts.allows(told, choice, stakes) {
    @saving = :in_conflict(Conflict { told: stakes, has_changed_again: stakes != told })
    return
  }

  // A save replaces only what has just been weighed.
  @file = file
  if choice is :reload and found is :plan(loaded) {
    @app.reload(loaded)
    (@revision, @saving) = (@app.revision, :saved)
  } else {
    @save(path)
  }
}

fn keep_saved(edit state: State, path: Path) {
  if state.revision != state.app.revision { state.save(path) }

  match copy state.saving {
    :saved => {}
    :failed(reason) => {
      view.warning("Not saved: {reason}")
      if ui.every("retry", retry_interval) { state.save(path) }
    }
    :in_conflict(known) => {
      var conflict = known
        else Conflict { told: state.stakes(plan_file.load(path, state.app.now).1) }
      chosen = view.conflict_dialog(edit conflict)
      state.saving = :in_conflict(conflict)
      if chosen is some(choice) { state.resolve(path, choice, conflict.told) }
    }
  }
}

fn run(path: Path) -> ui.Ending {
  local = zone.local(system.time_zone()) catch e { fail Failure { message: "{e}" } }
  now = Clock.now().seconds()
  (file, found) = plan_file.load(path, now)
  loaded: Plan? = match take found {
    :plan(saved) => saved
    :missing => none
    :unreadable(reason) => fail Failure { message: "can't read the plan: {reason}" }
  }

  var state = State { app: App(loaded, local, now), file }

  // Without Alt, a quick key after Esc isn't lost.
  options = ui.Options { uses_alt: false, uses_mouse: false }
  (ending, received) = terminal.full_screen(time_to_stop, screen => with ScreenIo = screen.io() {
    ui.run(edit state, options, (edit draft, edit provider) => with ui.View = edit provider {
      _ = ui.every("clock", clock_interval)
      draft.app.set_time(Clock.now().seconds())
      view.show(edit draft.app)
      keep_saved(edit draft, path)
    })
  }) catch e {
    fail Failure { message: "can't use the terminal: {e}" }
  }

  // If a signal stopped the program, it exits by that signal once main has returned.
  if received is some(signal) { Signals.exit_with_signal(signal) }

  if state.saving is not :saved or state.revision != state.app.revision { state.save(path) }
  if state.saving is not :saved {
    Console.print(json.encode(state.app.plan.value))
    fail Failure { message: "the plan couldn't be saved, so it's printed above" }
  }

  ending
}

fn main() -> u8 {
  options = cli.read<Options>("clear-nights") catch e { return cli.report(e) }
  ending = run(options.file?.path() else "clear-nights.json") catch failure {
    return io.report(1, "clear-nights: {failure.message}")
  }

  match ending {
    :quit => 0
    :interrupted => 130  // as a shell reports Ctrl-C
  }
}
