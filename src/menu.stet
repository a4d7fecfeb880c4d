// The title screen: the list of depots, and how to play.
import extra/term_ui as ui
import extra/tui { Frame, Style }
import ./app { App, Menu }
import ./depots
import ./paint { unit_paint }
import ./remarks
import ./rig { TrailerCount }
import ./score { star_row }

const width = 72

const instructions: [Str] = [
  "Back the whole rig into the gray bay and stop. Don't touch anything,",
  "and don't fold a hitch to 75°. To straighten the first trailer, steer",
  "toward its needle. A hollow needle shows where a hitch is heading.",
  "Win a star for parking, one for no spotter, and one for no takeover.",
  "",
  "←→ or A D  steer         C  center the wheel   R  replay and take over",
  "↓ or S     creep back    Z  zoom in or out     N  start again",
  "↑ or W     pull forward  H  call the spotter   M  this menu",
  "Space      stop          G  angles on the map  Q  quit",
]

pub fn draw(app: App, menu: Menu) {
  ui.canvas((edit frame) => {
    left = max((frame.columns - width) / 2, 0)
    top = max((frame.rows - depots.all.size - instructions.size - 5) / 2, 0)
    title = Style { color: unit_paint(2).rgb.color(), bold: true }
    frame.put(left, top, "R E V E R S E   T H E   R O A D   T R A I N", title)

    for job, place in depots.all {
      row = top + 2 + job
      pointer = if job == menu.selected { ">" } else { " " }
      frame.put(left, row, "{pointer} {job + 1}. {place.name.pad_end(14)}", Style {
        reverse: job == menu.selected,
      })

      earned = app.best.by_depot.get(place.name)?.score()
      frame.put(left + 21, row, star_row(earned?.stars else 0), title)
      draw_rig(edit frame, left + 27, row, place.trailers)
      no_run = if menu.lacks_run and job == menu.selected { "No run to watch yet" } else { "" }
      frame.put(left + 51, row, earned?.shunts_and_distance() else no_run, Style {})
    }

    for line, text in instructions {
      frame.put(left, top + depots.all.size + 3 + line, text, Style {})
    }
  })

  if app.is_drive_waiting() {
    waiting = " A drive is waiting at {app.attempt.depot.name}. Press Esc to return to it."
    ui.label(waiting, style: Style { bold: true })
  }

  if app.is_asking() {
    question = remarks.question(app.attempt.depot)
    ui.label(" {question.text}", style: question.tone.style)
  }

  if app.logbook_problem is some(problem) {
    ui.label(" The logbook can't be used, so nothing will be saved.", style: Style { bold: true })
    ui.text(" {problem}")
  }

  keys = " ↑↓ choose  Enter start  B watch the best run  Esc back to the yard  Q quit"
  ui.label(keys, style: Style { dim: true })
}

fn draw_rig(edit frame: Frame, left: Int, row: Int, trailers: TrailerCount) {
  frame.put(left, row, "▃▆▆", Style { color: unit_paint(0).rgb.color() })
  for trailer in 1..=trailers {
    frame.put(left + 6 * trailer - 3, row, "▁▆▆▆▆▆", Style {
      color: unit_paint(trailer).rgb.color(),
    })
  }
}
