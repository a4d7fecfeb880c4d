// Which keys work on each screen, and what they ask for.
import extra/term_ui as ui
import extra/tui { Key }
import ./app { App, Job }
import ./rig { Gear, Notch, steps_per_meter }

pub type Command =
  // In the menu
  | select(Job)
  | start(Job)
  | watch(Job)
  | close_menu
  // Wherever the map is shown
  | toggle_zoom
  | toggle_angles
  // At the wheel
  | steer(Notch)
  | shift(Gear)
  | stop
  | toggle_spotter
  | start_next
  | open_replay
  | open_menu
  // In a replay
  | wind(steps: Int)
  | next_tracks
  | play_or_pause
  | take_over
  | close_replay

pub spec fn works_in_replay(asked: Command) -> Bool {
  asked is :toggle_zoom | :toggle_angles
    or asked is :wind(_) | :next_tracks | :play_or_pause | :take_over | :close_replay
}

// Returns what was asked for, if a key that works on this screen was pressed.
pub fn command(app: App) -> Command? {
  claim if app.replay() is not none and result is some(asked) { works_in_replay(asked) }

  match app.screen {
    :menu(menu) => in_menu(menu.selected)
    :wheel => on_map() else at_wheel(app)
    :replay(_) | :best_run(_, _) => on_map() else in_replay(app)
  }
}

// A letter works in either case, and may stand in for another key.
pub fn is_pressed(letter: Char, other: Key? = none) -> Bool {
  ui.is_pressed(:char(letter))
    or ui.is_pressed(:char(letter.upper_ascii()))
    or (other is some(key) and ui.is_pressed(key))
}

fn in_menu(selected: Job) -> Command? {
  if is_pressed('w', :up) { return :select(Job.of(selected - 1) else selected) }
  if is_pressed('s', :down) { return :select(Job.of(selected + 1) else selected) }
  if ui.is_pressed(:enter) { return :start(selected) }
  if is_pressed('b') { return :watch(selected) }
  if is_pressed('m', :escape) { return :close_menu }
  none
}

fn on_map() -> Command? {
  if is_pressed('z') { return :toggle_zoom }
  if is_pressed('g') { return :toggle_angles }
  none
}

fn at_wheel(app: App) -> Command? {
  if is_pressed('r') { return :open_replay }
  if is_pressed('m', :escape) { return :open_menu }
  if is_pressed('n') { return :start(app.job) }
  match app.attempt.status() {
    :driving => while_driving(app.attempt.wheel)
    :crashed(_) => none
    :parked => if ui.is_pressed(:enter) { :start_next } else { none }
  }
}

fn while_driving(wheel: Notch) -> Command? {
  if ui.is_pressed(:char(' ')) { return :stop }
  if is_pressed('h') { return :toggle_spotter }
  if is_pressed('a', :left) { return :steer(1) }
  if is_pressed('d', :right) { return :steer(-1) }
  if is_pressed('c') { return :steer(-wheel) }
  if is_pressed('s', :down) { return :shift(:backward) }
  if is_pressed('w', :up) { return :shift(:forward) }
  none
}

fn in_replay(app: App) -> Command? {
  all_the_way = app.shown().history.size
  if is_pressed('a', :left) { return :wind(-steps_per_meter) }
  if is_pressed('d', :right) { return :wind(steps_per_meter) }
  if is_pressed('s', :down) { return :wind(-1) }
  if is_pressed('w', :up) { return :wind(1) }
  if ui.is_pressed(:home) { return :wind(-all_the_way) }
  if ui.is_pressed(:end) { return :wind(all_the_way) }
  if app.origin() is some(origin) and is_pressed('j') { return :wind(origin.moment - app.moment()) }
  if is_pressed('t') { return :next_tracks }
  if ui.is_pressed(:char(' ')) { return :play_or_pause }
  if ui.is_pressed(:enter) { return :take_over }
  if is_pressed('r', :escape) { return :close_replay }
  none
}

// Returns the line under the map that lists the keys.
pub fn hints(app: App) -> Text {
  if app.replay() is not none {
    jump = if app.origin() is none { "" } else { "J cause  " }
    enter = if app.can_take_over() { "Enter take over  " } else { "" }
    return "←→ wind  ↓↑ inch  Space play  T tracks  {jump}{enter}Esc back"
  }

  match app.attempt.status() {
    :driving => "←→ steer  ↓ back  ↑ forward  Space stop  Z zoom  H spotter  R replay  M menu"
    :crashed(_) => "R replay and take over  Z zoom  N start again  M menu  Q quit"
    :parked => "Enter next job  R replay  N start again  M menu  Q quit"
  }
}
