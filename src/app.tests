// Plays generated keys on the game and on a plain model of README.md's rules, and compares the
// screen with the model after each. The model shares only the judge and the rig's motion.
import ./fixtures
import ./judge
import ./keyboard { down, keys_to_turn, up }
import ./player { Game }
import ./rig { Gear, Notch, Rig, meters }
import ./sight

type Steps = Int where 1 <= it <= 40
type Winding = Int where -25 <= it <= 25

type Action =
  | steer(Notch)
  | roll(Gear, Steps)
  | stop
  | visit_menu
  | wind(Winding)  // This opens the replay if it's closed.
  | close_replay
  | take_over

type Actions = List<Action> where it.size <= 10

type Model {
  job: Job,
  moments: List<(Rig, Notch)>,
  wheel: Notch = 0,
  is_rolling: Bool = false,
  replay_at: Size? = none,
  has_taken_over: Bool = false,
  best: Int = 0,
}

fn Model.last(self) -> Size { @moments.size - 1 }

fn Model.has_crashed(self) -> Bool {
  judge.crash(@moments[@last()].0, depots.all[@job]) is not none
}

fn Model.has_parked(self) -> Bool {
  not @is_rolling
    and not @has_crashed()
    and judge.miss(@moments[@last()].0, depots.all[@job].bay) is none
}

fn Model.is_at_the_wheel(self) -> Bool { not @has_crashed() and not @has_parked() }

fn Model.roll(edit self, gear: Gear, steps: Int) {
  if @is_at_the_wheel() { @is_rolling = true }
  for _ in 0..steps {
    if @is_at_the_wheel() {
      @moments.push((@moments[@last()].0.rolled(gear, @wheel), @wheel))
    }
  }
}

fn Model.stop(edit self) {
  (@is_rolling, @replay_at) = (false, none)
  if @has_parked() {
    @best = max(@best, if @has_taken_over { 2 } else { 3 })
  }
}

// Takes an action in both, closing the replay first if the action is for driving.
fn Model.act(edit self, edit game: Game, action: Action) {
  if @replay_at is not none and action is not :wind(_) | :take_over {
    game.press("r")
    @stop()
  }

  match action {
    :steer(notches) => {
      game.press(keys_to_turn(notches))
      if @is_at_the_wheel() { @wheel = (@wheel + notches).clamp(-8, 8) }
    }
    :roll(gear, steps) => {
      game.press(if gear is :forward { up } else { down })
      game.wait(steps)
      @roll(gear, steps)
    }
    :stop | :visit_menu => {
      game.press(if action is :stop { " " } else { "mm" })
      @stop()
    }
    :wind(steps) => {
      if @replay_at is none { game.press("r") }
      game.press((if steps > 0 { up } else { down }).repeat(steps.abs()))
      game.wait(2)
      @replay_at = ((@replay_at else @last()) + steps).clamp(0, @last())
    }
    :close_replay => {}
    :take_over => if @replay_at is some(moment) {
      game.press("\r")
      if moment == @last() and not @is_at_the_wheel() { return }
      if moment < @last() { @has_taken_over = true }
      @moments.truncate(moment + 1)
      @wheel = @moments[moment].1
      @stop()
    }
  }
}

fn Model.expect_on_screen(self, edit game: Game) {
  moment = @replay_at else @last()
  (current, wheel_then) = @moments[moment]
  game.expect_map(current, depots.all[@job])
  game.expect_gauges(current, if @replay_at is none { @wheel } else { wheel_then })

  (text, is_last) = (game.frame().text(), moment == @last())
  expect text.contains(" {meters(moment)} ") and text.contains("REPLAY") == (@replay_at is not none)
  expect text.contains("PARKED!") == (is_last and @has_parked())
  expect (text.contains("JACKKNIFE") or text.contains("SCRAPE")) == (is_last and @has_crashed())
  expect sight.find_all(game.map(), 'X').size == Int(is_last and @has_crashed())
  expect depots.all.map(place => game.app.best.by_depot.get(place.name)?.stars() else 0)
    == List.filled_by(7, job => if job == @job { @best } else { 0 })
}

// Few keys would find the bay by chance, so the rig may be backed to within 2 m of its middle
// first.
fn play(job: Job, has_head_start: Bool, actions: [Action]) -> Model {
  var game = Game.at_job(job, 64, 14)
  var model = Model { job, moments: [(depots.all[job].start(), 0)] }
  if has_head_start {
    place = depots.all[job]
    for (wheel, steps) in fixtures.way_in(place, place.route().size - 1 - 20) {
      fixtures.drive(edit game.app.attempt, :backward, wheel, steps)
      model.wheel = wheel
      model.roll(:backward, steps)
    }
  }

  for action in actions {
    model.act(edit game, action)
    model.expect_on_screen(edit game)
  }

  model
}

test "the screen agrees with a plain model, whatever is pressed" (
  job: Job,
  has_head_start: Bool,
  actions: Actions,
) {
  _ = play(job, has_head_start, actions)
}

test "any way of stopping in the bay parks the rig, and wins that job's stars" {
  ending: List<Action> =
    each([:stop], [:visit_menu], [:wind(-3), :close_replay], [:wind(0), :take_over])
  model = play(4, true, [Action.roll(:backward, 20)] + ending + [:steer(3), :roll(:forward, 5)])
  expect model.has_parked() and model.best == 3
}

test "a rig that's backed through its bay crashes, and a takeover in the bay parks it" {
  crash: List<Action> = [:roll(:backward, 40), :roll(:backward, 5), :stop, :wind(0), :take_over]
  expect play(6, true, crash).has_crashed()
  expect play(6, true, crash + [:wind(-20), :take_over]).best == 2
}

test "the replay of a parked rig says so only at its end" {
  model = play(0, true, [:roll(:backward, 20), :stop, :wind(0), :wind(-25), :wind(25), :take_over])
  expect model.has_parked() and model.replay_at == model.last()
}
