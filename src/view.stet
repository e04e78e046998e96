// What the screen shows, and what each key does.
import extra/term_ui as ui
import extra/tui { Frame, Run, Style }
import ./app { App, Stage }
import ./explain
import ./pages { Keeping }
import ./panel
import ./picture
import ./replay
import ./round { Pair, Round, Verdict }
import ./rules { Rule }
import ./scene
import ./scenery
import ./signals
import ./sprites
import ./typeset { faint, plain, put_rows, strong, wrapped }

const columns = 80
const rows = 24
const page_margin = 5
const not_saved = "Not saved"

pub fn show(edit game: App, keeping: Keeping) {
  ui.with_size((width, height) => {
    // Nothing may happen that the player couldn't see.
    if width < columns or height < rows {
      if is_letter_pressed('Q') { ui.quit() }
      return ui.text("Paused. The game needs {columns} columns and {rows} rows. Q quits.")
    }

    handle_events(edit game)
    ui.canvas(
      (edit frame) => frame.put_frame(
        (width - columns) / 2,
        (height - rows) / 2,
        screen(game, keeping),
      )
    )
  })
}

// A replay can begin by itself, so Space, which may be on its way down, doesn't end one.
fn handle_events(edit game: App) {
  if game.stage is :welcome | :finished | :progress(_) and is_letter_pressed('Q') { ui.quit() }
  if game.stage is :welcome | :finished and is_letter_pressed('P') { game.show_progress() }
  if game.stage.is_in_lesson() and is_letter_pressed('Q') { game.ask_to_quit() }
  if game.stage.can_watch_again() and is_letter_pressed('R') { game.watch_again() }

  match copy game.stage {
    :welcome | :briefing | :scene_over => if ui.is_pressed(:enter) { game.carry_on() }
    :finished => if is_letter_pressed('N') { game.start_another_lesson() }
    :progress(_) => {
      if ui.is_pressed(:escape) { game.go_back() }
      if ui.is_pressed(:enter) { game.practise(game.record.weakest()) }
      for rule in Rule.all {
        if ui.is_pressed(:char(pages.digit(rule))) { game.practise(rule) }
      }
    }
    :reviewing(_, _) => {
      if ui.every("replay", signals.tick_length) { game.tick() }
      if ui.is_pressed(:enter) { game.carry_on() }
    }
    :watching => {
      if ui.every("tick", signals.tick_length) { game.tick() }
      if ui.is_pressed(:char(' ')) { game.freeze() }
    }
    :naming(_) => {
      if ui.is_pressed(:escape) or ui.is_pressed(:char(' ')) { game.carry_on() }
      if ui.is_pressed(:backspace) { game.take_back_name() }
      for id in 0..game.round.scene.users.size {
        if game.can_name(id) and is_letter_pressed(scene.letter(id)) { game.name(id) }
      }
    }
    :asking_to_quit(_) => ui.on_event(event => {
      match event {
        :key(:char('c'), :ctrl) => return false  // Left alone, Ctrl-C ends the program.
        :key(:char('y' | 'Y'), :plain) => ui.quit()
        :key(_, _) => game.go_back()
        else => return false
      }

      true
    })
  }
}

fn is_letter_pressed(letter: Char) -> Bool {
  ui.is_pressed(:char(letter)) or ui.is_pressed(:char(letter.lower_ascii()))
}

fn screen(game: App, keeping: Keeping = Keeping {}) -> Frame {
  var frame = Frame.new((columns, rows))
  match game.stage {
    :welcome => draw_page(edit frame, pages.welcome(game.record, keeping))
    :finished => draw_page(edit frame, pages.report(game.lesson))
    :progress(_) => draw_page(edit frame, pages.progress(game.record))
    :briefing | :watching | :naming(_) | :reviewing(_, _) | :scene_over =>
      draw_scene(edit frame, game, game.stage)
    :asking_to_quit(interrupted) => draw_scene(edit frame, game, interrupted)
  }

  frame.put_row(1, rows - 2, prompt(game))
  frame.put_row(1, rows - 1, key_help(game))
  if not keeping.is_saved {
    frame.put_row(columns - not_saved.size - 1, rows - 1, [strong(not_saved, :red)])
  }

  frame
}

fn draw_page(edit frame: Frame, paragraphs: [List<Run>]) {
  put_rows(edit frame, page_margin, 2, wrapped(paragraphs, columns - 2 * page_margin))
}

fn draw_scene(edit frame: Frame, game: App, stage: Stage) {
  draw_heading(edit frame, game)

  current = game.round
  if stage is :reviewing(verdict, replay_frame) {
    replay.draw(current, verdict, replay.shot(current, verdict, replay_frame))
      .copy_to(edit frame, 0, 1)
    put_rows(edit frame, picture.columns + 1, 1, panel.verdict_on(current, verdict))
  } else {
    var drawn = scenery.draw(current.scene.junction, current.now)
    sprites.draw_all(edit drawn, current.scene, current.now)
    drawn.copy_to(edit frame, 0, 1)
    put_rows(edit frame, picture.columns + 1, 1, panel.rules_at(current.scene.junction))
  }
}

fn draw_heading(edit frame: Frame, game: App) {
  lesson = game.lesson
  (caught, missed) =
    (Rule.all.sum(rule => lesson.caught(rule)), Rule.all.sum(rule => lesson.missed(rule)))
  score = "Caught {caught}  Missed {missed}  Wrong {lesson.wrong_calls()} "
  topic = if lesson.practises is some(rule) { " {rule.title} |" } else { "" }
  start = "{topic} Scene {lesson.scene_number} of {lesson.scene_count()}: "
  (place, room) = (game.round.scene.junction, columns - start.size - score.size)
  title = if place.title.size < room { place.title } else { place.short_title }
  frame.put(0, 0, start + title.pad_end(room) + score, Style { reverse: true })
}

fn prompt(game: App) -> List<Run> {
  match game.stage {
    :briefing => match game.lesson.plan.second_chance {
      some(rule) => [
        strong("Second chance. ", :yellow),
        plain("You missed this kind before: {rule.title}."),
      ]
      none => [plain("Read the rules, and look at the signs and markings.")]
    }
    :watching => [plain("Watch for anyone who goes out of turn.")]
    :naming(none) => [strong("Who should have waited? ", :yellow)] + choices(game)
    :naming(some(accused)) => [
      in_color_of(accused, explain.describe(game.round.scene, accused)),
      strong(", should have waited for? ", :yellow),
    ] + choices(game)
    :reviewing(verdict, frame) => replay_caption(game.round, verdict, frame)
    :scene_over if game.round.is_clean() => [strong("End of the scene. Nobody went out of turn.")]
    :scene_over => [strong("End of the scene. There were no more mistakes.")]
    :asking_to_quit(_) => [strong("Quit the lesson? Y quits. Any other key goes back.", :yellow)]
    :welcome | :finished | :progress(_) => []
  }
}

fn replay_caption(current: Round, verdict: Verdict, frame: Int) -> List<Run> {
  Pair { accused, other } = verdict.pair
  var runs: List<Run> = [
    strong("Slow replay "),
    in_color_of(accused, " ── {scene.letter(accused)} "),
    in_color_of(other, " ══ {scene.letter(other)} "),
  ]

  if verdict.finding != :paths_apart {
    runs.append([
      plain(" "),
      Run { text: replay.crossing_mark, style: replay.crossing_style },
      plain(" paths {explain.cross_or_join(current.scene, verdict.pair)}  "),
    ])
  }

  if verdict.finding is :violation(_) and replay.shot(current, verdict, frame).is_deciding {
    runs.push(strong("This is where {scene.letter(accused)} should wait.", :yellow))
  }

  runs
}

fn choices(game: App) -> List<Run> {
  var runs = List<Run>()
  for id, user in game.round.scene.users {
    if not game.can_name(id) { continue }
    letter = "{scene.letter(id)} "
    runs.push(if user.is_on_map(game.round.now) { in_color_of(id, letter) } else { faint(letter) })
  }

  runs
}

fn in_color_of(id: Int, text: Str) -> Run { Run { text, style: sprites.name_style(id) } }

fn key_help(game: App) -> List<Run> {
  keys: List<(Str, Str)> = match game.stage {
    :welcome => [("Enter", "begin"), ("P", "progress")]
    :briefing => [("Enter", "start the traffic")]
    :watching => [("Space", "freeze"), ("R", "watch again")]
    :naming(none) => [("Letter", "name them"), ("Esc", "never mind")]
    :naming(some(_)) => [("Letter", "name them"), ("Backspace", "change"), ("Esc", "never mind")]
    :reviewing(_, _) => [("Enter", "carry on"), ("R", "watch again")]
    :scene_over => [("Enter", "go on"), ("R", "watch again")]
    :finished => [("N", "take another lesson"), ("P", "progress")]
    :progress(_) => [("1-6", "practise a rule"), ("Enter", "practise the weakest"), ("Esc", "back")]
    :asking_to_quit(_) => return []  // The question gives its own keys.
  }

  (keys + [("Q", "quit")]).flat_map(((key, action)) => [strong(key), faint(" {action}   ")])
}
