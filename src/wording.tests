import random
import ./model

test "a visible line's profile says how far the model's ground stands above it, if any does" {
  set_time_limit(120s)
  var rng = random.new(4), clear_lines = 0, other_lines = 0
  for _ in 0..10_000 {
    scene = model.random_scene(edit rng)
    grid = scene.grid()
    line = scene.line(grid)
    verdict = line.verdict(grid)
    if scene.length() == 0.0 or verdict is not :visible(_) { continue }
    (some(eye), some(top)) = (scene.eye(), scene.top()) else panic("a visible line has both ends")
    highest = scene.highest_rise(eye, top)
    error = model.curve_error(scene.length(), eye, top)

    words = explanation(line, verdict)
    if words == "Visible. The line clears the ground all the way." {
      expect highest < error + 0.001
      clear_lines += 1
    } else {
      (_, some(rest)) = words.cut_text("own slope stands ") else panic("it says one or the other")

      // It's given to 10 cm, and one of the model's steps can pass over 15 cm of ground.
      said = if rest.starts_with("just") { some(0.05) } else { rest.cut(' ').0.to_float() }
      expect said is some(rise) and -0.05 - error < rise - highest < 0.2 + error
      other_lines += 1
    }
  }

  expect clear_lines > 500 and other_lines > 100
}
