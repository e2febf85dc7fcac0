// Follows the example in README.md.
import ./fixtures { example }
import ./screens { canvas_after, enter, escape, right }

const readme: [u8] = embed "../README.md"

fn is_in_readme(shown: Str) -> Bool { readme.utf8_lossy().contains("```\n{shown.trim_end()}\n```") }

test "the example's keys lead to its two pictures and its table" {
  to_profile: List<Str> = [enter, right, enter]
  expect is_in_readme(canvas_after(to_profile, example()).text())

  to_panorama = to_profile + [escape, "p", "f290 20", enter]
  expect is_in_readme(canvas_after(to_panorama, example()).text())

  var saved = ""
  _ = canvas_after(to_panorama + ["slake.csv", enter], example(), store: (name, contents) => {
    saved = contents
    :saved(name)
  })

  expect saved.lines().size == 5 and is_in_readme(saved)
}
