// A Session runs the view with no terminal.
import ./places

test "the arrow keys choose a viewpoint" {
  var app = App { viewpoints: places.read_viewpoints("name,x,y\nBench,1,2\nCairn,3,4\n") }
  var session = ui.Session.new((40, 10))
  session.send_keys("\x1b[B")
  frame = session.render((edit provider) => with ui.View = edit provider { show(edit app) })
  expect frame.text().contains("Bench") and ui.highlighted_text(frame).trim() == "Cairn"
}
