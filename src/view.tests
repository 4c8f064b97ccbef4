// A Session runs the view with no terminal.

test "the texts are side by side" {
  var app = App { left: "Yes.", right: "Oui." }, session = ui.Session.new((40, 10))
  frame = session.render((edit provider) => with ui.View = edit provider { show(edit app) })
  expect frame.text().lines()[0].words().list() == ["Yes.", "Oui."]
}
