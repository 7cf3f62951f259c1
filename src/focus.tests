// Which pane gets the keys.
import ./screens { Screen, tiles_in }
import ./starter

const home = "\x1b[H"
const delete = "\x1b[3~"
const back_tab = "\x1b[Z"
const backspace = "\x7f"
const wheel_down_over_candidates = "\x1b[<65;5;16M"

fn Screen.focus(self) -> Text? { @session.focused_name() }

test "Details keeps the focus when another candidate is highlighted" {
  var screen = Screen("", starter: starter.file)
  _ = screen.pick("木口十")
  frame = screen.press("{back_tab}{home}{back_tab}{backspace}w")
  expect tiles_in(frame, "Picked") == ["木 tree", "口 mouth (right)"]
  expect screen.candidates() == "和枯架桔椅" and screen.focus() == "details"

  _ = screen.press("{wheel_down_over_candidates} ")
  expect screen.state.candidate_cursor > 0
  expect screen.picks() == "木口" and screen.focus() == "details"

  _ = screen.press("c")
  expect screen.picks() == "" and screen.focus() == "details"
}

test "Parts gets the focus when Picked is emptied, however I got there" {
  var screen = Screen("", starter: starter.file)
  _ = screen.pick("木")
  _ = screen.press(each("\t\t\t", back_tab))
  key = each("\r", " ", delete, backspace, "c")
  _ = screen.press(key)
  expect screen.picks() == "" and screen.focus() == "palette"

  // After c, the cursor is on the first part.
  _ = screen.press("\r")
  expect screen.picks() == if key == "c" { "口" } else { "木" }
}
