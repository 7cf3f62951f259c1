// Which pane gets the keys.
import extra/tui { MouseAction, MouseEvent }
import ./keys {
  back_tab, backspace, delete, down, end, enter, escape, home, left, page_down, page_up, pasted,
  right, tab, up, wheel_down_over_candidates,
}
import ./samples { orchard }
import ./screens { Screen, tiles_in, with_starter }

fn Screen.focus(self) -> Text? { @session.focused_name() }

test "Details keeps the focus when another candidate is highlighted" {
  var screen = with_starter(picks: "木口十")
  frame = screen.press("{back_tab}{home}{back_tab}{backspace}w")
  expect tiles_in(frame, "Picked") == ["木 tree", "口 mouth (right)"]
  expect screen.candidates() == "和枯架桔椅" and screen.focus() == "details"

  _ = screen.press("{wheel_down_over_candidates} ")
  expect screen.state.candidate_cursor > 0
  expect screen.picks() == "木口" and screen.focus() == "details"

  _ = screen.press("c")
  expect screen.picks() == "" and screen.focus() == "details"
}

test "Parts gets the focus when Picked is emptied, however I got there" {
  var screen = with_starter(picks: "木")
  _ = screen.press(each("{tab}{tab}{tab}", back_tab))
  key = each(enter, " ", delete, backspace, "c")
  _ = screen.press(key)
  expect screen.picks() == "" and screen.focus() == "palette"

  // After c, the cursor is on the first part.
  _ = screen.press(enter)
  expect screen.picks() == if key == "c" { "口" } else { "木" }
}

// In the order that Tab goes through them.
table Pane   | title: Str {
  picks      | "Picked"
  palette    | "Parts"
  candidates | "Candidates"
  details    | "Details"
}

table Typed | keys: Str {
  tab       | tab
  back_tab  | back_tab
  find      | "/"
  enter     | enter
  space     | " "
  delete    | delete
  backspace | backspace
  clear     | "c"
  place     | "w"
  problems  | "p"
  escape    | escape
  letter    | "z"
  paste     | pasted("/\t")
  up        | up
  down      | down
  right     | right
  left      | left
  home      | home
  end       | end
  page_up   | page_up
  page_down | page_down
}

table Window | size: (Int, Int) {
  usual      | (80, 24)
  large      | (200, 60)
  short      | (80, 5)
  narrow     | (5, 24)
  tiny       | (1, 1)
  nothing    | (0, 0)
}

type Step = typed(Typed) | click(Pane) | wheel(is_down: Bool, column: u8, row: u8) | resize(Window)

type Steps = List<Step> where it.size <= 30

fn Screen.point(edit self, act: MouseAction, column: Int, row: Int) {
  @session.send_event(:mouse(MouseEvent { act, column, row, mods: :plain }))
}

// Takes a step, and returns the pane that should then have the focus, given the one that had it.
fn Screen.pane_after(edit self, step: Step, before: Pane) -> Pane {
  panes = Pane.all.filter(pane => pane is not :picks or @picks() != "")
  at = panes.find(before) else panic("an empty Picked has the focus")
  var after = before
  match step {
    :typed(typed) => {
      if not @state.is_showing_problems {
        if typed is :tab { after = panes[(at + 1) % panes.size] }
        if typed is :back_tab { after = panes[(at - 1).floor_mod(panes.size)] }
        if typed is :find { after = :palette }
      }

      @session.send_keys(typed.keys)
    }
    :click(pane) => {
      // The pane has to be in sight.
      @session.resize(Window.usual.size)
      (column, row) = inside(pane)
      _ = @press("")
      @point(:press(:left), column, row)
      @point(:release(:left), column, row)
      if panes.has(pane) and not @state.is_showing_problems { after = pane }
    }
    :wheel(is_down, column, row) =>
      @point(if is_down { :scroll_down } else { :scroll_up }, column % 80, row % 24)
    :resize(window) => @session.resize(window.size)
  }

  _ = @press("")
  if after is :picks and @picks() == "" { :palette } else { after }
}

// A column and a row in each pane of the usual window.
table inside(pane: Pane) -> (Int, Int) {
  :picks      => (2, 1)
  :palette    => (2, 6)
  :candidates => (2, 16)
  :details    => (50, 16)
}

fn expect_focus_as_modeled(picks: Str, tabs: Size, steps: [Step]) {
  var screen = Screen("oops\n{orchard}"), pane = Pane.palette
  _ = screen.pick(picks)
  for step in List.filled(tabs, Step.typed(:tab)) + steps {
    pane = screen.pane_after(step, pane)
    expect screen.focus()
      == if screen.state.is_showing_problems { "problem list" } else { pane.name }
  }
}

test "only Tab, Shift-Tab, a click, / or an emptied Picked moves the focus" (steps: Steps) {
  set_time_limit(120s)
  expect_focus_as_modeled(each("木", "木口"), each(0..4), steps)
}

test "each key in each pane leaves the focus as modeled, even in a window that's too small" {
  set_time_limit(120s)
  (picks, tabs, window) = (each("", "木", "木口"), each(0..4), each(Window.all))
  for typed in Typed.all {
    expect_focus_as_modeled(picks, tabs, [
      :resize(window),
      :typed(typed),
      :resize(:usual),
      :typed(:escape),
    ])
  }
}

test "closing the list of problems leaves me where I was, whatever I did while it was open" {
  (tabs, window, close) = (each(0..4), each(Window.all), each(Typed.escape, Typed.problems))
  for typed in Typed.all {
    expect_focus_as_modeled("木", tabs, [
      :typed(:problems),
      :resize(window),
      :typed(typed),
      :typed(close),
    ])
  }
}
