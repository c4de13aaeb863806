import ./outlines { pane, row }

test "a number goes up or down, within its range" {
  expect adjusted(pane("a", 5, 6, 7, 8), :min_width, 1) == pane("a", 6, 6, 7, 8)
  expect adjusted(pane("a", 5, 6, 7, 8), :min_height, -1) == pane("a", 5, 5, 7, 8)
  expect adjusted(pane("a", 5, 6, 1, 8), :importance, -1) == pane("a", 5, 6, 0, 8)
  expect adjusted(pane("a", 5, 6, 7, 1), :share, -1) == pane("a", 5, 6, 7, 0)
  expect adjusted(pane("a", 1, 1, 0, 0), each(Number.all), -1) fails Invalid { .. }
  expect adjusted(pane("a", max_number, 1), :min_width, 1) fails Invalid { .. }
}

test "a group has only a name and a share" {
  group = row("R", [pane("a", 1, 1)])
  expect Form(group) == Form { name: "R", entries: [Entry { number: :share, text: "1" }] }
  expect adjusted(group, :share, 1).share == 2
  expect adjusted(group, :importance, 1) fails Invalid { .. }
}

test "a form refuses a bad name or number" {
  node = pane("a", 5, 6)
  expect Form(node).applied_to(node) == node
  expect Form { ..Form(node), name: each("", " \u{a0}", "a\x1bb") }.applied_to(node) fails Invalid {
    ..,
  }

  entry = Entry { number: :min_width, text: each("", "0", "1.5", "65536", "99999999999999999999") }
  expect Form { name: "a", entries: [entry] }.applied_to(node) fails Invalid { .. }
}

test "a size is a width, and perhaps a height" {
  current = Extent { width: 1, height: 2 }
  expect parse_size(each("30x40", " 30 X 40", "30×40", "30 40"), current)
    == Extent { width: 30, height: 40 }
  expect parse_size("30", current) == Extent { width: 30, height: 2 }
  expect parse_size(each("", "0x5", "5x65536", "1x2x3", "wide"), current) fails Invalid { .. }
}

test "a height with no width isn't taken for a width" {
  expect parse_size("x40", Extent { width: 1, height: 2 }) fails Invalid { .. }
}

test "of all short texts, only a width, or a width and then a height, is a size" {
  pieces: List<Text> = ["", "3", "x", "×", " "]
  typed = List.filled_by(5, _ => pieces[each(0..5)]).join("")
  size = parse_size(typed, Extent { width: 1, height: 2 }) catch _ { return }
  (width, height) = (size.width, size.height)
  expect if height == 2 {
    typed.trim() == "{width}"
  } else {
    typed.words().list().join(" ") == "{width} {height}"
      or typed.replace(" ", "").replace("×", "x") == "{width}x{height}"
  }
}
