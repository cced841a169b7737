import extra/tui

// Returns what a terminal with 16 colors is sent for this one.
fn rounded(color: Color) -> Text {
  tui.format_runs([tui.Run { text: "x", style: Style { color } }], :ansi16)
}

// Some of these pairs, such as a crumb on fatal paper, are too rare for random races to reach.
test "with 16 colors, every mark can be seen on every kind of paper" {
  mark = each(ant, rival, rival_shadow, ink, ink_shadow, crumb, later_crumb, fray, ruling)
  background = each(paper(0), paper(track.paper_length), frayed_paper, fatal_paper)
  expect rounded(mark) != rounded(background)
}

test "with 16 colors, the crumb that's due differs from the later ones" {
  expect rounded(crumb) != rounded(later_crumb)
}
