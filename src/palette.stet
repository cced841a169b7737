// The game's colors. Everything that matters has a shape of its own too, for terminals with none.
// A terminal with 16 colors rounds the paper to yellow, cyan or magenta, so marks keep off those.
import extra/tui { Color, Style }
import ./track { Along }

pub const desk = Color.numbered(234)
pub const ant = Color.numbered(124)
pub const ant_in_hole = Color.numbered(209)
pub const rival = Color.numbered(28)
pub const rival_shadow = Color.numbered(65)
pub const rival_in_hole = Color.numbered(114)
pub const danger = Color.numbered(196)
pub const ink = Color.numbered(18)
pub const ink_shadow = Color.numbered(103)
pub const crumb = Color.numbered(202)
pub const later_crumb = Color.numbered(138)
pub const frayed_paper = Color.numbered(187)
pub const fatal_paper = Color.numbered(225)
pub const fray = Color.numbered(137)
pub const ruling = Color.numbered(251)

pub const plain = Style { color: :numbered(253), background: desk }
pub const strong = Style { color: :numbered(231), background: desk, bold: true }
pub const alarm = Style { color: :numbered(203), background: desk, bold: true }
pub const warning = Style { color: desk, background: danger, bold: true }
pub const sawdust = Style { color: desk, background: rival_in_hole, bold: true }
pub const hint = Style { color: :numbered(214), background: desk, bold: true }
pub const quiet = Style { color: :numbered(244), background: desk }
pub const remark = Style { color: :numbered(231), background: :numbered(94), bold: true }

// The sheet was cream on one face and blue on the other before its ends were joined.
pub fn paper(along: Along) -> Color {
  if along < track.paper_length { :numbered(230) } else { :numbered(195) }
}
