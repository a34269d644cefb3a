// Red and yellow are kept for mistakes, so no yarn has them.
import extra/tui { Color, Style }
import ./program { Yarn }

pub const muted = Style { dim: true }
pub const alarm = Style { color: :red, bold: true }
pub const caution = Style { color: :yellow, bold: true }

pub table yarn_color(yarn: Yarn) -> Color {
  :a => :cyan
  :b => :magenta
  :c => :green
  :d => :blue
  :e => :usual
  :f => :numbered(137)
  :g => :numbered(141)
  :h => :numbered(66)
}
