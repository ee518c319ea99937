// The game's colors. Every mark also has a shape of its own, so that it can be played without them.
import extra/tui { Style }

pub const plain = Style {}
pub const strong = Style { bold: true }
pub const chosen = Style { bold: true, reverse: true }
pub const faint = Style { color: :numbered(244) }
pub const warning = Style { color: :red, bold: true, reverse: true }

pub const worker = Style { color: :numbered(16), background: :numbered(226), bold: true }
pub const cone = Style { color: :numbered(208), bold: true }
pub const route = Style { color: :numbered(231), background: :numbered(25), bold: true }
pub const tip = Style { ..cone, reverse: true }
pub const home = Style { color: :cyan, bold: true }
pub const workplace = Style { color: :magenta, bold: true }

// By how many seconds its cars add to a road's time.
pub table congestion(delay: Int) -> Style {
  0         => faint
  1..=119   => Style { color: :green }
  120..=299 => Style { color: :yellow }
  else      => Style { color: :red }
}

pub const star = Style { color: :yellow, bold: true }
pub const better = Style { color: :green }
const worse = Style { color: :red }

// For a travel time that has gone up by this many seconds.
pub fn change(seconds: Int) -> Style {
  if seconds < 0 { better } else if seconds > 0 { worse } else { plain }
}
