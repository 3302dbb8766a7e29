// The screen's colors. Everything also has a shape of its own, for terminals that have none.
import extra/tui { Color, Frame, Run, Style }

pub const dark: Color = :numbered(232)
pub const remembered_water: Color = :numbered(234)
pub const felt_water: Color = :numbered(23)
pub const stream_water: Color = :numbered(17)
pub const flood_water: Color = :numbered(25)
pub const silt_bed: Color = :numbered(58)
pub const rock_shades: [Color; 3] = [:numbered(239), :numbered(240), :numbered(241)]

pub table Ink | code: u8 | is_bold: Bool {
  plain       | 252      | false
  faint       | 244      | false
  unknown     | 238      | false
  key         | 117      | true
  olm         | 218      | true
  mate        | 228      | true
  pool        | 123      | true
  muddy_pool  | 179      | true
  colony      | 150      | false
  ripple      | 69       | false
  crack       | 187      | false
  silt        | 172      | false
  danger      | 203      | true
}

pub fn Ink.style(self, background: Color = dark) -> Style {
  Style { color: :numbered(@code), background, bold: @is_bold }
}

pub fn Ink.run(self, text: Str) -> Run { Run { text, style: @style() } }

// The cave is dark even in a terminal whose own background is light.
pub fn blank_frame(width: Size, height: Size) -> Frame {
  var frame = Frame.new((width, height))
  for y in 0..height { frame.put(0, y, " ".repeat(width), Ink.plain.style()) }
  frame
}
