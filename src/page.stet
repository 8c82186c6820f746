// An SVG page that's filled from the top down. Lengths are in CSS pixels.
import markup
import ./puzzle { Puzzle }
import ./streams { Stream }

// A4. A page that has more on it is shrunk to fit.
pub const width = 794
const page_height = 1123
const margin = 48
pub const left = margin
pub const right = width - margin

// A row's text starts here, after its marker.
pub const text_left = left + 36

const sans = "Helvetica, Arial, 'Liberation Sans', sans-serif"
const serif = "Georgia, 'Liberation Serif', serif"

// Invented words are in fonts whose letters are all 0.6 em wide, so that they can be measured.
const mono = "Menlo, 'DejaVu Sans Mono', 'Liberation Mono', 'Courier New', monospace"
pub const letter_width = 9

pub table Font | family: Str | size: Int | weight: Str | color: Str {
  title        | serif       | 36        | "bold"      | "#1f2430"
  heading      | serif       | 19        | "bold"      | "#1f2430"
  body         | sans        | 14        | "normal"    | "#1f2430"
  note         | sans        | 12        | "normal"    | "#555b68"
  label        | sans        | 10        | "normal"    | "#3b4150"
  marker       | sans        | 12        | "bold"      | "#ffffff"
  foreign      | mono        | 15        | "bold"      | "#1f2430"
}

pub type Anchor = start | middle | end

// The seed chooses the colors, so that a sheet is easy to match with its key.
table Theme | strong: Str | bright: Str | pale: Str {
  brick     | "#a63d2f"   | "#e8a33d"   | "#fbf1e8"
  sea       | "#1d6a7a"   | "#f0a070"   | "#eaf5f6"
  moss      | "#3f6b35"   | "#d9b83f"   | "#f1f6e9"
  plum      | "#6d3a78"   | "#e79ab0"   | "#f6eef7"
  indigo    | "#34468f"   | "#7fc4d8"   | "#eef1fa"
}

// `y` is how far down the page has been filled.
pub type Page { title: Text, theme: Theme, pub y: Int = margin, elements: List<Html> = [] }

// `y` is the baseline.
pub fn Page.text(edit self, font: Font, x: Int, y: Int, words: Str, anchor: Anchor = :start) {
  @elements.push("""
    <text x="{x}" y="{y}" text-anchor="{anchor.name}" font-family="{font.family}" font-size="{font.size}" font-weight="{font.weight}" fill="{font.color}">{words}</text>
    """)
}

pub fn Page.box(
  edit self,
  x: Int,
  y: Int,
  box_width: Int,
  height: Int,
  color: Str,
  radius: Int = 0,
) {
  @elements.push("""
    <rect x="{x}" y="{y}" width="{box_width}" height="{height}" rx="{radius}" fill="{color}"/>
    """)
}

pub fn Page.rule(edit self, from: Int, to: Int, y: Int) { @box(from, y, to - from, 1, "#b4b9c4") }

// Shades a row that starts at the current position.
pub fn Page.shade(edit self, height: Int) {
  @box(left, @y, right - left, height, copy @theme.pale, radius: 5)
}

// Returns how much of an A4 page is still free.
pub fn Page.room(self) -> Int { page_height - margin - @y }

// Draws an example's number or a test's letter, centered on the height `y`.
pub fn Page.marker(edit self, y: Int, name: Str) {
  @box(left + 5, y - 10, 20, 20, copy @theme.strong, radius: 10)
  @text(:marker, left + 15, y + 4, name, :middle)
}

pub fn Page.line(edit self, font: Font, words: Str) {
  @y += font.size + 6
  @text(font, left, @y, words)
}

pub fn Page.heading(edit self, words: Str) {
  @y += 12
  @line(:heading, words)
  @y += 9
}

// Draws a border like a woven band, from a motif that's mirrored both ways and repeated.
fn Page.band(edit self, seed: u64) {
  cell = 4
  half_width = 7
  half_height = 3

  // Colors run along the diagonals, which makes diamonds. Every third one is left as background.
  var rng = Stream.border.start(seed)
  theme = @theme
  stripes = List.filled_by(half_width + half_height + 1, at => {
    if at % 3 == 2 {
      none
    } else {
      rng.choice([theme.bright, theme.bright, theme.pale, theme.strong])
    }
  })

  var outlines = Map<Text, Text>()
  for column in 0..(right - left) / cell {
    for row in -half_height..=half_height {
      color = stripes[(column % (2 * half_width) - half_width).abs() + row.abs()] else continue
      corner = "{left + 1 + column * cell} {@y + (row + half_height) * cell}"
      outlines.get_or_insert(color, "").add("M{corner}h{cell}v{cell}h-{cell}z")
    }
  }

  @box(left, @y, right - left, (2 * half_height + 1) * cell, theme.strong)
  for color, outline in outlines { @elements.push("<path d='{outline}' fill='{color}'/>") }
  @y += (2 * half_height + 1) * cell
}

// Starts a page with the puzzle's border, the title, and what it takes to make the puzzle again.
pub fn Page.new(shown: Puzzle, title: Str) -> Page {
  var page = Page { title, theme: Theme.all[Int(shown.seed % u64(Theme.all.size))] }
  page.band(shown.seed)
  page.y += 6
  page.line(:title, title)
  grade: Text = if shown.level is some(level) { ", {level.name}" } else { "" }
  page.text(:note, right, page.y, "Seed {shown.seed}{grade}", :end)
  if shown.is_shortened {
    page.text(:note, right, page.y - 16, "Shortened to {shown.examples.size} examples", :end)
  }

  if shown.own_question is some(:posed(test)) {
    y = page.y - if shown.is_shortened { 32 } else { 16 }
    page.text(:note, right, y, "Extra question: {test.sentence.english()}", :end)
  }

  page.y += 8
  page
}

pub fn Page.svg(self) -> Text {
  view_height = max(page_height, @y + margin)
  view_width = (view_height * width).ceil_div(page_height)
  var body: Html = ""
  for element in @elements { body.add("{element}\n") }
  document: Html = """
    <svg xmlns="http://www.w3.org/2000/svg" width="{width}" height="{page_height}" viewBox="0 0 {view_width} {view_height}">
    <title>{@title}</title>
    <rect width="{view_width}" height="{view_height}" fill="#ffffff"/>
    {body}</svg>

    """

  document.xml()
}
