// Reads back what a page says, for the tests of several modules.

// A reader tells the kinds of text apart by size. These are kept apart from the fonts in page.stet.
pub table Lettering | size: Int {
  title             | 36
  heading           | 19
  invented          | 15  // a sentence on the sheet, or a tile or a headword in the key
  body              | 14  // English on the sheet, or a rule in the key
  note              | 12  // the small print, such as a reason, or a row's letter or number
  label             | 10  // what's under a tile
}

pub data Written { x: Int, y: Int, lettering: Lettering, anchor: Text, words: Text }
pub data Painted { x: Int, y: Int, width: Int, height: Int, color: Text }

fn attribute(element: Str, name: Str) -> Text {
  rest = element.cut_text(" {name}=\"").1 else panic("the element has no {name}")
  copy rest.cut('"').0
}

fn number(element: Str, name: Str) -> Int {
  attribute(element, name).to_int() else panic("{name} isn't a whole number")
}

fn lettering_of(element: Str) -> Lettering {
  size = number(element, "font-size")
  Lettering.all.first_where(each => each.size == size) else panic("no text should have size {size}")
}

pub fn width_of(svg: Str) -> Int { number(svg, "width") }

pub fn height_of(svg: Str) -> Int { number(svg, "height") }

// Returns the width and the height of the area that the page shows, in the units of its text.
pub fn view_of(svg: Str) -> (Int, Int) {
  [0, 0, width, height] = attribute(svg, "viewBox").words().filter_map(word => word.to_int())
    else panic("the view doesn't start at the corner")

  (width, height)
}

// Returns the page's pieces of text, in the order that they were drawn.
pub fn written_on(svg: Str) -> List<Written> {
  svg.lines().filter(line => line.starts_with("<text ")).map(line => Written {
    x: number(line, "x"),
    y: number(line, "y"),
    lettering: lettering_of(line),
    anchor: attribute(line, "text-anchor"),
    words: line.trim_suffix("</text>").cut_last('>').1 else panic("the tag doesn't end"),
  })
}

// Returns the page's boxes, apart from its background.
pub fn painted_on(svg: Str) -> List<Painted> {
  svg.lines().filter(line => line.starts_with("<rect x=")).map(line => Painted {
    x: number(line, "x"),
    y: number(line, "y"),
    width: number(line, "width"),
    height: number(line, "height"),
    color: attribute(line, "fill"),
  })
}

// Returns the pieces of text that follow an example's number or a test's letter.
pub fn after_marker(svg: Str, marker: Str) -> List<Text> {
  pieces = written_on(svg).map(piece => piece.words)
  at = pieces.find_where(piece => piece == marker) else panic("there's no marker {marker}")
  copy pieces[at + 1..]
}

// Returns the page's title, and what's written beside it.
pub fn top_of(svg: Str) -> List<Text> {
  pieces = written_on(svg)
  pieces.filter(piece => piece.y <= pieces[0].y).map(piece => piece.words)
}

// Returns the pieces of text between this heading and the next one.
pub fn under_heading(svg: Str, heading: Str) -> List<Written> {
  pieces = written_on(svg)
  at = pieces.find_where(piece => piece.lettering == :heading and piece.words == heading)
    else panic("there's no heading {heading}")

  rest = pieces[at + 1..]
  copy rest[..rest.find_where(piece => piece.lettering == :heading) else rest.size]
}
