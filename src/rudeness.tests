// The owner's list of rude pieces, for the tests of several modules. It's kept apart from the list
// in rude_list.stet, so that a piece that's lost there is still looked for here.
import ./drawings { written_on }

pub const listed_pieces = """
  anal anus boner bum dago darki dik dildo dyke fag fak fap fart fuk gay homo injun jap jew jiz
  kafir kike kok kum kunt lesbo milf molest moron nazi neg nig nude paki pedo penis perv pimp pis
  porn pube pusi pussi pusy puta rape sambo semen shit slut smut sod spaz sperm tard tit turd vag
  vulva wank wog wop yid
  """

// Returns the words that have a listed piece in them, in capitals or not.
pub fn rude_words_in(text: Str) -> List<Text> {
  text.lower_ascii()
    .words()
    .map(word => copy word)
    .filter(word => { listed_pieces.words().any(piece => word.contains(piece)) })
}

pub fn rude_words_on(svg: Str) -> List<Text> {
  written_on(svg).flat_map(piece => rude_words_in(piece.words))
}
