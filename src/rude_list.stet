// The pieces of words that no page may show.

// The sheet may be handed to children. This is a courtesy, and no list could be complete.
const rude_pieces = """
  anal anus boner bum dago darki dik dildo dyke fag fak fap fart fuk gay homo injun jap jew jiz
  kafir kike kok kum kunt lesbo milf molest moron nazi neg nig nude paki pedo penis perv pimp pis
  porn pube pusi pussi pusy puta rape sambo semen shit slut smut sod spaz sperm tard tit turd vag
  vulva wank wog wop yid
  """

pub fn is_rude(word: Str) -> Bool { rude_pieces.words().any(piece => word.contains(piece)) }
