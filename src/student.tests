// Translates as a student would who had only the key's rules in English and its dictionary. This
// is the plain model of a grammar, so it mustn't share any code with grammar.stet or summary.stet.
import ./sentence { Phrase, Sentence }

// `stems` goes from English to the invented language.
pub data Student { rules: List<Text>, stems: Map<Text, Text> }

fn Student.rule(self, topic: Str) -> Text {
  @rules.first_where(rule => rule.contains(topic)) else panic("no rule says “{topic}”")
}

fn Student.stem(self, english: Str) -> Text {
  @stems.get(english) else panic("the dictionary lacks “{english}”")
}

// An ending is written with a hyphen before it.
fn first_ending(rule: Str) -> Text {
  rest = rule.cut_text(" -").1 else return ""
  copy rest.cut(' ').0.trim_suffix(",")
}

fn join_endings(rule: Str, own: Str, other: Str) -> Text {
  if rule.contains("comes before") { own + other } else { other + own }
}

fn Student.case_ending(self, sentence: Sentence, is_object: Bool) -> Text {
  rule = @rule(" case).")
  applies = if rule.starts_with("The object") {
    is_object
  } else if rule.contains("whether or not there’s an object") {
    not is_object
  } else {
    not is_object and sentence.object is not none
  }

  if applies { first_ending(rule) } else { "" }
}

fn Student.phrase(self, phrase: Phrase, case: Str) -> List<Text> {
  plural_rule = @rule("A plural noun")
  plural: Text = if phrase.is_plural { first_ending(plural_rule) } else { "" }
  endings = join_endings(plural_rule, plural, case)
  noun = @stem(phrase.noun.name) + endings

  var adjective = @stem((phrase.adjective else return [noun]).name)
  rule = @rule("An adjective")
  if rule.contains("repeats all") { adjective += endings }
  if rule.contains("repeats the noun’s") { adjective += plural }
  if rule.contains("before its noun") { [adjective, noun] } else { [noun, adjective] }
}

fn Student.verb(self, sentence: Sentence) -> Text {
  stem = @stem(sentence.verb.name)
  clauses = @rule("in the past").replace(" and", ",").split(',').map(clause => copy clause)
  clause = clauses.first_where(each => each.contains("in the {sentence.tense.name}"))
  tense = first_ending(clause else panic("a tense isn't explained"))

  rule = @rules.first_where(each => each.starts_with("A verb agrees")) else return stem + tense
  agrees = (rule.contains("subject") and sentence.subject.is_plural)
    or (rule.contains("object") and sentence.object?.is_plural == true)
  stem + if agrees { join_endings(rule, first_ending(rule), tense) } else { tense }
}

pub fn Student.translate(self, sentence: Sentence) -> List<Text> {
  order = @rule("The word order is ").trim_prefix("The word order is ").trim_suffix(".")
  var words = List<Text>()
  for slot in order.split_text(", then ") {
    match slot {
      "subject" => words.append(@phrase(sentence.subject, @case_ending(sentence, false)))
      "verb" => words.push(@verb(sentence))
      "object" => if sentence.object is some(object) {
        words.append(@phrase(object, @case_ending(sentence, true)))
      }
      else => panic("the word order has “{slot}”")
    }
  }

  words
}
