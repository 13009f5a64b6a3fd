// One line of a plan: a keyword, some words, and perhaps a label in quotes. A label has to be
// quoted, so that a misspelled word is reported and isn't taken for one. Only a promise has
// several, which are its people's names.

pub type Keyword =
  | voyage
  | ship
  | clock
  | call
  | watch
  | duty
  | sleep
  | signal
  | person
  | birthday
  | awake
  | busy
  | promise

// `line` is none for something that the plan lacks.
pub data Mistake { line: Int?, message: Text }

pub type Line {
  pub readonly number: Int,
  pub readonly keyword: Keyword,
  words: List<Text>,
  labels: List<Text>,
}

// An editor may save a name such as Niño in another encoding.
pub fn decode(plan: [u8]) -> Str {
  plan.utf8() else {
    index = plan.split('\n').list().find_where(line => line.utf8() is none)
      else panic("lines that are each UTF-8 make a text that is")
    fail Mistake { line: index + 1, message: "this isn't UTF-8 text, so save the plan as UTF-8" }
  }
}

// Leaves out blank lines and comments.
pub fn split(plan: Str) -> List<Line> {
  var lines = List<Line>()
  for index, text in plan.trim_prefix("\u{feff}").lines() {
    number = index + 1
    (words, labels) = words_and_labels(number, text)
    if words.is_empty() and labels.is_empty() { continue }
    first = words.first() else fail Mistake { line: number, message: "a label can't stand alone" }
    keyword = Keyword.from_name(first.lower_ascii()) else {
      known = Keyword.all.map(each => Text(each.name)).join(", ")
      fail Mistake {
        line: number,
        message: "a line can't start with `{first}`, only with one of {known}",
      }
    }

    lines.push(Line { number, keyword, words: copy words[1..], labels })
  }

  lines
}

fn words_and_labels(number: Int, text: Str) -> (List<Text>, List<Text>) {
  (unquoted, quoted) = text.cut('"')
  (before_comment, comment) = unquoted.cut('#')
  words = before_comment.words().map(word => Text(word))
  if comment is not none { return (words, []) }
  takes_several = words.first()?.lower_ascii() == Keyword.promise.name
  var rest = quoted else return (words, [])
  var labels = List<Text>()
  loop {
    (label, some(after)) = rest.cut('"')
      else fail Mistake { line: number, message: "the label has no closing quote" }
    next = if takes_several { after.trim_start().strip_prefix("\"") } else { none }
    if next is none and not after.cut('#').0.is_blank() {
      fail Mistake { line: number, message: "the label has to come last" }
    }

    if label.is_blank() { fail Mistake { line: number, message: "the label is blank" } }
    labels.push(label.trim())
    rest = next else return (words, labels)
  }
}

pub fn Line.mistake(self, message: Str) -> Mistake { Mistake { line: @number, message } }

pub fn Line.next_is(self, matches: fn(Str) -> Bool) -> Bool {
  @words.first() is some(next) and matches(next)
}

// Returns how many of the words that are left are this one.
pub fn Line.count(self, word: Str) -> Int { @words.count(each => each.equals_no_case_ascii(word)) }

// Returns the value of each word that `parse` accepts, and takes none of them.
pub fn Line.look_for<T: Owned>(self, parse: fn(Str) -> T?) -> List<T> {
  @words.filter_map(word => parse(word))
}

// Takes the next word if it's this one.
pub fn Line.skip(edit self, word: Str) -> Bool {
  is_next = @next_is(next => next.equals_no_case_ascii(word))
  if is_next { _ = @words.remove(0) }
  is_next
}

// Takes the next word, which `parse` has to accept. `wanted` describes it.
pub fn Line.read<T: Owned>(edit self, wanted: Str, parse: fn(Str) -> T?) -> T {
  word = @words.first() else fail @expected(wanted)
  value = parse(word) else fail @expected(wanted)
  _ = @words.remove(0)
  value
}

pub fn Line.expected(self, wanted: Str) -> Mistake {
  found = if @words.first() is some(word) { "`{word}`" } else { "nothing" }
  @mistake("expected {wanted}, but found {found}")
}

// Checks that no words are left over, and returns the label.
pub fn Line.finish_with_label(self) -> Text? {
  if not @words.is_empty() { fail @expected("a label in quotes or the end of the line") }
  @labels.first()
}

pub fn Line.finish_with_names(self) -> List<Text> {
  if not @words.is_empty() or @labels.is_empty() { fail @expected("a name in quotes") }
  @labels
}

pub fn Line.finish(self) {
  if not @words.is_empty() { fail @expected("the end of the line") }
  if not @labels.is_empty() { fail @mistake("a `{@keyword.name}` line takes no label") }
}

// Returns the line that has this keyword, and refuses a second one.
pub fn single(lines: [Line], keyword: Keyword) -> Line? {
  found = lines.filter(line => line.keyword == keyword)
  if found is [first, second, ..] {
    fail second.mistake("there's already a `{keyword.name}` line, at line {first.number}")
  }

  found.first()
}

pub fn required(lines: [Line], keyword: Keyword) -> Line {
  single(lines, keyword)
    else fail Mistake { line: none, message: "the plan has no `{keyword.name}` line" }
}
