// What a trace's lines mean, for the claims about `trace.parse`. None of this runs.

// A time is in billionths.
pub spec type Meaning =
  | nothing
  | fault(name: [u8], time: Int, page: Int)
  | window(name: [u8], time: Int, first_page: Int, length: Int)
  | bad

const gaps = ascii_set(" \t")
const white_space = ascii_set(" \t\n\r\u{c}")

// A byte order mark isn't part of the first line.
pub spec fn lines_in(contents: [u8]) -> List<List<u8>> {
  (contents.strip_prefix("\u{feff}") else contents).parts('\n')
}

// Whether there's no line break, and the one line would be skipped though it isn't blank.
pub spec fn is_one_comment(lines: [List<u8>]) -> Bool {
  lines.size == 1 and meaning(lines[0]) is :nothing and lines[0].trim().size > 0
}

pub spec fn fault_count(lines: [List<u8>]) -> Int {
  opaque
  lines.count(line => meaning(line) is :fault(_, _, _))
}

pub spec fn window_count(lines: [List<u8>]) -> Int {
  opaque
  lines.count(line => meaning(line) is :window(_, _, _, _))
}

pub proof fn counts_after(lines: [List<u8>], at: Int) {
  require 0 <= at < lines.size
  claim fault_count(lines[..at + 1])
    == fault_count(lines[..at]) + if meaning(lines[at]) is :fault(_, _, _) { 1 } else { 0 }
  claim window_count(lines[..at + 1])
    == window_count(lines[..at]) + if meaning(lines[at]) is :window(_, _, _, _) { 1 } else { 0 }
}

pub spec fn meaning(line: [u8]) -> Meaning {
  opaque
  text = line.trim()
  if text.has('\r') { return :bad }
  if text.size == 0 or text[0] == '#' { :nothing } else { meaning_of_words(text) }
}

pub spec fn meaning_of_words(text: [u8]) -> Meaning {
  opaque
  if not is_utf8(text) { return :bad }
  time = time_in(first_word(text)) else return :bad
  words = without_first_word(text)
  front = without_last_word(words)
  if last_word(front) == "fault" {
    name = without_last_word(front)
    page = page_in(last_word(words)) else return :bad
    return if is_name(name) { :fault(name, time, page) } else { :bad }
  }

  if last_word(without_last_word(front)) != "window" { return :bad }
  name = without_last_word(without_last_word(front))
  first_page = page_in(last_word(front)) else return :bad
  length = length_in(last_word(words)) else return :bad
  if is_name(name) { :window(name, time, first_page, length) } else { :bad }
}

pub spec fn is_name(name: [u8]) -> Bool { 1 <= name.size <= 4_096 }

pub spec fn first_word(text: [u8]) -> [u8] { text[..text.find_in_or_end(gaps)] }

pub spec fn without_first_word(text: [u8]) -> [u8] {
  text[text.find_in_or_end(gaps)..].trim_start_chars(white_space)
}

spec fn last_word_start(text: [u8]) -> Int {
  claim 0 <= result <= text.size
  claim result == 0 or gaps.has(text[result - 1])
  claim every i in result..text.size { not gaps.has(text[i]) }

  if text.size == 0 or gaps.has(text[text.size - 1]) { return text.size }
  last_word_start(text[..text.size - 1])
}

pub spec fn last_word(text: [u8]) -> [u8] { text[last_word_start(text)..] }

pub spec fn without_last_word(text: [u8]) -> [u8] {
  text[..last_word_start(text)].trim_end_chars(white_space)
}

spec fn number_in(word: [u8]) -> Int? {
  is_number = word.size > 0 and every byte in word { '0' <= byte <= '9' }
  if is_number { value_of_digits(word, 10) } else { none }
}

pub spec fn page_in(word: [u8]) -> Int? {
  if number_in(word) is some(page) and page < 1 << 62 { page } else { none }
}

pub spec fn length_in(word: [u8]) -> Int? {
  if number_in(word) is some(length) and 1 <= length <= 1 << 32 { length } else { none }
}

pub spec fn time_in(word: [u8]) -> Int? {
  (whole_digits, after_point) = word.cut('.')
  whole = number_in(whole_digits) else return none
  if whole >= 1 << 64 { return none }
  places = after_point else return whole * 1_000_000_000
  fraction = number_in(places) else return none
  if places.size > 9 { return none }
  whole * 1_000_000_000 + fraction * Int(10).power(9 - places.size)
}

spec fn is_word(word: [u8]) -> Bool {
  word.size > 0 and every byte in word { not white_space.has(byte) }
}

// A name may hold any words, even `fault`, so long as its ends aren't white space.
spec fn is_trimmed(text: [u8]) -> Bool {
  text.size > 0 and not white_space.has(text[0]) and not white_space.has(text[text.size - 1])
}

// The definitions above say how a line is taken apart. These two check them from the writer's side.
pub proof fn a_written_fault_reads_back(time: [u8], name: [u8], page: [u8]) {
  spec line = time + " " + name + " fault " + page

  require is_utf8(line) and is_name(name) and is_trimmed(name) and not name.has('\r')
  require is_word(time) and is_word(page)

  claim if time_in(time) is some(t) and page_in(page) is some(p) {
    meaning(line) == :fault(name, t, p)
  }

  first_word_of(time, name + " fault " + page)
  last_word_of(name + " fault", page)
  last_word_of(name, "fault")
  prove name + " fault " + page == name + " fault" + " " + page
}

pub proof fn a_written_window_reads_back(time: [u8], name: [u8], page: [u8], length: [u8]) {
  spec line = time + " " + name + " window " + page + " " + length

  require is_utf8(line) and is_name(name) and is_trimmed(name) and not name.has('\r')
  require is_word(time) and is_word(page) and is_word(length)

  claim if time_in(time) is some(t) and page_in(page) is some(p) and length_in(length) is some(n) {
    meaning(line) == :window(name, t, p, n)
  }

  spec front = name + " " + "window"
  spec words = front + " " + page + " " + length
  first_word_of(time, words)
  last_word_of(front + " " + page, length)
  last_word_of(front, page)
  last_word_of(name, "window")
}

proof fn first_word_of(word: [u8], rest: [u8]) {
  require is_word(word) and is_trimmed(rest)
  claim first_word(word + " " + rest) == word
  claim without_first_word(word + " " + rest) == rest
}

proof fn last_word_of(front: [u8], word: [u8]) {
  require is_trimmed(front) and is_word(word)
  claim last_word(front + " " + word) == word
  claim without_last_word(front + " " + word) == front
}
