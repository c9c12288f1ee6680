// Networks and moves as people write them. "A-B-C A-D E" has the links A-B, B-C and A-D, and a lone
// dot E.
import unicode
import ./links { Dot, Dots, Links, each_dot, has, link, max_dots, neighbors, no_links, only }
import ./network { Move, Network }

const digits = ascii_set("0123456789")
const separators = ascii_set(" \t\r\n,")

pub type Mistake =
  | no_dots
  | bad_word(Text)
  | self_link(Text)
  | too_many_dots(Text)
  | unknown_dot(Text)
  | bad_move(Text)

pub fn Mistake.message(self) -> Text {
  match self {
    :no_dots => "a network needs at least one dot"
    :bad_word(word) => "can't read \"{word}\": write names of letters and digits, as in A-B-C D"
    :self_link(name) => "{name} can't link to itself"
    :too_many_dots(name) => "there's no room for {name}: a network has at most {max_dots} dots"
    :unknown_dot(name) => "the start has no dot named \"{name}\""
    :bad_move(words) =>
      "can't read the move \"{words}\": write tap or remove, and then a dot's name"
  }
}

// The dots' names, which are sorted so that the output doesn't depend on how a network was written.
pub type Names { by_dot: List<Text> } where by_dot.size <= max_dots

// Reads a starting network, which gives the dots their names.
pub fn read_start(text: Str) -> (Names, Network) {
  var by_dot = List<Text>()
  for chain in chains(text) {
    for name in chain {
      if by_dot.has(name) { continue }
      if by_dot.size == max_dots { fail Mistake.too_many_dots(name) }
      by_dot.push(name)
    }
  }

  // Sorting by size after the stem puts q2 before q10.
  by_dot.sort_by(name => (name.trim_chars(digits), name.size, name[..]))
  names = Names { by_dot }
  start = names.read(text)
  (names, start)
}

// Reads a network of dots that already have names. A link that's written twice is still one link.
pub fn Names.read(self, text: Str) -> Network {
  var dots: Dots = 0, written = no_links
  for chain in chains(text) {
    for i, name in chain {
      dot = @dot(name)
      dots |= only(dot)
      if i == 0 { continue }

      previous = @dot(chain[i - 1])
      if previous == dot { fail Mistake.self_link(name) }
      if not has(neighbors(written, dot), previous) { written = written.xor(link(dot, previous)) }
    }
  }

  if dots == 0 { fail Mistake.no_dots }
  Network(dots, written)
}

// Reads a list of names, such as "B, C".
pub fn Names.read_dots(self, text: Str) -> Dots {
  var dots: Dots = 0
  for name in words_in(text) { dots |= only(@dot(name)) }
  dots
}

pub fn Names.dot(self, name: Str) -> Dot {
  @by_dot.find_where(known => known == name) else fail Mistake.unknown_dot(name)
}

pub fn Names.count(self) -> Size { @by_dot.size }

pub fn Names.name(self, dot: Dot) -> Str { @by_dot[dot] }

// Writes each link, and then each dot that has none.
pub fn Names.network_text(self, network: Network) -> Text {
  var words = @link_words(network.links)
  each_dot(network.dots, dot => {
    if neighbors(network.links, dot) == 0 { words.push(@name(dot)) }
  })

  words.join(" ")
}

pub fn Names.link_words(self, written: Links) -> List<Text> {
  var words = List<Text>()
  for dot in 0..@by_dot.size {
    each_dot(neighbors(written, dot), other => {
      if dot < other { words.push("{@name(dot)}-{@name(other)}") }
    })
  }

  words
}

// Reads moves such as "tap B, remove B".
pub fn Names.read_moves(self, text: Str) -> List<Move> {
  var moves = List<Move>()
  for pair in words_in(text).chunks(2) {
    moves.push(match pair {
      ["tap", name] => :tap(@dot(name))
      ["remove", name] => :remove(@dot(name))
      else => fail Mistake.bad_move(pair.join(" "))
    })
  }

  moves
}

pub fn Names.move_text(self, move: Move) -> Text {
  match move {
    :tap(dot) => "tap {@name(dot)}"
    :remove(dot) => "remove {@name(dot)}"
  }
}

// Splits the text into words, and each word into the names that it joins.
fn chains(text: Str) -> List<List<Str>> {
  var all = List<List<Str>>()
  for word in words_in(text) {
    chain = word.split('-').list()
    if not chain.all(is_name) { fail Mistake.bad_word(word) }
    all.push(chain)
  }

  all
}

fn words_in(text: Str) -> List<Str> {
  text.split_in(separators).filter(word => not word.is_empty())
}

fn is_name(text: Str) -> Bool {
  not text.is_empty()
    and text.char_list().all(c => unicode.is_letter(c) or c.is_digit() or c == '_')
}
