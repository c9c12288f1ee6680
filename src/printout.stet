// The files of a pack: a puzzle's file for each card, a page for visitors and a page for staff.
import markup
import ./notation { Names }
import ./pack { Pack }
import ./picture { Layout, Marks }
import ./puzzle { Puzzle }
import ./rated { Rated }
import ./report
import ./search { Outcome }

const style: Html = embed "style.html"

const tap_rule = "Tapping a dot flips every link among its neighbors: "
  + "two that were linked come apart, and two that were apart are linked."

// Returns each file's contents, by its name.
pub fn files(names: Names, pack: Pack) -> Map<Text, Text> {
  var all = Map<Text, Text>()
  for index in 0..pack.cards.size {
    all["card-{index + 1}.txt"] = report.card_file(names, pack, index)
  }

  all["cards.html"] = cards_page(names, pack.cards).into_text()
  all["answers.html"] = answers_page(names, pack).into_text()
  all
}

fn cards_page(names: Names, cards: [Rated]) -> Html {
  // Nothing on this page can come from a solution, since none is worked out.
  claim search.solve never called and search.solve_all never called

  layout = Layout(names)
  sections = List.filled_by(cards.size, index => card_section(layout, index + 1, cards[index]))
  page("Puzzle cards", "{sections}")
}

fn card_section(layout: Layout, number: Int, card: Rated) -> Html {
  Puzzle { start, target } = card.puzzle
  goal = if start.dots == target.dots {
    "Turn the start into the target."
  } else {
    "Turn the start into the target, removing each crossed dot and its links on the way."
  }

  """
    <section class='card'>
    <h2>Card {number}</h2>
    <p>{tap_rule} {goal}</p>
    <p><b>It takes {report.length(card)}.</b></p>
    <div>
    {start_figure(layout, card.puzzle)}{figure("Target", layout.draw(target))}</div>
    </section>

    """
}

fn answers_page(names: Names, pack: Pack) -> Html {
  var set_with = "The pack was set with {report.pack_options(names, pack)}."
  if report.your_card(pack) is some(sentence) { set_with.add(" {sentence}") }

  layout = Layout(names)
  outcomes = search.solve_all(pack.cards.map(card => card.puzzle))
  sections = List.filled_by(pack.cards.size, index => {
    answer_section(names, layout, index + 1, pack.cards[index], outcomes[index])
  })

  page(
    "Answers",
    """
      <h1>Answers</h1>
      <p>Each picture shows the network after its move. The black dot was just tapped, and
      crossed dots have to be removed. {with_plain_quotes(set_with)}</p>
      {sections}
      """,
  )
}

// Escapes all but the double quotes, so that options can be copied from the page's source too.
fn with_plain_quotes(text: Str) -> Html {
  (first, some(rest)) = text.cut('"') else return "{text}"
  "{first}\"{with_plain_quotes(rest)}"
}

fn answer_section(
  names: Names,
  layout: Layout,
  number: Int,
  card: Rated,
  outcome: Outcome,
) -> Html {
  :solved(moves) = outcome else panic("a card can't be solved")
  if moves.count(move => move is :tap(_)) != card.taps {
    panic("a solution isn't its card's length")
  }

  var network = card.puzzle.start, figures: List<Html> = [start_figure(layout, card.puzzle)]
  for index, move in moves {
    network = network.after(move)
    marks = if move is :tap(dot) { Marks { tapped: dot } } else { Marks {} }
    figures.push(figure("{index + 1}. {names.move_text(move)}", layout.draw(network, marks)))
  }

  """
    <section class='answer'>
    <h2>Card {number}</h2>
    <p>It takes {report.length(card)}.</p>
    {figures}</section>

    """
}

fn start_figure(layout: Layout, puzzle: Puzzle) -> Html {
  figure("Start", layout.draw(puzzle.start, Marks {
    to_remove: puzzle.start.dots & ~puzzle.target.dots,
  }))
}

fn figure(caption: Str, drawing: Html) -> Html {
  "<figure><figcaption>{caption}</figcaption>\n{drawing}</figure>\n"
}

fn page(title: Str, body: Html) -> Html {
  """
    <!doctype html>
    <html lang='en'>
    <head>
    <meta charset='utf-8'>
    <title>{title}</title>
    {style}</head>
    <body>
    {body}</body>
    </html>

    """
}
