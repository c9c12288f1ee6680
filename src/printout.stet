// The files of a pack: a puzzle's file for each card, a page for visitors and a page for staff.
import markup
import ./notation { Names }
import ./picture { Layout, Marks }
import ./puzzle { Puzzle }
import ./report
import ./search { Outcome }
import ./setter { Rated }

const style: Html = embed "style.html"

const tap_rule = "Tapping a dot flips every link among its neighbors: "
  + "two that were linked come apart, and two that were apart are linked."

// Returns each file's contents, by its name.
pub fn files(names: Names, cards: [Rated], included_at: Size?, seed: u64) -> Map<Text, Text> {
  included = included_at.map(index => cards[index].puzzle.target)
  var all = Map<Text, Text>()
  for index, card in cards {
    all["card-{index + 1}.txt"] = report.card_file(names, index + 1, card, included, seed)
  }

  all["cards.html"] = cards_page(names, cards).into_text()
  all["answers.html"] = answers_page(names, cards, included_at, seed).into_text()
  all
}

fn cards_page(names: Names, cards: [Rated]) -> Html {
  // Nothing on this page can come from a solution, since none is worked out.
  claim search.solve never called and search.solve_all never called

  layout = Layout(names)
  sections = List.filled_by(cards.size, index => card_section(layout, index + 1, cards[index]))
  page("Puzzle cards", "{sections}")
}

fn card_section(layout: Layout, number: Int, card: Rated) -> Html {
  Puzzle { start, target } = card.puzzle
  goal = if start.dots == target.dots {
    "Turn the start into the target."
  } else {
    "Turn the start into the target, removing each crossed dot and its links on the way."
  }

  """
    <section class='card'>
    <h2>Card {number}</h2>
    <p>{tap_rule} {goal}</p>
    <p><b>It takes {report.length(card)}.</b></p>
    <div>
    {start_figure(layout, card.puzzle)}{figure("Target", layout.draw(target))}</div>
    </section>

    """
}

fn answers_page(names: Names, cards: [Rated], included_at: Size?, seed: u64) -> Html {
  set_with: Html = if included_at is some(index) {
    target = names.network_text(cards[index].puzzle.target)
    "--seed {seed} --include \"{target}\". Your target is on card {index + 1}"
  } else {
    "--seed {seed}"
  }

  layout = Layout(names)
  outcomes = search.solve_all(cards.map(card => card.puzzle))
  sections = List.filled_by(cards.size, index => {
    answer_section(names, layout, index + 1, cards[index], outcomes[index])
  })

  page(
    "Answers",
    """
      <h1>Answers</h1>
      <p>Each picture shows the network after its move. The black dot was just tapped, and
      crossed dots have to be removed. The pack was set with {set_with}.</p>
      {sections}
      """,
  )
}

fn answer_section(
  names: Names,
  layout: Layout,
  number: Int,
  card: Rated,
  outcome: Outcome,
) -> Html {
  :solved(moves) = outcome else panic("a card can't be solved")
  if moves.count(move => move is :tap(_)) != card.taps {
    panic("a solution isn't its card's length")
  }

  var network = card.puzzle.start, figures: List<Html> = [start_figure(layout, card.puzzle)]
  for index, move in moves {
    network = network.after(move)
    marks = if move is :tap(dot) { Marks { tapped: dot } } else { Marks {} }
    figures.push(figure("{index + 1}. {names.move_text(move)}", layout.draw(network, marks)))
  }

  """
    <section class='answer'>
    <h2>Card {number}</h2>
    <p>It takes {report.length(card)}.</p>
    {figures}</section>

    """
}

fn start_figure(layout: Layout, puzzle: Puzzle) -> Html {
  figure("Start", layout.draw(puzzle.start, Marks {
    to_remove: puzzle.start.dots & ~puzzle.target.dots,
  }))
}

fn figure(caption: Str, drawing: Html) -> Html {
  "<figure><figcaption>{caption}</figcaption>\n{drawing}</figure>\n"
}

fn page(title: Str, body: Html) -> Html {
  """
    <!doctype html>
    <html lang='en'>
    <head>
    <meta charset='utf-8'>
    <title>{title}</title>
    {style}</head>
    <body>
    {body}</body>
    </html>

    """
}
