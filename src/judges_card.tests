import ./carnival
import ./formation { Formation }
import ./turn

// Returns the judges' panel, at the size that it has in a window of 80 by 24.
fn card_text(route: Route, scene: Scene) -> Text {
  var session = ui.Session.new((41, 8))
  session.render((edit provider) => with ui.View = edit provider { show(route, scene) }).text()
}

// Reads a figure off the card as a player would, and returns its title and its picture.
fn read_figure(card: Str, position: Int) -> (Text, Text) {
  start = 2 + 18 * position
  rows = card.lines()[1..6].map(line => copy line.char_list()[start..start + 18])
  title = rows[0].map(symbol => "{symbol}").join("")
  picture = rows[1..].map(row => row.chunks(3).map(cell => "{cell[0]}").join("")).join("/")
  (title.trim(), picture.replace("●", "o").replace("·", ".").replace(" ", "."))
}

test "each stand's card gives its own figures, and ticks just those that it has paid for" {
  course = carnival.routes[each(0..carnival.routes.size)]
  var scene = Scene { troupe: course.troupe, awards: Set() }
  earning_order = each([0, 1], [1, 0])
  for at, stand in course.stands {
    expect stand.card.size == 2  // There's no room for a third.
    for earned in earning_order {
      card = card_text(course, scene)
      expect card.contains("Judges' stand {at + 1} of {course.stands.size}")
      for position, figure in stand.card {
        (title, picture) = read_figure(card, position)
        name = figure.formation.name
        tick = if scene.awards.has(Award { stand: at, figure: position }) { " ✓" } else { "" }
        expect title == "{name} +{figure.points}{tick}"
        expect Formation.from_picture(name, picture) == figure.formation
      }

      scene.awards.add(Award { stand: at, figure: earned })
    }
  }

  expect card_text(course, scene).contains("The judging is over.")
}

// Bea, Cal and Gus are in these columns of Bakers' Row, whose stands watch 5 to 7 and 13 to 16.
fn bakers_card(columns: [Int], awards: [Award]) -> Text {
  course = carnival.routes[1]
  var dancers = copy course.troupe.dancers
  for at, column in columns { dancers[at].square.x = column }
  card_text(course, Scene { troupe: turn.Troupe(dancers), awards: Set.of(awards) })
}

test "a card with points left stays up until the last dancer has passed its stand" {
  line = Award { stand: 0, figure: 0 }
  expect bakers_card([8, 7, 8], [line]).contains("stand 1 of 2")
  expect bakers_card([8, 8, 8], [line]).contains("stand 2 of 2")
}
