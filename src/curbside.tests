import ./dancer { Performer, Pose }
import ./parade { Parade }
import ./route { Stand }

// Bea ducks under a 1 m banner on Cal's arm, and Gus stands under a 2 m one.
fn seen(turn: Size, is_cheering: Bool) -> Text {
  stand = Stand { first_column: 3, last_column: 5, card: [] }
  var walk = Parade(Route("Lane", "", "B1.G2...\nC.#.....", [stand]))
  walk.play([:duck(:ahead), :arm, :step(:ahead)])
  var frame = Frame.new((44, height))
  draw(edit frame, walk.route, walk.now(), turn, is_cheering)
  frame.text()
}

test "the crowd sees each dancer's place, pose and height, and how low each banner hangs" {
  expect seen(0, false).lines() == [
    `▾──▾──▾──▾──▾──▾──▾──▾──▾──▾──▾──▾──▾──▾──▾─`,
    `                 ██             ██`,
    `                 ██             ██`,
    `               C ██             ▼▼`,
    `              ─█─▼▼              G`,
    `               ║  B_            /█\`,
    `               ║ / \             ║`,
    `               ╨ \ /    ▓▓       ╨`,
    `▔▔▔▔▔▔▔▔▔▔▔▔▔▔▔▔▔▔▔▔▔▔▔▔▔▔▔═══ Judges ════▔▔`,
  ]
}

test "a cheer brings confetti, and only a dancer whose arms are free waves back" {
  expect seen(1, true).contains(each("*", `\G/`, "─█─", "B_"))
}

test "a dancer who ducks isn't hidden by a short partner abreast" {
  var walk = Parade(Route("Lane", "", "B...\nG...", []))
  walk.play([:duck(:here), :arm])
  var frame = Frame.new((44, height))
  draw(edit frame, walk.route, walk.now(), 1, false)
  expect frame.text().contains("B")
}

test "nobody hides another's head, whatever their heights, poses and squares" {
  street = Street.from_picture("..\n..\n..")
  squares = List.filled_by(6, i => Square { x: i % 2, y: i / 2 })
  far: Performer = each(:bea, :cal, :gus)
  near: Performer = each(:ivy, :kit, :lou)
  (far_pose, near_pose, is_cheering) = (each(Pose.all), each(Pose.all), each(false, true))
  for at, near_square in squares {
    for far_square in squares[..at] {
      dancers = [
        Dancer { who: far, square: far_square, pose: far_pose },
        Dancer { who: near, square: near_square, pose: near_pose },
      ]
      var frame = Frame.new((20, height))
      camera = camera_on(dancers, 0, street, frame.columns)
      for dancer in dancers {
        draw_dancer(edit frame, dancer, camera.column(dancer.square), 1, is_cheering)
      }

      expect dancers.all(dancer => frame.text().contains("{dancer.who.initial}"))
    }
  }
}
