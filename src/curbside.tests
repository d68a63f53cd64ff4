import ./carnival
import ./dancer { Performer, Pose }
import ./parade { Parade }
import ./route { Stand }

// Bea ducks under a 1 m banner on Cal's arm, and Gus stands under a 2 m one.
fn seen(turn: Size, is_cheering: Bool) -> Text {
  stand = Stand { first_column: 3, last_column: 5, card: [] }
  var walk = Parade(Route("Lane", "", "B1.G2...\nC.#.....", [stand]))
  walk.play([:duck(:ahead), :arm, :step(:ahead)])
  var frame = Frame.new((44, height))
  draw(edit frame, walk.route, walk.now(), turn, is_cheering)
  frame.text()
}

test "the crowd sees each dancer's place, pose and height, and how low each banner hangs" {
  expect seen(0, false).lines() == [
    `▾──▾──▾──▾──▾──▾──▾──▾──▾──▾──▾──▾──▾──▾──▾─`,
    `                 ░░             ░░`,
    `                 ░░             ░░`,
    `               C ░░             ▽▽`,
    `              ─█─▽▽              G`,
    `               ║  B_            /█\`,
    `               ║ / \             ║`,
    `               ╨ \ /    ▓▓       ╨`,
    `▔▔▔▔▔▔▔▔▔▔▔▔▔▔▔▔▔▔▔▔▔▔▔▔▔▔▔═══ Judges ════▔▔`,
  ]
}

test "a cheer brings confetti, and only a dancer whose arms are free waves back" {
  expect seen(1, true).contains(each("*", `\G/`, "─█─", "B_"))
}

test "a dancer who ducks isn't hidden by a short partner abreast" {
  var walk = Parade(Route("Lane", "", "B...\nG...", []))
  walk.play([:duck(:here), :arm])
  var frame = Frame.new((44, height))
  draw(edit frame, walk.route, walk.now(), 1, false)
  expect frame.text().contains("B")
}

test "nobody hides another's head, whatever their heights, poses and squares" {
  street = Street.from_picture("..\n..\n..")
  squares = List.filled_by(6, i => Square { x: i % 2, y: i / 2 })
  far: Performer = each(:bea, :cal, :gus)
  near: Performer = each(:ivy, :kit, :lou)
  (far_pose, near_pose, is_cheering) = (each(Pose.all), each(Pose.all), each(false, true))
  for at, near_square in squares {
    for far_square in squares[..at] {
      dancers = [
        Dancer { who: far, square: far_square, pose: far_pose },
        Dancer { who: near, square: near_square, pose: near_pose },
      ]
      var frame = Frame.new((20, height))
      camera = camera_on(dancers, 0, street, frame.columns)
      for dancer in dancers {
        draw_dancer(edit frame, dancer, camera.column(dancer.square), 1, is_cheering)
      }

      expect dancers.all(dancer => frame.text().contains("{dancer.who.initial}"))
    }
  }
}

fn seen_on(route: Route, scene: Scene) -> Text {
  var frame = Frame.new((80, height))
  draw(edit frame, route, scene, 0, false)
  frame.text()
}

test "among Grand Avenue's deep banners, only the dancers are solid" {
  walk = Parade.rehearsed(carnival.routes[5])
  picture = seen_on(walk.route, walk.scenes()[16])
  expect picture.contains(each("░░░░", "▽▽▽▽", "B_", "C", "G", "I", "K_", "L"))
  expect picture.count("█") == 4 and not picture.contains("▼")  // Bea and Kit are ducking.
}

test "on every turn of every solution, each banner in sight has its lower edge at its height" {
  walk = Parade.rehearsed(carnival.routes[each(0..carnival.routes.size)])
  for scene in walk.scenes() {
    rows = seen_on(walk.route, scene).lines().map(line => line.pad_end(80).char_list())
    camera = camera_on(scene.troupe.dancers, 0, walk.route.street, 80)
    for y, grounds in walk.route.street.rows {
      for x, ground in grounds {
        :banner(clearance) = ground else continue
        column = camera.column(Square { x, y })
        if 0 <= column < 79 { expect rows[5 - clearance][column..column + 2].has('▽') }
      }
    }
  }
}
