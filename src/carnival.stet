// The carnival's routes, easiest first. `Route.new` says how to read a picture and a rehearsal.
import ./formation { Formation }
import ./route { Figure, Route, Stand }

pub const routes: List<Route> = [
  ribbon_lane(),
  bakers_row(),
  laundry_alley(),
  fountain_square(),
  long_arcade(),
  grand_avenue(),
]

fn figure(name: Str, picture: Str, points: Size) -> Figure {
  Figure { formation: Formation.from_picture(name, picture), points }
}

fn ribbon_lane() -> Route {
  picture = """
    ...2......1....
    .B.2......1....
    .G.2......1....
    """
  stands = [
    Stand {
      first_column: 5,
      last_column: 7,
      card: [figure("Pair", "oo", 10), figure("Slant", "o./.o", 20)],
    },
  ]
  rehearsal = """
    >> d+ >> >> >> .> >> >> >> d+ >^ +d >> >> >>
    """
  tip = "Bea is too tall for the banner. Duck her under it while Gus gives an arm."
  Route("Ribbon Lane", tip, picture, stands, rehearsal)
}

fn bakers_row() -> Route {
  picture = """
    ...1.....#32.......
    .B.1......21.......
    .C.#......11.......
    .G.1.....#11.......
    """
  stands = [
    Stand {
      first_column: 5,
      last_column: 7,
      card: [figure("Line", "ooo", 10), figure("Stairs", "234", 20)],
    },
    Stand {
      first_column: 13,
      last_column: 16,
      card: [figure("Vee", "o.o/.o.", 15), figure("Pendant", "2.3/.4.", 30)],
    },
  ]
  rehearsal = """
    >>> .+d d+> >^> +d> >>> v>^ ^>^ >>> >>> >>> >v^ d+> d^+ >d+ +d> >>> >^v .>v >>> >>>
    >>> >>>
    """
  tip = "A banner two deep needs an arm on each side. Send someone short in first."
  Route("Bakers' Row", tip, picture, stands, rehearsal)
}

fn laundry_alley() -> Route {
  picture = """
    ...1......#1#......
    BC.#......31.......
    ...1......111......
    GI.#......213......
    ...1......#1#......
    """
  stands = [
    Stand {
      first_column: 5,
      last_column: 8,
      card: [figure("Box", "oo/oo", 10), figure("Diamond", ".o./o.o/.o.", 25)],
    },
    Stand {
      first_column: 13,
      last_column: 16,
      card: [figure("Tee", "ooo/.o.", 15), figure("Valley", "4234", 30)],
    },
  ]
  rehearsal = """
    >^>> >>>^ +d+d ^>^> d+d+ >>>> >>>^ ..^> v>>v .<>. >>>> >>>> >>>> .v+d >v+d +d+w vd+>
    dd++ d^+> d+d+ >>>^ >>>> vv>. >>>> >>>> >>>>
    """
  tip = "Two can duck at once, but each needs an arm of their own."
  Route("Laundry Alley", tip, picture, stands, rehearsal)
}

fn fountain_square() -> Route {
  picture = """
    ...11......1111......
    BC.11......1131......
    ...22..#...2222......
    IL.11......1111......
    ...1#......#11#......
    """
  stands = [
    Stand {
      first_column: 6,
      last_column: 8,
      card: [figure("Diamond", ".o./o.o/.o.", 15), figure("Four Posts", "4.4/.../3.2", 30)],
    },
    Stand {
      first_column: 15,
      last_column: 18,
      card: [figure("Zigzag", ".oo/oo.", 15), figure("Crown", "4./32/4.", 35)],
    },
  ]
  rehearsal = """
    >>>> >^>^ d+^> d.^+ >d+> +dd+ +>d> >>>> v>>v .>>> vv<> ><v^ >>v> >>>> >>>> ^d>+ .d>+
    +>d> ^.d+ ..d+ d+w+ d+d+ x+>> dd++ d>+> >>v> >v>. >>.> >>>> >>>> .>>>
    """
  tip = "Lou can walk the middle upright, and lend an arm to either side."
  Route("Fountain Square", tip, picture, stands, rehearsal)
}

fn long_arcade() -> Route {
  picture = """
    ...###......####......
    BC.131......1.13......
    .G.111......1111......
    KL.121......21.#......
    ...###......####......
    """
  stands = [
    Stand {
      first_column: 7,
      last_column: 10,
      card: [figure("Star", ".o./ooo/.o.", 20), figure("Dice", "2.2/.4./3.3", 40)],
    },
    Stand {
      first_column: 16,
      last_column: 19,
      card: [figure("Cup", "o.o/ooo", 20), figure("Peak", "23432", 40)],
    },
  ]
  rehearsal = """
    >>>>^ >d+>^ v>d+> d+d^+ d+vd+ d++d. >++dd +d+s> +>.>d +>d>> >>>>> >>>>. .<>^v >>>>>
    >>>>> >^>^> d>>+> dv+d+ s++>d >+w+d +.d+d +vd+d +dd+^ +d>d+ +dv>> wd++> d>+>> >v>.<
    >>v>^ >>>>> >>>>> >>>>>
    """
  tip = "Pass them from pocket to pocket, and think who will hold the last one."
  Route("The Long Arcade", tip, picture, stands, rehearsal)
}

fn grand_avenue() -> Route {
  picture = """
    ...1......#111#......#1......
    BC.1......11211......21......
    GI.#......13#31......1#......
    KL.1......22122......13......
    ...1......#111#......#1......
    """
  stands = [
    Stand {
      first_column: 5,
      last_column: 8,
      card: [figure("Block", "ooo/ooo", 15), figure("Terraces", "234/234", 35)],
    },
    Stand {
      first_column: 16,
      last_column: 19,
      card: [figure("Ring", ".oo./o..o/.oo.", 25), figure("Guard", "4.4/3.3/2.2", 40)],
    },
    Stand {
      first_column: 23,
      last_column: 26,
      card: [figure("Wedge", "o../oo./ooo", 25), figure("Throne", ".44./3223", 50)],
    },
  ]
  rehearsal = """
    >>>>>> >dv+>v ^>>^d+ d++^>d >+dd+> >>>>>. >>>>^> vv>v.^ >>>>>> >>>>>> >>>>>> +d>.>>
    d>>>+> x+d+d+ d+>+w< d+^+x^ d++dd+ d++xd+ >++ddv ++ddv> vsvd++ +d.d+> >d+>+d vd>v+>
    >>>+d> >>>>>> .>^v>^ v>>vv> .>.>.> ^>>>>> >.>>>. >d+>>v d>^+>> w>++d> w^++>d d+>^>>
    >>.d^+ +^dd+> >>>>>^ ^^>>>> v.>^v> >>>>>> >>>>>> >>^>.>
    """
  tip = "The whole company is out. Leave nobody behind without an arm."
  Route("Grand Avenue", tip, picture, stands, rehearsal)
}
