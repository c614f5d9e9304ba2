// The cross-stitch charts. A motif is worked in one variegated thread, whose shades are `#` for
// dark, `o` for middling and `+` for pale.
//
// A motif that joins its neighbors has several panels. From the left, they show it alone, joined
// sideways, joined up and down, joined both ways, and surrounded. Those it doesn't need are left
// off.
import ../rules/motifs { Motif }

pub table chart_of(motif: Motif) -> Str {
  :cottage  => cottage
  :chapel   => chapel
  :pond     => pond
  :well     => well
  :hedge    => hedge
  :tree     => tree
  :wheat    => wheat
  :beehive  => beehive
  :lane     => lane
  :windmill => windmill
}

const cottage = """
  .......##.. .......##..
  .......##.. .......##..
  ..ooooooo.. ooooooooooo
  .ooooooooo. ooooooooooo
  ooooooooooo ooooooooooo
  ########### ###########
  .+++++++++. +++++++++++
  .+#+ooo+#+. ++#+ooo+#++
  .+#+ooo+#+. ++#+ooo+#++
  .+++ooo+++. ++++ooo++++
  .+++ooo+++. ++++ooo++++
  """

const chapel = """
  .....#.....
  ....###....
  .....#.....
  ....ooo....
  ...oo+oo...
  ..oo+#+oo..
  .oo+++++oo.
  oo+++#+++oo
  ..++###++..
  ..++###++..
  ..++###++..
  """

const pond = """
  ........... ........... .#ooooooo#. .#ooooooo#. ooooooooooo
  ........... ..###...... .#ooooooo#. #ooooooooo# oooooo++ooo
  ...#####... ##ooo###### .#ooooooo#. ooooooooooo ooooooooooo
  ..#ooooo#.. ooooooooooo #oooooooo#. ooooooooooo ooooooooooo
  .#o+++ooo#. ooo+++ooooo #oo+++ooo#. ooo+++ooooo oo+++oooooo
  #ooooooooo# ooooooooooo #ooooooooo# ooooooooooo ooooooooooo
  #ooooooooo# ooooooooooo .#oooooooo# ooooooooooo ooooooooooo
  .#ooo+++oo# ooooo+++ooo .#ooo+++oo# ooooo+++ooo oooooo+++oo
  ..#oooooo#. #ooooooooo# .#ooooooo#. ooooooooooo ooooooooooo
  ...######.. .#########. .#ooooooo#. #ooooooooo# o++oooooooo
  ........... ........... .#ooooooo#. .#ooooooo#. ooooooooooo
  """

const well = """
  ....###....
  ..#######..
  .#########.
  ..o..+..o..
  ..o..+..ooo
  ..o.###.o.o
  ..o.....o..
  .#########.
  .o++o++o+o.
  .++o++o+++.
  .o++o++o+o.
  """

const hedge = """
  ........... ........... ...oo+o#... ...oo+o#...
  ........... ........... ..o+ooo#... ..o+ooo#...
  ....o+o.... .o+..o+..o. ...oooo##.. .oooooo#oo.
  ..oo+ooo+.. oooo+ooo+oo ...o+oo#... oooo+ooo+oo
  .o+ooo+ooo. oo+ooo+oooo ..oooo+#... oo+ooo+oooo
  .ooo+oooo#. +ooo+oooo+o ...o+oo##.. +ooo+oooo+o
  .#oooo#o##. o#oooo#oo#o ...oooo#... o#oooo#oo#o
  ..#######.. ########### ..o+ooo#... ###o+oo####
  ...#...#... .#...#...#. ...ooo+##.. .#.ooo+#.#.
  ........... ........... ...o+oo#... ...o+oo#...
  ........... ........... ..ooooo#... ..ooooo#...
  """

const tree = """
  ....ooo....
  ..oo++ooo..
  .o+++oooo#.
  .o+ooo+oo#.
  ooooo++ooo#
  oo+oooooo##
  .ooo#oo###.
  ..###o###..
  .....#.....
  .....#.....
  ..+.###.+..
  """

const wheat = """
  .....o..... .....o.....
  ..o.o+o.o.. .o..o+o..o.
  .o+oo+oo+o. o+o.o+o.o+o
  .o+o.#.o+o. o+o.o+o.o+o
  .o+o.#.o+o. o+o..#..o+o
  ..#..#..#.. .#...#...#.
  ...#.#.#... .#.o.#.o.#.
  ....###.... .#..o#o..#.
  ....ooo.... o#o..#..o#o
  ...#.#.#... .#...#...#.
  ..#..#..#.. +++++++++++
  """

const beehive = """
  .+.+.......
  ..#....+.+.
  ....ooo.#..
  ...+++++...
  ..ooooooo..
  ..+++++++..
  .ooooooooo.
  .++++#++++.
  .ooo###ooo.
  ###########
  .#.......#.
  """

const lane = """
  ........... ........... ...o+++o... ...o+++o...
  ........... ........... ...o+o+o... ...o+o+o...
  ........... ........... ...o+++o... ...o+++o...
  ....ooo.... ooooooooooo ...o+++o... oooo+++oooo
  ...o+++o... +++++++++++ ...o+++o... +++++++++++
  ...o+o+o... +o+++o+++o+ ...o+o+o... +o+++o+++o+
  ...o+++o... +++++++++++ ...o+++o... +++++++++++
  ....ooo.... ooooooooooo ...o+++o... oooo+++oooo
  ........... ........... ...o+++o... ...o+++o...
  ........... ........... ...o+o+o... ...o+o+o...
  ........... ........... ...o+++o... ...o+++o...
  """

const windmill = """
  .##.....##.
  .+##...##+.
  ..+##.##+..
  ....o#o....
  ..+##o##+..
  .+##ooo##+.
  .##.ooo.##.
  ....ooo....
  ...ooooo...
  ...oo#oo...
  ..ooo#ooo..
  """
