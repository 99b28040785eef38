// Drawings for trying the app out. An artist can copy them into their own studio.
import ../share/grid { Grid, Picture }
import ./state { CommentText, Drawing, Title }

pub fn drawings() -> List<Drawing> {
  [
    sample("Eastbound", pinisi, "A pinisi, the schooner that's built on the beaches of Sulawesi."),
    sample("Horns on the Roof", rumah_gadang, "A rumah gadang, from West Sumatra."),
    sample("Old Islander", komodo, "A Komodo dragon. Please keep your distance."),
    sample("First Light", stupa, "One of the 72 latticed stupas at the top of Borobudur."),
    sample("Slow Morning", coffee, "Kopi tubruk. Let the grounds settle before you drink."),
    sample("Dry Season Wind", kite, "A layang-layang, like the kites that fill the sky in July."),
  ]
}

fn sample(title: Title, rows: Str, closing_note: CommentText) -> Drawing {
  marks = Grid.parse(rows) else panic("a sample's rows are all one length")
  picture = Picture.of(marks) else panic("a sample has no blanks")
  Drawing { title, picture, closing_note }
}

const kite = """
  ...#...
  ..###..
  .#####.
  ..###..
  ...#...
  ...#..#
  ...####
  """

const coffee = """
  .....#....
  ..#..#....
  ..#..#....
  ..........
  ########..
  ##########
  #.######.#
  #.########
  .######...
  #########.
  """

const stupa = """
  ......#......
  ......#......
  .....###.....
  .....###.....
  ...#######...
  ..#########..
  ..##.#.#.##..
  ..#########..
  ..#.#.#.#.#..
  .###########.
  ..#########..
  #############
  """

const komodo = """
  ...........###.
  ..........##.##
  #....##########
  #..##########..
  ############...
  .##########....
  ...##....##....
  ...###...###...
  """

const rumah_gadang = """
  #...#.....#...#
  #...##...##...#
  ##..#######..##
  .#############.
  .#############.
  ..###########..
  ..#.........#..
  ..###########..
  ..#.#.#.#.#.#..
  ..#####.#####..
  ...#..###..#...
  ...#.#####.#...
  """

const pinisi = """
  ........#......
  ...#...##......
  ..##..###.#....
  .###.####.#....
  .###.####.##...
  ...#....#.##...
  .###.####.###..
  ####.####.###..
  ####.####.####.
  ...#....#......
  ####....#...###
  ##############.
  .##.#.#.#.###..
  ..##########...
  ###############
  """
