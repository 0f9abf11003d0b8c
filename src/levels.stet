// The lakes, in the order that they're played.
import ./game { Game, Move }
import ./grid { Spot }
import ./lake { Lake }

// How many days longer than its par a lake stays frozen.
const spare_days = 3

pub data Level {
  name: Text,
  tip: Text,
  start: Spot,
  // The symbols are those of `lake.Cell`.
  drawing: Text,
  // The quickest way that's known, with a line for each day. See `parse_moves`.
  solution: Text,
}

pub fn Level.par(self) -> Int { @solution.lines().size }

pub fn Level.earns_star(self, days: Int) -> Bool { days <= @par() }

pub fn Level.new_game(self) -> Game {
  lake = Lake.parse(@drawing) catch _ { panic("a level's drawing is valid") }
  Game.new(lake, @start, last_day: @par() + spare_days)
}

pub type Index = Int where 0 <= it < all.size

// The index of the lake that's this many after another. The first follows the last.
pub fn index_after(index: Int, lakes: Int) -> Index { (index + lakes).floor_mod(all.size) }

// Reads moves that are written as the arrows ^ > v <, a rope's length, or x and z for turns.
pub fn parse_moves(written: Str) -> List<Move> {
  written.char_list().filter(symbol => symbol != '\n').map(symbol => move_for(symbol))
}

table move_for(symbol: Char) -> Move {
  '^'  => :walk(:north)
  '>'  => :walk(:east)
  'v'  => :walk(:south)
  '<'  => :walk(:west)
  '1'  => :plant(1)
  '2'  => :plant(2)
  '3'  => :plant(3)
  'x'  => :turn(:clockwise)
  'z'  => :turn(:counterclockwise)
  else => panic("that isn't a move")
}

pub const all: List<Level> = [
  Level {
    name: "First Cut",
    tip: "Plant the stake between the hut and the hook with 2, saw with Space, turn "
      + "with x until the hut is on the hook, and walk onto the winch.",
    start: Spot { x: 4, y: 5 },
    drawing: """
      ####################
      #######,,,,,,#######
      #####,,,....,,,#####
      ####,,........,,####
      ####,..........,####
      ####,......H...W####
      ####,..........,####
      ####,,........,,####
      #####,,,,...,,,#####
      ########,,,,,#######
      """,
    solution: """
      ^>>>>>>>>v2>>vv<<<^<^^^>>>>vxx>>>>^>
      """,
  },
  Level {
    name: "Overlap",
    tip: "One circle won't be enough. Each cut refreezes overnight, so the next circle "
      + "can overlap it.",
    start: Spot { x: 1, y: 5 },
    drawing: """
      ####################
      ####,,,,,###,,,,####
      ##,,,...,,,,,..,,,##
      #,,..............,,#
      #,................,#
      #,........H.......W#
      #,................,#
      #,,..............,,#
      ##,,,,....,,,,,,,,##
      #####,,,,,,#########
      """,
    solution: """
      ^>>>>>>>>>>v2>>vv<<<^<^^^>>>>vxx
      >>>>^2>>vv<<<^<^^^>>>>vxx
      >>>>^2>>vv<<<^<^^^>>>>vxx>>>>^>
      """,
  },
  Level {
    name: "Skerries",
    tip: "No disc turns with a rock in it. Stake 3 carries a hut farther, where there's "
      + "room for it.",
    start: Spot { x: 1, y: 5 },
    drawing: """
      ####,,,,,,,,,,,,,###
      ##,,,...........,,,#
      #,,...............,,
      #,....R............,
      #,.................,
      #,.................W
      #,......H....R.....,
      #,,.R.............,,
      ##,,,...........,,,#
      ####,,,,,,,,,,,,,###
      """,
    solution: """
      >>>>>>>>2>>vv<<<<^^^^>>>>vz
      >>v3>>>v<vv<<<^<^<^^^>^>>>>v>vz
      >>>>vv2>>vv<<<<^^^^>>>>vz
      >>>vvv2>>vv<<<^<^^^>>>>vxx
      >>>2>>vv<<<^<^^^>>>>vx^>^>
      """,
  },
  Level {
    name: "Neighbours",
    tip: "She can't saw under a hut, so keep both of them off the rim. One disc can "
      + "carry two.",
    start: Spot { x: 2, y: 4 },
    drawing: """
      ####,,,,,,,,,,,#####
      ###,,.........,,,###
      ##,,............,,##
      ##,..............,##
      ##,........H.....W##
      ##,.......H......,##
      ##,..............,##
      ##,,R...........,,##
      ###,,,........,,,###
      #####,,,,,,,,,,#####
      """,
    solution: """
      ^>>>>>>>>>>v3>>>vv<v<<<^<<^^^^>^>>>>v>vxx
      >>>>>^2>>vv<<<^<^^^>>>>vx^>^><x^>>^>
      """,
  },
  Level {
    name: "The Skiff",
    tip: "Open water needs no sawing, and holes turn with the disc. A boat can ride on "
      + "the rim.",
    start: Spot { x: 2, y: 4 },
    drawing: """
      ####################
      ####,,,,,,,,,,,#####
      ###,,...~.....,,####
      ##,,...~~~......,###
      ##,....~B~......W###
      ##,....~~~......,###
      ##,,....~......,,###
      ###,,,.......,,,####
      #####,,,,,,,,,######
      ####################
      """,
    solution: """
      ^>^>^>>>>>>vvv2>>vv<<<>^^^^>>v^<<<xx
      >>^^1>v<^^>xx^>>>>
      """,
  },
  Level {
    name: "The Lead",
    tip: "There's no way round. Swing the ice itself out over the water, and ride it across.",
    start: Spot { x: 0, y: 4 },
    drawing: """
      ##,,,,,,####,,,,,,##
      #,,.....~~~~.....,,#
      ,,......~~~.......,,
      ,.......~~~........,
      ,.......~~....H....,
      ,.......~~.........W
      ,......~~~.........,
      ,,.....~~~~.......,,
      #,,,...~~~~.....,,,#
      ###,,,,#####,,,,,###
      """,
    solution: """
      ^>>>>>>>2vv<^<^^^>>xx
      ^>>>>>>v>2>>vv<<<^<^^^>>>>vx
      ^>^^2>>vv<<<<^^^^>>>>vz>>>>vvv
      """,
  },
  Level {
    name: "Rotten Ice",
    tip: "Thin ice bears her once, and then it's a hole. Space won't risk it, so those "
      + "steps are yours.",
    start: Spot { x: 1, y: 4 },
    drawing: """
      ####################
      ##,,,,,,###,,,,,,###
      #,,.....~~..=....,,#
      #,......==...=....,#
      #,.....~~~..H.....W#
      #,......~~.....=..,#
      #,......==..=.....##
      #,,.....~~.......###
      ##,,,,,,###,,,,#####
      ####################
      """,
    solution: """
      ^>>>>>>>>>>vv>>2vv<<^^^^><^^>>>vv>v>vv<v<^^^^<^>>vvv^x
      ^>>^^<2>>vv<<<^<^^^>>>>vxx>>>>^>
      """,
  },
  Level {
    name: "Stepping Stone",
    tip: "The boat is her only bridge, and it has to come ashore too.",
    start: Spot { x: 2, y: 5 },
    drawing: """
      ####################
      ###,,,,,,##,,,,,####
      ##,,.....~~.....,,##
      ##,......~~......,##
      ##,......~~.~....,##
      ##,......B...H...W##
      ##,......~~......,##
      ##,,.....~~.....,,##
      ###,,,,,,##,,,,,####
      ####################
      """,
    solution: """
      >>>>>>>>>>v>>^2>>vv<<<^<^<^^>>>>>vxx^^>>>>>v
      <<<<<<<2>>vv<^^^^>vv<<<<^vvxx
      >v2>>vv<<<^^^^>>>vxx^>>>>>>
      """,
  },
  Level {
    name: "The Way Home",
    tip: "The hut is on the far side, and the winch is on this one.",
    start: Spot { x: 2, y: 6 },
    drawing: """
      ####################
      ####,,,,,####,,,,###
      ###,,....~~~....,,##
      ##,,.....==......,##
      ##,.....~~~......,##
      ##W.....~~..H....,##
      ##,.....~~~......,##
      ##,,.....==.....,,##
      ###,,,...~~~..,,,###
      #####,,,,####,,#####
      """,
    solution: """
      >>>>>v>><<^^^^>>>>vv3v>>>^^^<^<>vvvvvv<xx
      vv<v<3vvv<^<^<^^^>^>>v>>>vvvv<xx
      v<v2vv<^<^^^>>>>vvvv<xxv<v<
      """,
  },
  Level {
    name: "The Floe",
    tip: "The last hut has drifted off on a floe. Take some ice along.",
    start: Spot { x: 2, y: 6 },
    drawing: """
      ####################
      ####,,,,,,,,,,,,####
      ###,,..~~~~~~~~,,###
      ##,,...~~~~~~~~~,###
      ##,....~~~~...~~~###
      ##W.....~~~.H.~~~###
      ##,....~~~~...~~~###
      ##,,...~~~~~~~~~####
      ###,,..~~~~~~~######
      ####,,,,############
      """,
    solution: """
      ^>>>>>3<<<^^>^>vvvvvv^<^<xx
      >2>>vv<<<^<^^x
      <vv<<v<3vvv^^>>>^^^<<<^xx
      ^^<<<^2v>>^^vvv<^>^^^>^^<<<v<v<vvvv>xx>>^^<<<v<vv<v<
      """,
  },
  Level {
    name: "Break-Up",
    tip: "The whole lake is going. Bring everything in.",
    start: Spot { x: 0, y: 6 },
    drawing: """
      ##,,,,,,,###,,,,,,##
      #,,.R....~~~.....,,#
      ,,.......==~......,,
      ,........~~........W
      W........~B.H......,
      ,.......~~.........,
      ,.....H.~~.........,
      ,,......~~~...R...,,
      #,,,....~~=.....,,,#
      ###,,,,,###,,,,,,###
      """,
    solution: """
      ^^>>>>>>3<<<^^>>^>>>vvv<vvv<<^<^<x
      >>>vv>v>>v>2>>v<v<<^<^^>^>>>vx
      ^>^^2>>vv<<<<^^^^>>>>vxx
      ^>>>>2>>vv<<<^<^^^>>>>vx^^>^><x^^^>>
      vv<<<<<<<<<<<<<<<<^2vv<^<^^^>>>>vvvxxv<
      """,
  },
]
