// The blueprints of the game that the benchmarks play.
import multiblock { Axis, Blueprint, Key, Material, Stretch }

pub const stone: Material = 1
pub const dirt: Material = 2
pub const paving: Material = 3
pub const cell: Material = 4

// Each tier has its own walls and its own trim, and four blueprints that use them.
pub const tiers = 12

pub fn wall_of(tier: Int) -> Material { Material(10 + 2 * tier) }

pub fn trim_of(tier: Int) -> Material { wall_of(tier) + 1 }

pub fn blueprints_of(tier: Int) -> List<Blueprint> {
  // The first tier may be built of the ground's own stone, so that digging has to be looked at.
  walls: List<Material> = if tier == 0 { [wall_of(tier), stone] } else { [wall_of(tier)] }
  legend: List<Key> = [
    Key { symbol: 'W', any_of: walls },
    Key { symbol: 'T', any_of: [trim_of(tier)] },
  ]
  slab: List<Text> = ["WWWWW", "WWWWW", "WWWWW", "WWWWW", "WWWWW"]
  kiln = Blueprint {
    name: "kiln",
    layers: [
      slab,
      ["WWWWW", "W...W", "W...W", "W...W", "WWWWW"],
      slab,
      ["     ", "     ", "  W  ", "     ", "     "],
    ],
    legend,
    stretches: [
      Stretch { axis: :x, at: 1, least: 0, most: 4 },
      Stretch { axis: :x, at: 3, least: 0, most: 4 },
      Stretch { axis: :z, at: 1, least: 0, most: 4 },
      Stretch { axis: :z, at: 3, least: 0, most: 4 },
      Stretch { axis: :y, at: 1, most: 7 },
      Stretch { axis: :y, at: 3, most: 3 },
    ],
  }

  gate = Blueprint {
    name: "gate",
    layers: [["TWT"], ["W.W"], ["TWT"]],
    legend,
    stretches: [
      Stretch { axis: :x, at: 1, least: 2, most: 21 },
      Stretch { axis: :y, at: 1, least: 3, most: 21 },
    ],
  }

  tank = Blueprint {
    name: "tank",
    layers: [["TTT", "TWT", "TTT"], ["TWT", "W.W", "TWT"], ["TTT", "TWT", "TTT"]],
    legend,
    stretches: [
      Stretch { axis: :x, at: 1, most: 14 },
      Stretch { axis: :y, at: 1, most: 14 },
      Stretch { axis: :z, at: 1, most: 14 },
    ],
  }

  press = Blueprint {
    name: "press",
    layers: [["WWT", "WWW"], ["W.T", "W. "], ["TTT", "W  "]],
    legend,
    mirrors: true,
  }

  [kiln, gate, tank, press]
}

fn solid(name: Str, material: Material, axes: [Axis], least: u16, most: u16) -> Blueprint {
  Blueprint {
    name,
    layers: [["S"]],
    legend: [Key { symbol: 'S', any_of: [material] }],
    stretches: axes.map(axis => Stretch { axis, at: 0, least, most }),
  }
}

// Every tier's blueprints, and then the two solid ones.
pub fn all_blueprints() -> List<Blueprint> {
  List.filled_by(tiers, tier => tier).flat_map(blueprints_of)
    + [solid("pad", paving, [:x, :z], 3, 9), solid("battery", cell, Axis.all, 2, 6)]
}
