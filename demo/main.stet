// Runs one of a few scenes, prints its last reports, and saves a picture of it.
//
//     demo SCENE PICTURE.svg

import dunes { Cell, Desert, Fence, Report, Terrain, Wind }
import io
import random
import ./picture

const width = 160
const height = 96

type Scene = ripples | ridges | crescents | two_winds | beach

data Setup { terrain: Terrain, winds: List<Wind>, steps: Size }

fn sheet(depth: Int) -> Terrain {
  Terrain { width, height, sand: List.filled(width * height, depth) }
}

fn Scene.setup(self) -> Setup {
  match self {
    :ripples => Setup { terrain: sheet(10), winds: [Wind { toward: 90, hop: 1 }], steps: 200 }
    :ridges => Setup { terrain: sheet(10), winds: [Wind { toward: 120 }], steps: 500 }
    :crescents => Setup { terrain: sheet(1), winds: [Wind { toward: 90, hop: 2 }], steps: 700 }

    // Winds that take turns from either side build dunes that lie along their mean.
    :two_winds => {
      winds: List<Wind> = [Wind { toward: 25, steps: 20 }, Wind { toward: 155, steps: 20 }]
      Setup { terrain: sheet(6), winds, steps: 600 }
    }

    :beach => Setup { terrain: beach(), winds: [Wind { toward: 90, supply: 50 }], steps: 500 }
  }
}

// Sand blows in from the west, past two fences and a rock, toward grass that thickens inland.
fn beach() -> Terrain {
  Terrain {
    ..sheet(0),
    edges: :open,
    bedrock: List.filled_by(width * height, cell => {
      (dx, dy) = (cell % width - 75, cell / width - 62)
      max(14 - (dx * dx + dy * dy) / 6, 0)
    }),
    plant_cover: List.filled_by(width * height, cell => (3 * (cell % width - 115)).clamp(0, 95)),
    fences: [
      Fence { from: Cell { x: 25, y: 10 }, to: Cell { x: 25, y: 40 }, height: 8 },
      Fence { from: Cell { x: 20, y: 85 }, to: Cell { x: 40, y: 70 }, height: 5 },
    ],
  }
}

fn print_report(report: Report) {
  Console.print(
    "step {report.steps}: {report.on_map} on the map + {report.blown_away} blown away = {report.supplied} supplied"
  )
  for fence, slabs in report.trapped { Console.print("  fence {fence} holds {slabs} slabs") }
  for crest in report.crests {
    news = if crest.migration is some(moved) {
      "moved {moved.east.to_fixed(1)} east and {moved.south.to_fixed(1)} south"
    } else {
      "is new"
    }

    Console.print("  crest {crest.id}, of {crest.points.size} points, {news}")
  }

  for id in report.ended_crests { Console.print("  crest {id} has ended") }
}

fn usage() -> u8 {
  Log.line("usage: demo SCENE PICTURE.svg")
  Log.line("The scenes are ripples, ridges, crescents, two_winds and beach.")
  2
}

fn main() -> u8 {
  [name, path] = Env.args() else return usage()
  scene = Scene.all.first_where(scene => name == scene.name) else return usage()
  Setup { terrain, winds, steps } = scene.setup()

  var desert = Desert.new(terrain, winds, random.new(2027))
  desert.run(steps)
  earlier = desert.report()
  desert.run(10)
  latest = desert.report()

  print_report(earlier)
  print_report(latest)
  io.save("{path}", picture.draw(terrain, earlier, latest).text())
  0
}
