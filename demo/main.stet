// Scatters samples along a few outlines, joins them, and prints an SVG picture with the samples on
// the left and the curves on the right. Loops are blue, chains are green, strays are gray, and
// junctions are ringed in orange.

import dots { Curves, Limits, Point }
import math { tau }
import random

// The demo's own type of point, as a scanner might deliver it.
data Sample { across: F64, down: F64 }

fn around(x: F64, y: F64, radius: F64, turns: F64) -> Sample {
  Sample { across: x + radius * (tau * turns).cos(), down: y + radius * (tau * turns).sin() }
}

// Samples an outline at uneven steps. `outline` takes a number from 0 to 1.
fn scan(edit rng: random.Rng, count: Size, outline: fn(F64) -> Sample) -> List<Sample> {
  List.filled_by(count, i => outline((F64(i) + 0.5 * rng.float()) / F64(count)))
}

fn scan_scene() -> List<Sample> {
  var rng = random.new(7)
  flower = scan(edit rng, 90, t => around(130.0, 130.0, 88.0 + 16.0 * (5.0 * tau * t).cos(), t))
  rings = scan(edit rng, 26, t => around(130.0, 130.0, 45.0, t))
    + scan(edit rng, 20, t => around(130.0, 130.0, 33.0, t))

  spiral = scan(
    edit rng,
    100,
    t => around(365.0, 130.0, 100.0 * (t + 0.02).sqrt(), 3.5 * (t + 0.02).sqrt()),
  )
  wave = scan(edit rng, 55, t => Sample {
    across: 30.0 + 440.0 * t,
    down: 330.0 + 45.0 * (1.5 * tau * t).sin(),
  })

  stroke = scan(edit rng, 36, t => Sample { across: 90.0 + 380.0 * t, down: 285.0 + 85.0 * t })
  specks = List.filled_by(10, _ => Sample {
    across: 20.0 + 460.0 * rng.float(),
    down: 20.0 + 380.0 * rng.float(),
  })

  var samples = flower + rings + spiral + wave + stroke + specks
  rng.shuffle(edit samples)
  samples
}

fn join(samples: [Sample]) -> Curves<Sample> {
  limits = Limits { max_gap: 20.0, max_turn_degrees: 50.0 }
  dots.join(samples, sample => Point { x: sample.across, y: sample.down }, limits)
}

fn print_circle(center: Sample, radius: Int, style: Str) {
  (x, y) = (center.across.to_fixed(1), center.down.to_fixed(1))
  Console.print("<circle cx='{x}' cy='{y}' r='{radius}' {style}/>")
}

fn print_curve(element: Str, samples: [Sample], color: Str) {
  points = samples.map(each => "{each.across.to_fixed(1)},{each.down.to_fixed(1)}").join(" ")
  Console.print("<{element} points='{points}' fill='none' stroke='{color}' stroke-width='2'/>")
  for sample in samples { print_circle(sample, 2, "fill='{color}'") }
}

fn main() {
  samples = scan_scene()
  curves = join(samples)

  Console.print("<svg xmlns='http://www.w3.org/2000/svg' viewBox='0 0 1000 420'>")
  Console.print("<rect width='1000' height='420' fill='white'/>")
  for sample in samples { print_circle(sample, 2, "fill='#333'") }

  Console.print("<g transform='translate(500)'>")
  for ring in curves.loops { print_curve("polygon", ring, "#2563eb") }
  for chain in curves.chains { print_curve("polyline", chain, "#15803d") }
  for stray in curves.strays { print_circle(stray, 2, "fill='#888'") }
  for junction in curves.junctions {
    print_circle(junction.point, 6, "fill='none' stroke='#ea580c' stroke-width='1.5'")
  }

  Console.print("</g></svg>")
}
