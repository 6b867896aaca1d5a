// A program that uses the package. In a painting, ~ is water, . is land, T is forest and ^ is
// mountain.

import cli
import io
import labelmap { Options, Passage }
import random

import ./svg

const island: Str = embed "island.txt"

// Enlarges a painted map, and prints it.
data Arguments {
  painting: cli.File?,   // a text file with a character for each cell, in place of the sample
  doublings: Int = 2,    // how many times to double it
  seed: Int = 1,         // each seed gives a different map
  roughness: F64 = 0.5,  // from 0 for rounded to 1 for ragged
  passage: Int?,         // keep ways over dry ground this wide, in percent of a painted cell
  trim_spikes: Bool,     // trim the single cells that poke out of a border
  svg: Bool,             // print an SVG picture in place of text
}

Arguments is cli.Cli { painting as "FILE" }

fn main() -> u8 {
  arguments = cli.read<Arguments>("demo") catch e { return cli.report(e) }
  text: Text = if arguments.painting is some(file) { io.read_text(file.path()) } else { island }

  var options = Options {
    weights: Map.of_pairs([('T', 1.5)]),
    keep_apart: [('~', '^')],
    roughness: arguments.roughness,
    trim_spikes: arguments.trim_spikes,
  }

  if arguments.passage is some(width_percent) {
    options.passages.push(Passage { labels: ['.', 'T', '^'], width_percent })
  }

  var rng = random.new(arguments.seed)
  map = labelmap.enlarge(labelmap.parse(text), arguments.doublings, edit rng, options)
  Console.print(if arguments.svg { svg.draw(map.labels) } else { labelmap.to_text(map.labels) })
  0
}
