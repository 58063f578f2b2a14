// Generates records and shapes for the models in this folder. A world has types of its own, and
// only `validate` turns it into the package's.

import random
import shapes { Record, Report, Schema, Shape }

pub data Link { label: Int, to: Int }
pub data Node { score: Int?, links: List<Link>, tag: Int? = none }
pub data Demand { label: Int, at_least: Size?, kind: Int }  // With no minimum, it's for every link.
pub data Kind { least_score: Int?, demands: List<Demand>, selected_tags: List<Int> = [] }
pub data World { nodes: List<Node>, kinds: List<Kind> }

// Where they're mixed, about a third of the demands are for every link.
pub type LinkRules = only_minimums | mixed

// Links may repeat, lead back to their own node or dangle. Scores are mostly good, so that cycles
// survive and failures have far to travel.
pub fn draw_world(seed: u32, rules: LinkRules) -> World {
  var rng = random.new(seed)
  node_count = rng.between(1, 12)
  kind_count = rng.between(1, 3)
  nodes = List.filled_by(node_count, _ => Node {
    score: if rng.chance(0.05) { none } else { rng.below(10) },
    links: List.filled_by(rng.between(2, 8), _ => Link {
      label: rng.below(2),
      to: rng.below(node_count + 1),
    }),
  })

  kinds = List.filled_by(kind_count, _ => Kind {
    least_score: if rng.chance(0.3) { none } else { rng.below(3) },
    demands: List.filled_by(rng.between(1, 2), _ => Demand {
      label: rng.below(2),
      at_least: if rules is :mixed and rng.chance(0.3) {
        none
      } else {
        [0, 1, 1, 1, 2, 2][rng.below(6)]
      },
      kind: rng.below(kind_count),
    }),
  })

  World { nodes, kinds }
}

// Runs the test with a world of each sort.
pub fn each_world(seed: u32) -> World { draw_world(seed, each(LinkRules.all)) }

// Gives most nodes a tag, and has each kind select from none to three of the tags.
pub fn World.with_selectors(take self, seed: u32) -> World {
  var rng = random.new(seed +% 1)
  tag_count = rng.between(1, 3)
  for edit node in @nodes {
    node.tag = if rng.chance(0.05) { none } else { rng.below(tag_count) }
  }

  for edit kind in @kinds {
    kind.selected_tags = List.filled_by(rng.below(4), _ => rng.below(tag_count))
  }

  self
}

pub fn World.pairs(self) -> List<(Int, Int)> {
  List.filled_by(@nodes.size * @kinds.size, at => (at / @kinds.size, at % @kinds.size))
}

// Gives the world to the package, with its records, links, shapes and rules all shuffled.
pub fn World.validate(self, seed: u32) -> Report {
  var rng = random.new(seed), records = List<Record>(), all_shapes = List<Shape>()
  for at, node in @nodes {
    var record = Record("r{at}"), links = copy node.links
    if node.score is some(score) { record = record.field("score", :int(score)) }
    if node.tag is some(tag) { record = record.field("tag", :int(tag)) }
    rng.shuffle(edit links)
    for link in links { record = record.link("l{link.label}", "r{link.to}") }
    records.push(record)
  }

  for at, kind in @kinds {
    var shape = Shape("S{at}")
    if kind.least_score is some(least) { shape = shape.field("score", :int_between(least, 9)) }
    for tag in kind.selected_tags { shape = shape.applies_where("tag", :one_of([:int(tag)])) }
    for demand in kind.demands {
      (label, to) = ("l{demand.label}", "S{demand.kind}")
      shape = if demand.at_least is some(at_least) {
        shape.links(label, at_least, to)
      } else {
        shape.every_link(label, to)
      }
    }

    rng.shuffle(edit shape.link_rules)
    all_shapes.push(shape)
  }

  rng.shuffle(edit records)
  rng.shuffle(edit all_shapes)
  Schema(all_shapes).validate(records)
}

pub fn number_in(name: Str) -> Int {
  name[1..].to_int() else panic("each name ends in its number")
}

test "the generated worlds have both lasting cycles and long failures" {
  rules = each(LinkRules.all)
  var mixed = 0, deep = 0
  for seed in 0..200 {
    world = draw_world(u32(seed), rules)
    report = world.validate(0)
    rounds = world.pairs().filter_map(((node, kind)) => report.refusal("r{node}", "S{kind}")?.round)
    if 0 < rounds.size < world.pairs().size { mixed += 1 }
    if rounds.any(round => round >= 3) { deep += 1 }
  }

  expect mixed >= 50 and deep >= 30
}
