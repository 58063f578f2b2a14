// Shapes, and the schema that holds a set of them.

part of shapes

// Asks for at least this many links, under the label, to records that have the named shape. Links
// to other records are allowed, and just don't count. A rule for every link has no minimum, and
// asks instead that all the links under the label count.
pub data LinkRule { label: Text, at_least: Size, shape: Text, is_for_every_link: Bool = false }
  where at_least == 0 or not is_for_every_link

// Returns how many of a record's links have to count. A link to no record never does, so it breaks
// a rule for every link.
fn LinkRule.needed_of(self, record: Record) -> Size {
  claim result == needed(record, self)

  if not @is_for_every_link { return @at_least }
  if record.links.get(@label) is some(ids) { ids.size } else { 0 }
}

// A record has a shape if it meets all of these rules. It may have other fields and links too. The
// selectors aren't rules: they only tell an audit which records ought to have the shape.
pub data Shape {
  name: Text,
  field_rules: List<FieldRule> = [],
  link_rules: List<LinkRule> = [],
  selectors: List<Selector> = [],
}

pub fn Shape.new(take name: Text) -> Shape {
  claim result.name == old name and result.field_rules.is_empty() and result.link_rules.is_empty()
  claim result.selectors.is_empty()

  Shape { name }
}

// Asks for a field that passes the check. To check one field in two ways, call this twice.
pub fn Shape.field(take self, take name: Text, take check: Check) -> Shape {
  spec rule = FieldRule { name: old name, check: old check, is_optional: false }

  claim identical(result.field_rules, old @field_rules + [rule])
  claim result.name == old @name and result.link_rules == old @link_rules
  claim identical(result.selectors, old @selectors)

  @field_rules.push(FieldRule { name, check })
  self
}

// Asks that the field passes the check if it's there.
pub fn Shape.optional_field(take self, take name: Text, take check: Check) -> Shape {
  spec rule = FieldRule { name: old name, check: old check, is_optional: true }

  claim identical(result.field_rules, old @field_rules + [rule])
  claim result.name == old @name and result.link_rules == old @link_rules
  claim identical(result.selectors, old @selectors)

  @field_rules.push(FieldRule { name, check, is_optional: true })
  self
}

// Asks for links to records of the shape named by `to`, which may be this one or a later one.
pub fn Shape.links(take self, take label: Text, at_least: Size, take to: Text) -> Shape {
  spec rule = LinkRule { label: old label, at_least, shape: old to, is_for_every_link: false }

  claim result.link_rules == old @link_rules + [rule]
  claim result.name == old @name and identical(result.field_rules, old @field_rules)
  claim identical(result.selectors, old @selectors)

  @link_rules.push(LinkRule { label, at_least, shape: to })
  self
}

// Asks that every link under the label is to a record of the shape named by `to`. A record with no
// such links meets this.
pub fn Shape.every_link(take self, take label: Text, take to: Text) -> Shape {
  spec rule = LinkRule { label: old label, at_least: 0, shape: old to, is_for_every_link: true }

  claim result.link_rules == old @link_rules + [rule]
  claim result.name == old @name and identical(result.field_rules, old @field_rules)
  claim identical(result.selectors, old @selectors)

  @link_rules.push(LinkRule { label, at_least: 0, shape: to, is_for_every_link: true })
  self
}

// Makes the shape apply to each record that has the field, with a value that passes the check. Call
// this again to have it apply to other records as well.
pub fn Shape.applies_where(take self, take name: Text, take check: Check) -> Shape {
  spec selector = Selector { name: old name, check: old check }

  claim identical(result.selectors, old @selectors + [selector])
  claim result.name == old @name and identical(result.field_rules, old @field_rules)
  claim result.link_rules == old @link_rules

  @selectors.push(Selector { name, check })
  self
}

// Whether the record ought to have this shape. A shape with no selector applies to nothing.
pub fn Shape.applies_to(self, record: Record) -> Bool {
  claim result == is_selected(record, self)

  @selectors.any(selector => selector.accepts(record))
}

// Each of these would otherwise blame sound records for a slip in the shapes.
pub type SchemaError =
  | duplicate_shape(Text)
  | unknown_target(Text, LinkRule)  // The text is the name of the shape that has the rule.
  | empty_range(Text, Text)         // These name a shape and its field.

SchemaError is Shown {
  fn text(self) -> Text {
    match self {
      :duplicate_shape(name) => "two shapes are named {named(name)}"
      :unknown_target(name, rule) =>
        "{named(name)} links to {named(rule.shape)}, but no shape has that name"
      :empty_range(name, field) =>
        "{named(name)} gives its field {named(field)} a range with nothing in it"
    }
  }
}

// Shapes that refer only to each other. One schema can validate any number of sets of records.
pub type Schema { pub readonly shapes: Map<Text, Shape> }
  claim every _, shape in @shapes {
    every rule in shape.link_rules { @shapes.has(rule.shape) }
  }

pub fn Schema.new(shapes: [Shape]) -> Schema fails SchemaError {
  claim succeeds == is_well_formed(shapes)
  claim if fails error { has_slip(shapes, error) }
  claim if succeeds {
    every shape in shapes { identical(result.shapes.get(shape.name), some(shape)) }
  }

  claim if succeeds {
    every name, shape in result.shapes {
      name == shape.name and any given in shapes { identical(given, shape) }
    }
  }

  claim if succeeds { result.shapes.keys() == shapes.map(shape => shape.name) }

  var by_name = Map<Text, Shape>()
  for at, shape in shapes {
    invariant by_name.keys() == shapes[..at].map(done => done.name)

    if by_name.has(shape.name) { fail :duplicate_shape(shape.name) }
    by_name[shape.name] = shape
  }

  for shape in shapes { check_rules(shape, by_name) }
  Schema { shapes: by_name }
}

fn check_rules(shape: Shape, by_name: Map<Text, Shape>) fails SchemaError {
  claim succeeds
    == ((every rule in shape.link_rules { by_name.has(rule.shape) })
      and (every rule in shape.field_rules { has_ordered_bounds(rule.check) })
      and every selector in shape.selectors { has_ordered_bounds(selector.check) })

  for rule in shape.link_rules {
    if not by_name.has(rule.shape) { fail :unknown_target(shape.name, rule) }
  }

  for rule in shape.field_rules {
    if rule.check.has_empty_range() { fail :empty_range(shape.name, rule.name) }
  }

  for selector in shape.selectors {
    if selector.check.has_empty_range() { fail :empty_range(shape.name, selector.name) }
  }
}
