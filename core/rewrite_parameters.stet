// Replaces each rule that has parameters with a copy for each list of arguments that it's given.

part of rewriter

type Expansion {
  // The defined rules that have parameters, and those of them that would need endless copies.
  templates: Map<Text, Rule>,
  endless: Set<Text>,
  // The name of each copy, by its template and arguments, and the copies that aren't written yet.
  names: Map<(Text, List<Expr>), Text> = Map(),
  waiting: Deque<Instance> = Deque(),
}

data Instance { name: Text, template: Rule, arguments: List<Expr> }

internal fn Rewriter.remove_parameters(edit self) {
  is_all_templates = @rules.all(rule => not rule.parameters.is_empty())
  var templates = Map<Text, Rule>()
  for rule in copy @rules {
    if rule.parameters.is_empty() { continue }
    @origin = rule.name
    if is_all_templates { @refuse(:parameters) } else { @note(:parameters) }
    if not rule.is_only_added_to { templates[rule.name] = rule }
  }

  @rules.retain(rule => rule.parameters.is_empty())
  var expansion = Expansion { endless: endless_templates(templates.values()), templates }
  @rewrite_bodies((edit rewriter, body) => rewriter.expand(body, edit expansion))
}

// Rewrites one body, and writes the copies that it leads to.
fn Rewriter.expand(edit self, body: Expr, edit expansion: Expansion) -> Expr {
  expanded = @substitute(body, Map(), edit expansion)
  while expansion.waiting.pop_front() is some(instance) { @write(instance, edit expansion) }
  expanded
}

fn Rewriter.write(edit self, instance: Instance, edit expansion: Expansion) {
  var bindings = Map<Text, Expr>()
  for at, parameter in instance.template.parameters { bindings[parameter] = instance.arguments[at] }
  @origin = instance.template.name
  body = @substitute(instance.template.body, bindings, edit expansion)
  @new_rules.push(Rule { name: instance.name, body })
}

fn Rewriter.substitute(
  edit self,
  item: Expr,
  bindings: Map<Text, Expr>,
  edit expansion: Expansion,
) -> Expr {
  if item is :parameter(name) {
    return bindings.get(name) else panic("a parameter is in its rule")
  }

  substituted = item.map_parts(part => @substitute(part, bindings, edit expansion))
  :rule(name, arguments) = substituted else return substituted
  if arguments.is_empty() { return substituted }

  if not expansion.templates.has(name) {
    @refuse(:parameters)
    return :rule(name, [])
  }

  if expansion.endless.has(name) {
    @refused.add(Gap { rule: name, construct: :endless_arguments })
    return :rule(name, [])
  }

  small_arguments = arguments.map(argument => @copyable(argument))
  :rule(@instance_name(name, small_arguments, edit expansion), [])
}

fn Rewriter.instance_name(
  edit self,
  template_name: Str,
  arguments: [Expr],
  edit expansion: Expansion,
) -> Text {
  key: (Text, List<Expr>) = (template_name, copy arguments)
  if expansion.names.get(key) is some(name) { return name }

  template = expansion.templates.get(template_name) else panic("the caller found it")
  @grow_or_stop(cost_of_instance(template, arguments))
  name = @fresh_name(template_name)
  expansion.names[key] = name
  expansion.waiting.push_back(Instance { name, template, arguments })
  name
}

// Later passes don't charge for what's in proportion to the rules that they're given, so a copy
// has to pay now for all that it will turn into.
fn cost_of_instance(template: Rule, arguments: [Expr]) -> Int {
  var weights = Map<Text, Int>()
  for at, parameter in template.parameters {
    weights[parameter] = final_weight(arguments[at], Map())
  }

  final_weight(template.body, weights) + arguments.sum(argument => argument.weight())
}

// Roughly what an expression will weigh once its parameters and counts are written out.
fn final_weight(item: Expr, weights: Map<Text, Int>) -> Int {
  match item {
    :parameter(name) => weights.get(name) else panic("a parameter is in its rule")
    :rule(_, parts) | :sequence(parts) | :choice(parts) =>
      1 + parts.sum(part => final_weight(part, weights))
    :except(left, right) => 1 + final_weight(left, weights) + final_weight(right, weights)
    :repeat(inner, count) => {
      weight = final_weight(inner, weights)
      1 + weight + cost_of_count(count, weight)
    }
    :text(_) | :caseless(_) | :chars(_) | :prose(_) => item.weight()
  }
}

// A parameter's value is passed on to another parameter, either as it is or inside something more.
data Flow { template: Text, from: Int, to: Int, grows: Bool }

// Copying never ends just when a parameter's value comes back to it, having grown on the way.
fn endless_templates(templates: [Rule]) -> Set<Text> {
  // Each parameter is a node, and a template's are numbered in a row.
  var first_nodes = Map<Text, Int>(), node_count = 0
  for template in templates {
    first_nodes[template.name] = node_count
    node_count += template.parameters.size
  }

  flows = templates.flat_map(template => flows_from(template, first_nodes))
  var successors = List.filled(node_count, List<Int>())
  for flow in flows { successors[flow.from].push(flow.to) }
  components = Graph.of_lists(successors).strongly_connected_components().labels
  growing_cycles = flows.filter(flow => flow.grows and components[flow.from] == components[flow.to])
  Set.of(growing_cycles.map(flow => flow.template))
}

fn flows_from(template: Rule, first_nodes: Map<Text, Int>) -> List<Flow> {
  first_node = first_nodes.get(template.name) else panic("every template has nodes")
  var nodes = Map<Text, Int>()
  for at, parameter in template.parameters { nodes[parameter] = first_node + at }

  var flows = List<Flow>()
  template.body.walk(call => {
    :rule(callee, arguments) = call else return
    callee_node = first_nodes.get(callee) else return
    for at, argument in arguments {
      grows = argument is not :parameter(_)
      argument.walk(part => if part is :parameter(name) and nodes.get(name) is some(from) {
        flows.push(Flow { template: template.name, from, to: callee_node + at, grows })
      })
    }
  })

  flows
}
