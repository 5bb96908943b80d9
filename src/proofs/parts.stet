part of parts

pub proof fn transform_is_not_fixed(attributes: [Attribute]) {
  claim attributes
      .filter(each => each.name != "transform")
      .filter(each => not is_for_look(each.name))
    == attributes.filter(each => not is_for_look(each.name))

  if not attributes.is_empty() { transform_is_not_fixed(attributes[..attributes.size - 1]) }
}

pub proof fn one_more_is_shown(parts: [Part], nodes: [Node], more: [Part], node: Node) {
  require are_shown(parts, nodes), are_shown_in(more, node)

  claim are_shown(parts + more, nodes + [node])

  prove are_shown_in((parts + more)[parts.size..], node)
}
