part of parts

pub proof fn transform_is_not_fixed(attributes: [Attribute]) {
  claim attributes
      .filter(each => each.name != "transform")
      .filter(each => not is_for_look(each.name))
    == attributes.filter(each => not is_for_look(each.name))

  if not attributes.is_empty() { transform_is_not_fixed(attributes[..attributes.size - 1]) }
}
