import ./topic { Topic }

pub fn element_named(topic: Topic, name: Str) -> Size {
  topic.elements.find_where(element => element.name == name) else panic("there's no {name}")
}

pub fn product_of(topic: Topic, left: Str, right: Str) -> Text {
  topic.name(topic.group.times(element_named(topic, left), element_named(topic, right)))
}
