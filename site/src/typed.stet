// Text that a person typed, such as a name, on a line that has other words too. It's laid out as a
// paragraph of its own (style.css), so nothing in it can change the order of those.
pub view Typed(text: Str, ...bdi) {<bdi class="typed" ...>{text}</bdi>}
