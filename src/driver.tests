// A driver whose heads will refuse every entry. The machines keep rule 6, so a test of a step that
// never ends has to break it for them.
pub fn sealed_for_good(layout: Layout) -> Driver {
  var driver = Driver.new(layout)
  cluster.seal_for_good(edit driver.cluster)
  driver
}
